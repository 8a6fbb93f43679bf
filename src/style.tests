fn style_of(places: Places, least_places: Places) -> Style {
  Style { notation: :number(places), least_places }
}

test "a style has one way to write each number" {
  written = [
    "20", "20.0", "20.00", "19.9", "19.90", "19.99", "19.990", "020", "-0", " 20", "\"20\"",
  ]
  for (least_places, taken) in [
    (0, "20 19.9 19.99"),
    (1, "20.0 19.9 19.99"),
    (2, "20.00 19.90 19.99"),
  ] {
    style = style_of(2, least_places)
    expect written.filter(text => style.read(text) is not none).join(" ") == taken
    expect [2000, 1990, 1999].map(value => style.format(value)).join(" ") == taken
  }
}

test "a number that would stand for a text isn't read as a number" {
  expect style_of(0, 0).read("{texts.first_number}") == texts.first_number
  expect style_of(0, 0).read("{each(texts.first_number - 1, texts.first_packed + 1)}") is none
}

test "a style reads what it writes" (style: Style, value: Int) {
  if style.notation.can_write(value) and value >= texts.first_number {
    expect style.read(style.format(value)) == value
  }
}

test "what a style reads is printed as it was written" (style: Style, other: Style, value: Int) {
  if not other.notation.can_write(value) { return }
  text = other.format(value)
  if style.read(text) is some(found) { expect style.format(found) == text }
}

fn winner(cells: Str) -> Style {
  var poll = Poll.new()
  for cell in cells.words() { poll.add(cell) }
  poll.winner()
}

test "a field gets the style that most of its cells are in" {
  expect winner("NA NA") == style_of(0, 0)
  expect winner("NA 2027-01-07 5 2027-01-08").notation == :date
  expect winner("19.9 19.99 20 NA") == style_of(2, 0)
  expect winner("19.9 19.99 20.0") == style_of(2, 1)
  expect winner("19.90 19.99 20.00 7") == style_of(2, 2)
  expect winner("19.99 129.99 0.30000000000000004") == style_of(2, 2)
}
