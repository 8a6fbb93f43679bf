expect parse("0") == (:number(0), 0)
expect parse("-0.05") == (:number(2), -5)
expect parse("1969-12-31") == (:date, -1)
expect parse("-9223372036854775808") == (:number(0), Int.min_value())
expect Notation.number(2).read("19.9") == 1990
expect Notation.number(18).format(Int.min_value()) == "-9.223372036854775808"

test "text that wouldn't read back exactly is refused" {
  for text in ["", "-", "NA", "1e3", " 1", "1.", ".5", "1.2.3", "--1", "2027-02-30", "2027-1-7"] {
    expect parse(text) fails :unreadable
  }

  for text in ["007", "+7", "-0", "-0.0", "00.5"] { expect parse(text) fails :respelled }
  for text in ["9223372036854775808", "-9223372036854775809", "99999999999999999999"] {
    expect parse(text) fails :too_large
  }

  expect parse("0.0000000000000000001") fails :too_many_places
}

test "a field refuses what its notation can't keep" {
  expect Notation.number(2).read("1.005") fails :too_many_places
  expect Notation.number(2).read("92233720368547759") fails :too_large
  expect Notation.number(0).read("2027-01-07") fails :not_a_number
  expect Notation.date.read("20270107") fails :not_a_date
}

test "a field's notation widens to the most places that it has seen" {
  expect widen(none, :date) == :date
  expect widen(some(:number(1)), :number(3)) == :number(3)
  expect widen(some(:number(3)), :number(1)) == :number(3)
  expect widen(some(:number(0)), :date) == :number(0)
}

test "what's written reads back" (notation: Notation, value: Int) {
  if notation.can_write(value) { expect parse(notation.format(value)) == (notation, value) }
}

table Piece | text: Str {
  zero      | "0"
  seven     | "7"
  nines     | "999999999"
  minus     | "-"
  plus      | "+"
  point     | "."
  month     | "2024-02-2"
}

test "what's accepted is written the way it came" (pieces: List<Piece>) {
  text = pieces.map(piece => piece.text).join("")
  (notation, value) = parse(text) catch _ { return }
  expect notation.format(value) == text
}
