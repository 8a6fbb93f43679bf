fn check_holds(texts: Dictionary, expected: [List<u8>]) {
  expect texts.count() == expected.size
  for position, text in expected {
    expect texts.text(position) == text and texts.find(text) == position
  }
}

test "a dictionary has each text once, in the order that they came or sorted" (
  given: List<List<u8>>,
  other: List<u8>,
) {
  var texts = Dictionary.new(), model = Set<List<u8>>()
  for text in given + given {
    expect texts.add(text) == not model.has(text)
    model.add(text)
  }

  check_holds(texts, model.keys())
  sorted = texts.sorted()
  check_holds(sorted, model.keys().sorted())
  expect (sorted.find(other) is not none) == model.has(other)
}

test "a dictionary finds each of many texts that are alike" {
  orders = List.filled_by(20_000, number => copy "ORD-{number.zero_pad(7)}".bytes)
  var texts = Dictionary.new()
  for order in reverse orders { expect texts.add(order) }
  check_holds(texts.sorted(), orders)
}
