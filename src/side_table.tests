expect [0, 256, 257, 800_000_000].map(cells => EntryFormat.new(cells).size()) == [9, 9, 10, 12]

test "the last cell's entry reads back" (cell: u32, value: Int) {
  format = EntryFormat.new(Int(cell) + 1)
  var bytes = List<u8>()
  format.write(Entry { cell: 0, value: -1 }, edit bytes)
  format.write(Entry { cell, value }, edit bytes)
  expect bytes.size == 2 * format.size()
  expect format.read(bytes, 1) == Entry { cell, value }
}
