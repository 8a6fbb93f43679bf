expect [0, 256, 257, 800_000_000].map(cells => EntryFormat.new(cells).size()) == [9, 9, 10, 12]

test "an entry, worked by hand" {
  // This is the last cell of a hundred million rows of 43 fields, which is past 2^32.
  entry = Entry { cell: 4_299_999_999, value: -2 }
  bytes = EntryFormat.new(4_300_000_000).encode([entry])
  expect bytes == [0xff, 0xca, 0x4c, 0x00, 0x01, 0xfe, 0xff, 0xff, 0xff, 0xff, 0xff, 0xff, 0xff]
}

fn check_last_cell(cell: Size, value: Int) {
  format = EntryFormat.new(cell + 1)
  entries: List<Entry> = [Entry { cell: 0, value: -1 }, Entry { cell, value }]
  bytes = format.encode(entries)
  expect bytes.size == 2 * format.size()
  expect format.decode(bytes) == entries
}

type CellNumber = Int where 0 <= it < 1 << 56

test "the last cell's entry reads back" (cell: CellNumber, value: Int) {
  check_last_cell(cell, value)
}

test "an entry grows by a byte just when the last cell needs one" {
  cell_bytes = each(1..=7)
  most_cells = 1 << (8 * cell_bytes)
  expect EntryFormat.new(most_cells).size() == cell_bytes + 8
  check_last_cell(most_cells - 1, Int.min_value())
  if cell_bytes < 7 {
    expect EntryFormat.new(most_cells + 1).size() == cell_bytes + 9
    check_last_cell(most_cells, Int.max_value())
  }
}
