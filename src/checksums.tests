expect [1, 8, 43, 2048, 5000].map(fields => Blocks.new(9, fields).rows_each)
  == [2048, 256, 48, 1, 1]

test "each row is in just one block" (rows: u16, field_count: u8) {
  blocks = Blocks.new(rows, Int(field_count) + 1)
  expect blocks.start(0) == 0 and blocks.start(blocks.count()) == rows
  for block in 0..blocks.count() {
    expect blocks.holding(blocks.start(block)) == block
    expect blocks.holding(blocks.start(block + 1) - 1) == block
  }
}

test "a seal reads back, unless its entries are past the side table's end" (
  sum: u32,
  entries: u32,
  entries_before: u32,
) {
  seal = Seal { checksum: sum, entries, entries_before }
  end = Int(entries_before) + entries
  expect decode(seal.encode(), end) == seal
  if end > 0 { expect decode(seal.encode(), end - 1) is none }
}

// A block has fewer than twice `block_cells` cells, unless it's a single row.
test "rows of zeros never match a seal of zeros" {
  zeros = List.filled(2 * 8 * block_cells, u8(0))
  for size in 1..=zeros.size { expect checksum(0, zeros[..size], []) != 0 }
}
