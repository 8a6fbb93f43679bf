// Reads blocks of rows and checks them against their seals, in a file that has checksums.
part of row_file

// The rows from `first` to `last` don't match their checksums.
pub data DamagedRows { first: Size, last: Size }

// Cuts the rows `from..to` out of the whole blocks that hold them.
fn RowFile.read_checked(self, blocks: Blocks, from: Size, to: Size) -> FileRows {
  row_size = @sections.row.size
  var bytes = List<u8>(), entries = List<Entry>()
  bytes.reserve((to - from) * row_size)
  for number in blocks.holding(from)..to.ceil_div(blocks.rows_each) {
    block = @sound_block(blocks, number)
    start = blocks.start(number)
    end = min(to, blocks.start(number + 1))
    bytes.extend(block.bytes[max(from - start, 0) * row_size..(end - start) * row_size])
    for entry in block.entries {
      if @first_cell(from) <= entry.cell < @first_cell(to) { entries.push(entry) }
    }
  }

  FileRows { bytes, entries }
}

fn RowFile.sound_block(self, blocks: Blocks, number: Size) -> FileRows {
  @read_block(blocks, number) else fail @damage_around(blocks, number)
}

// Returns none if the block is damaged.
fn RowFile.read_block(self, blocks: Blocks, number: Size) -> FileRows? {
  claim if succeeds and result is some(block) {
    any RowFile.read_seal(_, of_block) returned found {
      of_block == number
        and found?.checksum == checksums.checksum(@sections.seed, block.bytes, block.entries)
    }
  }

  seal = try @read_seal(number)
  from_side = @read_entries(seal.entries_before, seal.entries)
  block = @read_rows(blocks.start(number), blocks.start(number + 1), from_side)
  if checksums.checksum(@sections.seed, block.bytes, block.entries) == seal.checksum {
    block
  } else {
    none
  }
}

fn RowFile.read_seal(self, number: Size) -> Seal? {
  bytes = @file.read(@sections.seal_at(number), seal_bytes)
  checksums.decode(bytes, @sections.side_entries)
}

// Damage may run across several blocks, so this follows it both ways to rows that can be read.
fn RowFile.damage_around(self, blocks: Blocks, number: Size) -> DamagedRows {
  var from = number, to = number + 1
  while from > 0 and @read_block(blocks, from - 1) is none { from -= 1 }
  while to < blocks.count() and @read_block(blocks, to) is none { to += 1 }
  DamagedRows { first: blocks.start(from), last: blocks.start(to) - 1 }
}
