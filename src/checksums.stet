// Rows are checked in blocks, so that one can be read or updated without reading the rest. Each
// block has a seal:
//
//   4 bytes  a CRC-32 of its rows, and then of its entries in the order of their cells, each as 8
//            bytes for the cell and 8 for the value. That includes the entries that updates added.
//            It starts from the file's seed (header.stet)
//   4 bytes  how many entries it has in the sorted side table
//   8 bytes  how many come before them there
//
// One checksum covers both rows and entries, so it also notices an entry that's lost, and an update
// that's half made. The seal says where the entries are, because one damaged entry could mislead a
// search of the whole side table for half of the file's rows.
import crc
import ./side_table { Entry }

pub const seal_bytes = 16

// A block has the fewest rows that hold this many cells. That doesn't depend on their widths, so
// the seals take the same space in every layout.
const block_cells = 2048

// The seals' size in a file with this many rows and fields.
pub spec fn bytes_for(rows: Int, field_count: Int) -> Int {
  seal_bytes * rows.ceil_div(block_cells.ceil_div(max(field_count, 1)))
}

// How a file's rows are divided. The last block may be short.
pub data Blocks { rows: Size, rows_each: Size } where rows_each > 0

pub fn Blocks.new(rows: Size, field_count: Size) -> Blocks {
  require field_count > 0
  claim seal_bytes * result.count() == bytes_for(rows, field_count)

  Blocks { rows, rows_each: block_cells.ceil_div(field_count) }
}

pub fn Blocks.count(self) -> Size { @rows.ceil_div(@rows_each) }

pub fn Blocks.holding(self, row: Size) -> Size { row / @rows_each }

// The block's rows are `start(block)..start(block + 1)`.
pub fn Blocks.start(self, block: Size) -> Size { min(block * @rows_each, @rows) }

// Some whole rows as they're stored. Their entries are sorted, and numbered from the file's first
// cell. `rows.BatchRows` numbers them from its own.
pub data FileRows { bytes: List<u8>, entries: List<Entry> }

// Adds the entry, or replaces the one that its cell has.
pub fn FileRows.put(edit self, entry: Entry) {
  index = @entries.partition_point(other => other.cell < entry.cell)
  if @entries.get(index)?.cell == entry.cell {
    @entries[index] = entry
  } else {
    @entries.insert(index, entry)
  }
}

pub fn checksum(seed: u32, row_bytes: [u8], entries: [Entry]) -> u32 {
  var entry_bytes = List<u8>()
  for entry in entries {
    entry_bytes.put_le_i64(entry.cell)
    entry_bytes.put_le_i64(entry.value)
  }

  crc.crc32(crc.crc32(seed, row_bytes), entry_bytes)
}

pub data Seal { checksum: u32, entries: u32, entries_before: Size }

pub fn Seal.encode(self) -> List<u8> {
  concat([@checksum.le_bytes(), @entries.le_bytes(), u64(@entries_before).le_bytes()])
}

// Returns none if the seal points outside a side table of this many entries.
pub fn decode(bytes: [u8], side_entries: Size) -> Seal? {
  require bytes.size == seal_bytes
  claim if result is some(seal) { seal.entries_before + seal.entries <= side_entries }

  entries = bytes.load_le32(4)
  entries_before = try Size.of(Int.wrap(bytes.load_le64(8)))
  if entries_before + entries > side_entries { return none }
  Seal { checksum: bytes.load_le32(0), entries, entries_before }
}

// Makes the seals for a new file's rows, which come in batches of any size.
pub data Sealer {
  blocks: Blocks,
  seed: u32,
  row_size: Size,
  field_count: Size,
  sealed: Size = 0,  // how many blocks
  entries_sealed: Size = 0,
  waiting: FileRows = FileRows { bytes: [], entries: [] },
}

// Returns the seals of the blocks that these rows complete.
pub fn Sealer.add(edit self, row_bytes: [u8], entries: [Entry]) -> List<u8> {
  @waiting.bytes.extend(row_bytes)
  @waiting.entries.extend(entries)

  var seals = List<u8>(), byte_at = 0, entry_at = 0
  while @sealed < @blocks.count() {
    end_row = @blocks.start(@sealed + 1)
    size = (end_row - @blocks.start(@sealed)) * @row_size
    if byte_at + size > @waiting.bytes.size { break }

    count =
      @waiting.entries[entry_at..].partition_point(entry => entry.cell < end_row * @field_count)
    sum = checksum(@seed, @waiting.bytes[byte_at..][..size], @waiting.entries[entry_at..][..count])
    seals.append(
      Seal { checksum: sum, entries: u32(count), entries_before: @entries_sealed }.encode()
    )
    byte_at += size
    entry_at += count
    @entries_sealed += count
    @sealed += 1
  }

  @waiting.bytes.remove_range(0, byte_at)
  @waiting.entries.remove_range(0, entry_at)
  seals
}
