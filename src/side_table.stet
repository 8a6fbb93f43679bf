// The entries of the side table, which has the values that don't fit in their rows.
//
// Cells are numbered along each row in turn, from 0. An entry is a cell's number, in as few bytes
// as the file's last cell needs, and then its value in 8 bytes.

pub data Entry { cell: Size, value: Int }

pub type EntryFormat { cell_bytes: Int } where 1 <= cell_bytes <= 7

// The size of an entry in a file with this many cells.
pub spec fn entry_bytes(cell_count: Int) -> Int {
  9 + [8, 16, 24, 32, 40, 48].count(bits => cell_count > 1 << bits)
}

pub fn EntryFormat.new(cell_count: Size) -> EntryFormat {
  claim result.size() == entry_bytes(cell_count)
  claim every cell in 0..cell_count { result.can_number(cell) }

  EntryFormat { cell_bytes: max(cell_count - 1, 1).bit_width().ceil_div(8) }
}

pub fn EntryFormat.size(self) -> Size { @cell_bytes + 8 }

pub spec fn EntryFormat.can_number(self, cell: Int) -> Bool { cell < 1 << (8 * @cell_bytes) }

// Whether the bytes from `at` on begin with this entry.
pub spec fn EntryFormat.is_at(self, bytes: [u8], at: Int, entry: Entry) -> Bool {
  @can_number(entry.cell)
    and appears_at(bytes, u64(entry.cell).le_bytes()[..@cell_bytes], at)
    and appears_at(bytes, u64.wrap(entry.value).le_bytes(), at + @cell_bytes)
}

pub fn EntryFormat.encode(self, entries: [Entry]) -> List<u8> {
  claim result.size == entries.size * @size()
  claim every index, entry in entries { @is_at(result, index * @size(), entry) }

  var bytes = List<u8>()
  for entry in entries { @write(entry, edit bytes) }

  bytes
}

fn EntryFormat.write(self, entry: Entry, edit out: List<u8>) {
  require entry.cell < 1 << (8 * @cell_bytes)
  claim out.size == old out.size + @size() and (old out).is_prefix_of(out)
  claim @is_at(out, old out.size, entry)

  out.extend(u64(entry.cell).le_bytes()[..@cell_bytes])
  out.put_le64(u64.wrap(entry.value))
}

// Returns the whole entries that `bytes` holds.
pub fn EntryFormat.decode(self, bytes: [u8]) -> List<Entry> {
  claim result.size == bytes.size / @size()
  claim every index, found in result {
    every entry: Entry {
      if @is_at(bytes, index * @size(), entry) { found == entry }
    }
  }

  List.filled_by(bytes.size / @size(), index => @read(bytes, index * @size()))
}

fn EntryFormat.read(self, bytes: [u8], at: Size) -> Entry {
  require at + @size() <= bytes.size
  claim every entry: Entry {
    if @is_at(bytes, at, entry) { result == entry }
  }

  Entry {
    cell: Int(bytes.load_le64(at) & ((u64(1) << (8 * @cell_bytes)) - 1)),
    value: Int.wrap(bytes.load_le64(at + @cell_bytes)),
  }
}

// `encode` panics at a cell that the format can't number, and `new` makes one that numbers them
// all.
pub proof fn entries_read_back(format: EntryFormat, entries: [Entry]) {
  claim if format.encode(entries) returns bytes { format.decode(bytes) == entries }
}
