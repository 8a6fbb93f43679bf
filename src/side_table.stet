// The entries of the side table, which has the values that don't fit in their rows.
//
// Cells are numbered along each row in turn, from 0. An entry is a cell's number, in as few bytes
// as the file's last cell needs, and then its value in 8 bytes.

pub data Entry { cell: Size, value: Int }

pub type EntryFormat { cell_bytes: Int } where 1 <= cell_bytes <= 7

pub fn EntryFormat.new(cell_count: Size) -> EntryFormat {
  EntryFormat { cell_bytes: max(cell_count - 1, 1).bit_width().ceil_div(8) }
}

pub fn EntryFormat.size(self) -> Size { @cell_bytes + 8 }

pub fn EntryFormat.write(self, entry: Entry, edit out: List<u8>) {
  require entry.cell < 1 << (8 * @cell_bytes)

  out.extend(u64(entry.cell).le_bytes()[..@cell_bytes])
  out.put_le_i64(entry.value)
}

// Returns the entry at `index` among those that `bytes` holds.
pub fn EntryFormat.read(self, bytes: [u8], index: Size) -> Entry {
  require (index + 1) * @size() <= bytes.size

  at = index * @size()
  Entry {
    cell: Int(bytes.load_le64(at) & ((u64(1) << (8 * @cell_bytes)) - 1)),
    value: Int.wrap(bytes.load_le64(at + @cell_bytes)),
  }
}
