// Puts codes in rows of bytes, and gets them back.
part proofs/rows

import ./encoding { Encoding, Width }
import ./header { Damaged, Field }
import ./layout { RowLayout }
import ./records { Batch }
import ./side_table { Entry }

pub fn store_code(edit bytes: [u8], at: Size, width: Width, code: u64) {
  require at + width.bytes <= bytes.size
  claim load_code(bytes, at, width) == code

  // The neighboring fields are left alone.
  claim every other in 0..bytes.size {
    at <= other < at + width.bytes or bytes[other] == (old bytes)[other]
  }

  match width {
    :one => bytes[at] = u8(code)
    :two => bytes.store_le16(at, u16(code))
    :four => bytes.store_le32(at, u32(code))
    :eight => bytes.store_le64(at, code)
  }
}

fn load_code(bytes: [u8], at: Size, width: Width) -> u64 {
  require at + width.bytes <= bytes.size

  match width {
    :one => u64(bytes[at])
    :two => u64(bytes.load_le16(at))
    :four => u64(bytes.load_le32(at))
    :eight => bytes.load_le64(at)
  }
}

// A batch's rows as they're stored. Their entries are sorted, and numbered from the batch's first
// cell. `checksums.FileRows` numbers them from the file's.
pub data BatchRows { bytes: List<u8>, entries: List<Entry> }

// Whether the code at this row and field is the cell's, and a marker has the cell's value beside
// it.
pub spec fn BatchRows.holds_cell(
  self,
  fields: [Field],
  row: RowLayout,
  number: Int,
  index: Int,
  cell: Int?,
) -> Bool {
  opaque

  encoding = fields[index].encoding
  has_code(@bytes, number * row.size + row.offsets[index], encoding, cell)
    and if cell is some(value) and not encoding.fits(value) {
      gives(@entries, number * fields.size + index, value)
    }
}

pub spec fn has_code(bytes: [u8], at: Int, encoding: Encoding, cell: Int?) -> Bool {
  0 <= at
    and at + encoding.width().bytes <= bytes.size <= Size.max_items()
    and match encoding.decode(load_code(bytes, at, encoding.width())) {
      :value(value) => cell == value
      :missing => cell is none
      :exception => cell is some(value) and not encoding.fits(value)
      :unused => false
    }
}

// Whether the cell has an entry, and none with another value.
spec fn gives(entries: [Entry], cell: Int, value: Int) -> Bool {
  (any entry in entries { entry.cell == cell })
    and every entry in entries { entry.cell != cell or entry.value == value }
}

pub spec fn BatchRows.holds(self, batch: Batch, fields: [Field], row: RowLayout) -> Bool {
  can_pack(batch, fields, row)
    and @bytes.size == batch.rows * row.size
    and @entries.sorted((a, b) => a.cell < b.cell)
    and every index in 0..fields.size {
      every number in 0..batch.rows {
        @holds_cell(fields, row, number, index, batch.columns[index][number])
      }
    }
}

// Whether the batch has a cell for each field of each row, and the layout has room for them.
pub spec fn can_pack(batch: Batch, fields: [Field], row: RowLayout) -> Bool {
  batch.columns.size == fields.size > 0
    and (every cells in batch.columns { cells.size == batch.rows })
    and row.has_room_for(fields.map(field => field.encoding.width()))
}

pub fn pack(batch: Batch, fields: [Field], row: RowLayout) -> BatchRows {
  require batch.columns.size == fields.size > 0
  require every cells in batch.columns { cells.size == batch.rows }
  proved require row.has_room_for(fields.map(field => field.encoding.width()))
  claim result.holds(batch, fields, row)

  // Nothing else goes in the side table, so it's the size that `count_exceptions` said.
  claim result.entries.size
    == range_list(0, fields.size).sum(index => fields[index].encoding.misfits(batch.columns[index]))

  var bytes = List.filled(batch.rows * row.size, u8(0)), exceptions = List<Entry>()
  for index, field in fields {
    invariant has_codes(bytes, batch, fields, row, index, 0)
    invariant has_entries(exceptions, batch, fields, index, 0)

    spec earlier = exceptions.size
    width = field.encoding.width()
    offset = row.offsets[index]
    for number, cell in batch.columns[index] {
      invariant exceptions.size == earlier + field.encoding.misfits(batch.columns[index][..number])
      invariant has_codes(bytes, batch, fields, row, index, number)
      invariant has_entries(exceptions, batch, fields, index, number)

      spec bytes_before = bytes
      spec entries_before = exceptions
      code = field.encoding.encode(cell)
      store_code(edit bytes, number * row.size + offset, width, code)
      if code == width.marker and cell is some(value) {
        exceptions.push(Entry { cell: number * fields.size + index, value })
      }

      proof one_more_code(bytes_before, bytes, batch, fields, row, index, number)
      proof one_more_entry(entries_before, exceptions, batch, fields, index, number)
    }
  }

  exceptions.sort_by_int(entry => entry.cell)
  BatchRows { bytes, entries: exceptions }
}

// Undoes `pack`. An entry is ignored unless its cell has the marker.
pub fn unpack(encoded: BatchRows, fields: [Field], row: RowLayout) -> Batch {
  claim every batch: Batch {
    if encoded.holds(batch, fields, row) and is_writable(batch, fields) {
      succeeds and result == batch
    }
  }

  count = encoded.bytes.size / row.size

  var columns = List<List<Int?>>()
  for index in 0..fields.size {
    invariant every batch: Batch {
      if encoded.holds(batch, fields, row) and is_writable(batch, fields) {
        columns == batch.columns[..index]
      }
    }

    columns.push(encoded.column(fields, row, count, index))
  }

  Batch { rows: count, columns }
}

fn BatchRows.column(self, fields: [Field], row: RowLayout, count: Size, index: Size) -> List<Int?> {
  require index < fields.size and index < row.offsets.size
  claim every batch: Batch {
    if @holds(batch, fields, row) and is_writable(batch, fields) and count == batch.rows {
      succeeds and result == batch.columns[index]
    }
  }

  var cells = List<Int?>.filled(count, none)
  for number in 0..count { cells[number] = @cell_at(fields, row, number, index) }

  cells
}

// Whether each value is one that its field can hold, as every value that was parsed is.
pub spec fn is_writable(batch: Batch, fields: [Field]) -> Bool {
  batch.columns.size == fields.size and every index, cells in batch.columns {
    every cell in cells {
      if cell is some(value) { fields[index].can_hold(value) }
    }
  }
}

inline fn BatchRows.cell_at(
  self,
  fields: [Field],
  row: RowLayout,
  number: Size,
  index: Size,
) -> Int? {
  require index < fields.size and index < row.offsets.size
  claim every cell: Int? {
    if @entries.sorted((a, b) => a.cell < b.cell)
        and @holds_cell(fields, row, number, index, cell)
        and (if cell is some(value) { fields[index].can_hold(value) }) {
      succeeds and result == cell
    }
  }

  field = fields[index]
  code = load_code(@bytes, number * row.size + row.offsets[index], field.encoding.width())
  value = match field.encoding.decode(code) {
    :value(value) => value
    :missing => return none
    :exception => find_exception(@entries, number * fields.size + index)
    :unused => fail Damaged { reason: "a row has a code that isn't in use" }
  }

  if not field.can_hold(value) { fail Damaged { reason: "a date is out of range" } }
  value
}

fn find_exception(entries: [Entry], cell: Size) -> Int {
  claim every value: Int {
    if entries.sorted((a, b) => a.cell < b.cell) and gives(entries, cell, value) {
      succeeds and result == value
    }
  }

  // Even in a damaged file, a cell never gets another's value.
  claim if succeeds { entries.has(Entry { cell, value: result }) }

  at = entries.partition_point(entry => entry.cell < cell)
  if entries.get(at) is some(entry) and entry.cell == cell { return entry.value }
  fail Damaged { reason: "a value isn't in the side table" }
}

// Unpacking undoes packing, and doesn't fail, however badly the encodings suit the cells. This is
// here for its claim, and only tests call it.
pub fn round_trip(batch: Batch, fields: [Field]) -> Batch {
  claim if is_writable(batch, fields) { succeeds and result == batch }

  row = RowLayout.new(fields.map(field => field.encoding.width()))
  unpack(pack(batch, fields, row), fields, row)
}
