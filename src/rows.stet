// Puts codes in rows of bytes, and gets them back.
import ./encoding { Width }
import ./header { Damaged, Field }
import ./layout { RowLayout }
import ./records { Batch }
import ./side_table { Entry }

pub fn store_code(edit bytes: [u8], at: Size, width: Width, code: u64) {
  require at + width.bytes <= bytes.size
  claim load_code(bytes, at, width) == code

  // The neighboring fields are left alone.
  claim every other in 0..bytes.size {
    at <= other < at + width.bytes or bytes[other] == (old bytes)[other]
  }

  match width {
    :one => bytes[at] = u8(code)
    :two => bytes.store_le16(at, u16(code))
    :four => bytes.store_le32(at, u32(code))
    :eight => bytes.store_le64(at, code)
  }
}

fn load_code(bytes: [u8], at: Size, width: Width) -> u64 {
  require at + width.bytes <= bytes.size

  match width {
    :one => u64(bytes[at])
    :two => u64(bytes.load_le16(at))
    :four => u64(bytes.load_le32(at))
    :eight => bytes.load_le64(at)
  }
}

// The exceptions are sorted, and their cells are numbered from the first of these rows.
pub data Packed { bytes: List<u8>, exceptions: List<Entry> }

pub fn pack(batch: Batch, fields: [Field], row: RowLayout) -> Packed {
  var bytes = List.filled(batch.rows * row.size, u8(0)), exceptions = List<Entry>()
  for index, field in fields {
    width = field.encoding.width()
    offset = row.offsets[index]
    for number, cell in batch.columns[index] {
      code = field.encoding.encode(cell)
      store_code(edit bytes, number * row.size + offset, width, code)
      if code == width.marker and cell is some(value) {
        exceptions.push(Entry { cell: number * fields.size + index, value })
      }
    }
  }

  exceptions.sort_by_int(entry => entry.cell)
  Packed { bytes, exceptions }
}

// Undoes `pack`. An entry is ignored unless its cell has the marker.
pub fn unpack(packed: Packed, fields: [Field], row: RowLayout) -> Batch {
  count = packed.bytes.size / row.size
  columns = List.filled_by(fields.size, index => {
    field = fields[index]
    width = field.encoding.width()
    offset = row.offsets[index]
    List<Int?>.filled_by(count, number => {
      code = load_code(packed.bytes, number * row.size + offset, width)
      value = match field.encoding.decode(code) {
        :value(value) => value
        :missing => return none
        :exception => find_exception(packed.exceptions, number * fields.size + index)
        :unused => fail Damaged { reason: "a row has a code that isn't in use" }
      }

      if not field.notation.can_write(value) { fail Damaged { reason: "a date is out of range" } }
      value
    })
  })

  Batch { rows: count, columns }
}

fn find_exception(entries: [Entry], cell: Size) -> Int {
  at = entries.partition_point(entry => entry.cell < cell)
  if entries.get(at) is some(entry) and entry.cell == cell { return entry.value }
  fail Damaged { reason: "a value isn't in the side table" }
}
