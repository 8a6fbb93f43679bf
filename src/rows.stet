// Puts codes in rows of bytes, and gets them back.
import ./encoding { Width }
import ./header { Field }
import ./layout { RowLayout }
import ./records { Batch }
import ./side_table { Entry }

pub fn store_code(edit bytes: [u8], at: Size, width: Width, code: u64) {
  require at + width.bytes <= bytes.size

  match width {
    :one => bytes[at] = u8(code)
    :two => bytes.store_le16(at, u16(code))
    :four => bytes.store_le32(at, u32(code))
    :eight => bytes.store_le64(at, code)
  }
}

// The exceptions are sorted, and their cells are numbered from the first of these rows.
pub data Packed { bytes: List<u8>, exceptions: List<Entry> }

pub fn pack(batch: Batch, fields: [Field], row: RowLayout) -> Packed {
  var bytes = List.filled(batch.rows * row.size, u8(0)), exceptions = List<Entry>()
  for index, field in fields {
    width = field.encoding.width()
    offset = row.offsets[index]
    for number, cell in batch.columns[index] {
      code = field.encoding.encode(cell)
      store_code(edit bytes, number * row.size + offset, width, code)
      if code == width.marker and cell is some(value) {
        exceptions.push(Entry { cell: number * fields.size + index, value })
      }
    }
  }

  exceptions.sort_by_int(entry => entry.cell)
  Packed { bytes, exceptions }
}
