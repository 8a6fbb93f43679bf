// Why `pack` keeps the cells that it has done. It goes down each field in turn, so those are all of
// the fields before `index`, and that field's rows before `number`.
part of rows

spec fn has_codes(
  bytes: [u8],
  batch: Batch,
  fields: [Field],
  row: RowLayout,
  index: Int,
  number: Int,
) -> Bool {
  can_pack(batch, fields, row) and every i in 0..fields.size {
    every n in 0..batch.rows {
      if i < index or (i == index and n < number) {
        has_code(bytes, n * row.size + row.offsets[i], fields[i].encoding, batch.columns[i][n])
      }
    }
  }
}

proof fn one_more_code(
  before: [u8],
  after: [u8],
  batch: Batch,
  fields: [Field],
  row: RowLayout,
  index: Int,
  number: Int,
) {
  require has_codes(before, batch, fields, row, index, number)
  require 0 <= index < fields.size, 0 <= number < batch.rows, after.size == before.size

  spec at = number * row.size + row.offsets[index]
  spec encoding = fields[index].encoding

  require has_code(after, at, encoding, batch.columns[index][number])
  require every other in 0..after.size {
    at <= other < at + encoding.width().bytes or after[other] == before[other]
  }

  claim has_codes(after, batch, fields, row, index, number + 1)
}

spec fn has_entries(
  entries: [Entry],
  batch: Batch,
  fields: [Field],
  index: Int,
  number: Int,
) -> Bool {
  batch.columns.size == fields.size
    and (every cells in batch.columns { cells.size == batch.rows })
    and every i in 0..fields.size {
      every n in 0..batch.rows {
        cell = batch.columns[i][n]
        (every entry in entries { entry.cell != n * fields.size + i or cell == entry.value })
          and if (i < index or (i == index and n < number))
              and cell is some(value)
              and not fields[i].encoding.fits(value) {
                any entry in entries { entry.cell == n * fields.size + i }
              }
      }
    }
}

proof fn one_more_entry(
  before: [Entry],
  after: [Entry],
  batch: Batch,
  fields: [Field],
  index: Int,
  number: Int,
) {
  require has_entries(before, batch, fields, index, number)
  require 0 <= index < fields.size, 0 <= number < batch.rows
  require if batch.columns[index][number] is some(value)
      and not fields[index].encoding.fits(value) {
    after.size == before.size + 1
      and before.is_prefix_of(after)
      and after[before.size].cell == number * fields.size + index
      and after[before.size].value == value
  } else {
    after == before
  }

  claim has_entries(after, batch, fields, index, number + 1)
}
