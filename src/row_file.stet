// Reads the rows of a packed file by number.
import cores
import csv
import io
import ./header { Header, Sections }
import ./records { Batch }
import ./rows { Packed }
import ./side_table { Entry }

// Rows are printed in batches of about this many cells, which fit in a core's cache.
const batch_cells = 1 << 15
const batches_at_once = 64

pub type RowFile { file: io.File, pub readonly header: Header, sections: Sections }

pub data NoSuchRow { row: Size, rows: Size }

pub fn open(path: Path) -> RowFile {
  file = io.open(path)
  size = file.size()
  prefix = read_bytes(file, 0, min(header.prefix_bytes, size))
  packed = header.decode(read_bytes(file, 0, header.size_from_prefix(prefix, size)), size)
  RowFile { file, sections: packed.sections(), header: packed }
}

fn read_bytes(file: io.File, at: Size, size: Size) -> List<u8> {
  file.read_exact(at, size) else fail header.cut_short()
}

fn RowFile.check_rows(self, first: Size, count: Size) {
  rows_held = @header.rows
  if first + count > rows_held {
    fail NoSuchRow { row: max(first, rows_held), rows: rows_held }
  }
}

pub fn RowFile.read(self, first: Size, count: Size) -> Batch {
  @check_rows(first, count)
  row = @sections.row
  bytes = read_bytes(@file, @sections.rows_at + first * row.size, count * row.size)
  first_cell = first * @header.fields.size
  exceptions = @entries_between(first_cell, first_cell + count * @header.fields.size)
    .map(entry => Entry { ..entry, cell: entry.cell - first_cell })

  rows.unpack(Packed { bytes, exceptions }, @header.fields, row)
}

// Returns the entries for the cells in `from..to`.
fn RowFile.entries_between(self, from: Size, to: Size) -> List<Entry> {
  start = @entries_before(from)
  entries = @read_entries(start, @entries_before(to) - start)
  if entries.any(entry => not (from <= entry.cell < to)) {
    fail header.Damaged { reason: "its side table is out of order" }
  }

  entries
}

fn RowFile.entries_before(self, cell: Size) -> Size {
  @sections.side_entries.partition_point(index => @read_entries(index, 1)[0].cell < cell)
}

fn RowFile.read_entries(self, start: Size, count: Size) -> List<Entry> {
  format = @sections.entry
  bytes = read_bytes(@file, @sections.side_at + start * format.size(), count * format.size())
  List.filled_by(count, index => format.read(bytes, index))
}

// Passes `add` a line with the fields' names, and then the rows.
pub fn RowFile.write_csv(self, first: Size, count: Size, add: fn([u8]) fails io.Error) {
  @check_rows(first, count)
  var names = ""
  csv.add_exact_row(edit names, @header.fields.map(field => field.name), ',', :lf)
  add(names)

  notations = @header.fields.map(field => field.notation)
  batch_rows = batch_cells.ceil_div(notations.size)
  starts = List.filled_by(count.ceil_div(batch_rows), batch => first + batch * batch_rows)
  for group in starts.chunks(batches_at_once) {
    pieces = cores.map(group, start => {
      records.format(@read(start, min(batch_rows, first + count - start)), notations)
    })

    for piece in pieces { add(piece) }
  }
}
