// Prints a packed file's rows as CSV, on all cores.
import cores
import csv
import io
import ./missing_word { MissingWord }
import ./records
import ./row_file { DamagedRows, RowFile }
import ./text_reader { TextReader }
import ./text_records

// Rows are printed in batches of about this many cells, which fit in a core's cache.
const batch_cells = 1 << 15
const batches_at_once = 64

// A batch of the longest texts prints as 32 MB or more.
const long_batches_at_once = 8
const long_text_bytes = 64

type Printer { file: read RowFile, reader: TextReader, missing: read MissingWord, batch_rows: Size }

// Passes `add` a line with the fields' names, and then the rows.
pub fn write_csv(
  file: RowFile,
  first: Size,
  count: Size,
  missing: MissingWord = missing_word.empty,
  add: fn([u8]) fails io.Error,
) {
  file.check_has_rows(first, count)
  var names = ""
  csv.add_exact_row(edit names, file.header.fields.map(field => field.name), ',', :lf)
  add(names)

  batch_rows = batch_cells.ceil_div(file.header.fields.size)
  printer = Printer { file, reader: file.text_reader(count), missing, batch_rows }
  rows_at_once = batch_rows * batches_at_once_for(file)
  end = first + count
  for from in first..end by rows_at_once {
    for lines in printer.format_batches(from, min(from + rows_at_once, end)) { add(lines) }
  }
}

fn batches_at_once_for(file: RowFile) -> Size {
  is_long = file.sections.text_tables.any(each => each.text_bytes > long_text_bytes * each.count)
  if is_long { long_batches_at_once } else { batches_at_once }
}

// Returns the lines of each batch of the rows `from..to`, or fails for the earliest damage in them.
fn Printer.format_batches(self, from: Size, to: Size) -> List<List<u8>> {
  starts = List.filled_by((to - from).ceil_div(@batch_rows), batch => from + batch * @batch_rows)
  cores.map(starts, start => @format_batch(start, min(start + @batch_rows, to))) catch e {
    // A failure cancels the other batches, so there may be earlier damage.
    @check_in_order(from, if e is DamagedRows(damaged) { damaged.first } else { to })
    fail e
  }
}

fn Printer.format_batch(self, from: Size, to: Size) -> List<u8> {
  batch = @file.read(from, to - from)
  fields = @file.header.fields
  if not @file.header.format.keeps_text {
    return records.format(batch, fields.map(field => field.notation), @missing)
  }

  styles = fields.map(field => field.style())
  text_records.format(batch, styles, @missing, (row, field, value, edit out) => {
    @reader.with_text(from + row, field, value, text => text_records.write_text(text, edit out))
  })
}

// Fails for the first of the rows `from..to` that can't be printed, if there is one.
fn Printer.check_in_order(self, from: Size, to: Size) {
  for start in from..to by @batch_rows {
    end = min(start + @batch_rows, to)
    @check(start, end) catch e {
      // A batch isn't checked a row at a time: its blocks come before its texts, for one.
      for row in start..end { @check(row, row + 1) }
      fail e
    }
  }
}

fn Printer.check(self, from: Size, to: Size) { @reader.check(@file.read(from, to - from), from) }
