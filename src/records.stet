// Converts between the lines of CSV below the header and columns of numbers.
//
// No cell that's accepted has a comma or a line break in it, so lines can be parsed in any order.
import ./fast_cells
import ./missing_word { MissingWord }
import ./notation { Misfit, Notation, Places }
import ./texts { Flaw }

// Some rows, as a list of cells for each field. An empty cell is none.
pub data Batch { rows: Size, columns: List<List<Int?>> }

pub fn Batch.empty(field_count: Size) -> Batch {
  Batch { rows: 0, columns: List.filled(field_count, List<Int?>()) }
}

pub type Problem =
  | cell_count(Size)
  | misfit(field: Size, text: Text, reason: Misfit)
  | flawed(field: Size, flaw: Flaw)

// `row` counts from the first of the lines that were being parsed.
pub data BadRow { row: Size, problem: Problem }

// A field's notation is none until it has had a value, and is widened here to suit what's read.
// Careful: if that changes one, the cells before the change are in other units, so parse again.
pub fn parse(lines: [u8], edit notations: [Notation?]) -> Batch {
  var batch = Batch.empty(notations.size), at = 0
  most_rows = min(lines.count(byte => byte == '\n'), lines.size / notations.size) + 1
  for edit cells in batch.columns { cells.reserve(most_rows) }
  while at < lines.size {
    at = add_usual_lines(lines, at, notations, edit batch)
    if at == lines.size { break }

    // This line is unusual or near the end, and some of its cells may have been added already.
    for edit cells in batch.columns { cells.truncate(batch.rows) }
    end = at + lines[at..].find_or_end('\n')
    add_line(lines[at..end], edit notations, edit batch)
    at = end + 1
  }

  batch
}

// Adds lines from `from` on, and returns the start of the first one that it can't finish.
fn add_usual_lines(lines: [u8], from: Size, notations: [Notation?], edit batch: Batch) -> Size {
  require batch.columns.size == notations.size > 0

  var line_at = from
  loop {
    var at = line_at
    for field, written_as in notations {
      if at + fast_cells.lookahead > lines.size { return line_at }
      scanned = fast_cells.scan(lines, at, written_as) else return line_at
      at = scanned.end
      if field + 1 < notations.size {
        if lines[at] != ',' { return line_at }
      } else {
        if lines[at] == '\r' { at += 1 }
        if lines[at] != '\n' { return line_at }
      }

      batch.columns[field].push(scanned.cell)
      at += 1
    }

    batch.rows += 1
    line_at = at
  }
}

fn add_line(line: [u8], edit notations: [Notation?], edit batch: Batch) {
  row = batch.rows
  cells = cells_of(line)
  if cells.size != notations.size { fail BadRow { row, problem: :cell_count(cells.size) } }
  for field, text in cells {
    cell = read_cell(text, edit notations[field]) catch reason {
      fail BadRow { row, problem: :misfit(field, text.utf8_lossy(), reason) }
    }

    batch.columns[field].push(cell)
  }

  batch.rows += 1
}

fn cells_of(line: [u8]) -> List<[u8]> { (line.strip_suffix("\r") else line).split(',').list() }

fn unquoted(cell: [u8]) -> [u8] {
  is_quoted = cell.size >= 2 and cell.starts_with("\"") and cell.ends_with("\"")
  if is_quoted { cell[1..cell.size - 1] } else { cell }
}

fn read_cell(cell: [u8], edit so_far: Notation?) -> Int? {
  claim if succeeds { notation.is_text_of(result, so_far, cell) }

  text = unquoted(cell)
  if text.is_empty() { return none }
  widened = notation.widen(so_far, notation.parse(text).0)
  so_far = widened
  widened.read(text)
}

// Returns none unless the cell is a number that would be accepted by itself.
pub fn own_places(cell: [u8]) -> Places? {
  (written, _) = notation.parse(unquoted(cell)) catch _ { return none }
  if written is :number(places) { places } else { none }
}

pub data NumberCell { row: Size, text: Text, places: Places }

// Returns the first of a field's cells that has the most decimal places. Bad cells and lines are
// passed over, since they can't have widened the field.
pub fn most_precise(lines: [u8], field: Size, field_count: Size) -> NumberCell? {
  var found: NumberCell? = none, row = 0
  for line in lines.split('\n') {
    cells = cells_of(line)
    if cells.size == field_count
        and own_places(cells[field]) is some(places)
        and places > (found?.places else 0) {
      found = NumberCell { row, text: cells[field].utf8_lossy(), places }
    }

    row += 1
  }

  found
}

pub fn format(batch: Batch, notations: [Notation], missing: MissingWord) -> List<u8> {
  var lines = List<u8>()
  for row in 0..batch.rows {
    for field, written_as in notations {
      write_cell(batch.columns[field][row], written_as, missing, edit lines)
      lines.push(if field + 1 < notations.size { ',' } else { '\n' })
    }
  }

  lines
}

inline fn write_cell(cell: Int?, written_as: Notation, missing: MissingWord, edit out: List<u8>) {
  claim if cell is some(number) {
    text = written_as.spelling(number)
    out == old out + if text == missing.bytes { ['"'] + text + ['"'] } else { text }
  } else {
    out == old out + missing.bytes
  }

  // A cell is printed as the bare word just when it's missing.
  claim (out[old out.size..] == missing.bytes) == (cell is none)

  value = cell else return out.extend(missing.bytes)
  start = out.size
  written_as.write(value, edit out)
  missing.quote_lookalike(start, edit out)
}
