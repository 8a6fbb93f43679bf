// Converts between the lines of CSV below the header and columns of Ints, where cells are kept as
// written. No cell that's accepted has a line break in it, so lines can be parsed in any order.
import ./fast_cells
import ./missing_word { MissingWord }
import ./records { BadRow, Batch, Problem }
import ./style { Style }
import ./texts { Flaw }

const bare_stops = ascii_set(",\"\r\n")
const quoted_stops = ascii_set("\"\n")

// Any cell that isn't empty or in its field's style is passed to `value_of`, with its field and
// without its quotes. A field that has no style yet passes it every value.
pub fn parse(
  lines: [u8],
  styles: [Style?],
  value_of: fn(Size, [u8]) -> Int fails Problem,
) -> Batch {
  // The padding ends the last line, and leaves room to look ahead.
  padded = concat([lines, [u8('\n'); fast_cells.lookahead]])
  var batch = Batch.empty(styles.size), at = 0
  most_rows = min(lines.count(byte => byte == '\n'), lines.size / styles.size) + 1
  for edit cells in batch.columns { cells.reserve(most_rows) }
  while at < lines.size {
    at = add_line(padded, at, styles, value_of, edit batch.columns) catch problem {
      fail BadRow { row: batch.rows, problem }
    }

    batch.rows += 1
  }

  batch
}

// Returns the start of the next line.
inline fn add_line(
  lines: [u8],
  from: Size,
  styles: [Style?],
  value_of: fn(Size, [u8]) -> Int fails Problem,
  edit columns: [List<Int?>],
) -> Size {
  var at = from
  for field, written_as in styles {
    if written_as is some(known)
        and known.scan(lines, at) is some(scanned)
        and is_separator(lines, scanned.end) {
      columns[field].push(scanned.cell)
      at = scanned.end
    } else {
      end = cell_end(lines, at) catch flaw { fail Problem.flawed(field, flaw) }
      columns[field].push(with_value(lines[at..end], text => value_of(field, text)))
      at = end
    }

    if (lines[at] == ',') != (field + 1 < styles.size) {
      fail Problem.cell_count(field + 1 + cells_after(lines, at))
    }

    at += 1 + Int(lines[at] == '\r')
  }

  at
}

inline fn is_separator(lines: [u8], at: Size) -> Bool {
  lines[at] is ',' | '\n' or (lines[at] == '\r' and lines[at + 1] == '\n')
}

// Returns where the separator after the cell is.
fn cell_end(lines: [u8], start: Size) -> Size {
  is_quoted = lines[start] == '"'
  end = if is_quoted { closing_quote(lines, start) + 1 } else { next_in(lines, start, bare_stops) }
  if is_separator(lines, end) { return end }
  if is_quoted { fail Flaw.after_quote }
  fail if lines[end] == '"' { Flaw.bare_quote } else { Flaw.line_break }
}

fn closing_quote(lines: [u8], opening: Size) -> Size {
  var at = opening
  loop {
    at = next_in(lines, at + 1, quoted_stops)
    if lines[at] != '"' { fail Flaw.open_quote }
    if lines[at + 1] != '"' { return at }
    at += 1
  }
}

inline fn next_in(lines: [u8], from: Size, stops: AsciiSet) -> Size {
  from + (lines[from..].find_in(stops) else panic("every line is ended"))
}

// Counts the rest of a line's cells, as far as the first that has no clear end.
fn cells_after(lines: [u8], separator: Size) -> Size {
  var at = separator, count = 0
  while lines[at] == ',' {
    count += 1
    at = cell_end(lines, at + 1) catch _ { break }
  }

  count
}

inline fn with_value(cell: [u8], value_of: fn([u8]) -> Int fails Problem) -> Int? {
  if cell.is_empty() or cell == "\"\"".bytes { return none }
  if cell[0] != '"' { return value_of(cell) }
  inside = cell[1..cell.size - 1]
  if inside.has('"') { value_of(inside.replace("\"\"", "\"")) } else { value_of(inside) }
}

const needs_quotes = ascii_set(",\"")

pub fn write_text(text: [u8], edit out: List<u8>) {
  if text.find_in(needs_quotes) is none { return out.extend(text) }
  out.push('"')
  out.extend(text.replace("\"", "\"\""))
  out.push('"')
}

// `add_text` is given the row, field and value of each cell that's a text, and has to write it.
pub fn format<E>(
  batch: Batch,
  styles: [Style],
  missing: MissingWord,
  add_text: fn(Size, Size, Int, edit List<u8>) fails E,
) -> List<u8> {
  // The usual case gets its own copy of the loop, which is about 5% faster.
  if missing.bytes.is_empty() { return format_lines(batch, styles, none, add_text) }
  format_lines(batch, styles, missing, add_text)
}

inline fn format_lines<E>(
  batch: Batch,
  styles: [Style],
  missing: MissingWord?,
  add_text: fn(Size, Size, Int, edit List<u8>) fails E,
) -> List<u8> {
  var lines = List<u8>()
  for row in 0..batch.rows {
    for field, written_as in styles {
      if batch.columns[field][row] is some(value) {
        start = lines.size
        if value < texts.first_number {
          add_text(row, field, value, edit lines)
        } else {
          written_as.write(value, edit lines)
        }

        if missing is some(word) { word.quote_lookalike(start, edit lines) }
      } else if missing is some(word) {
        lines.extend(word.bytes)
      }

      lines.push(if field + 1 < styles.size { ',' } else { '\n' })
    }
  }

  lines
}
