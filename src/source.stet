// A CSV file that's read in blocks, on all cores. It's read more than once, so that it needn't fit
// in memory.
import cores
import csv
import io
import random
import ./dictionary { Dictionary }
import ./notation { Misfit, Notation }
import ./records { BadRow, Batch, NumberCell }
import ./style { Style }
import ./text_fields { TextField }

// Tests make these small.
pub data Sizes {
  block: Size = 256 << 10,  // The cells of one block should fit in a core's cache.
  sample: Size = 32 << 20,  // About a million typical rows, enough to fill a two-byte code table.

  // A file's different texts are all held in memory. A label counts once for each field that has
  // it.
  most_texts: Size = 150_000_000,
  most_text_bytes: Size = 4_000_000_000,
}

pub type Source {
  file: io.File,
  opened_as: io.Stat,
  body_at: Size,
  sizes: Sizes,
  sampled: List<u8>? = none,  // if the sample has been taken already
  pub readonly names: List<Text>,
  pub readonly text_fields: List<TextField>? = none,  // if cells are kept as written
}

// `line` counts from 1, as an editor does.
pub data BadInput { line: Int, message: Text }

pub data TooMuchText { most_texts: Size, most_bytes: Size }

pub fn open(path: Path, sizes: Sizes = Sizes {}) -> Source {
  file = io.open(path)
  opened_as = file.stat()
  if opened_as.kind is not :file { fail file.error(:not_file) }
  var reader = file.reader()
  names = parse_names(reader.read_line() else [])
  body_at = reader.position()
  Source { file, opened_as, body_at, sizes, names }
}

// Reads the whole file, to find its texts and any line that has to be refused.
pub fn open_keeping_text(path: Path, sizes: Sizes = Sizes {}) -> Source {
  input = open(path, sizes)
  sampled = input.sample()
  styles = text_fields.choose_styles(sampled, input.names.size)
  found = input.collect_texts(styles)
  var fields = List<TextField>()
  for field, each in take found {
    fields.push(TextField { style: styles[field], dictionary: each.sorted() })
  }

  Source { ..input, sampled, text_fields: fields }
}

fn parse_names(line: [u8]) -> List<Text> {
  text = line.utf8() else fail BadInput { line: 1, message: "the header isn't UTF-8" }
  rows = csv.rows(text, ',') catch e { fail BadInput { line: 1, message: "{e.kind.message()}" } }
  [names] = rows else fail BadInput { line: 1, message: "expected the fields' names" }
  var seen = Set<Text>()
  for name in names {
    if seen.has(name) {
      fail BadInput { line: 1, message: "two fields are named \"{name}\"" }
    }

    seen.add(name)
  }

  names
}

// The failure for a file that's no longer the one that was measured.
pub fn Source.changed(self) -> io.Error { @file.error(:changed) }

fn Source.block_starts(self) -> List<Size> {
  count = (@opened_as.size - @body_at).ceil_div(@sizes.block)
  List<Size>.filled_by(count, block => @body_at + block * @sizes.block)
}

// Returns the whole lines that begin in the block at `start`.
fn Source.lines_in_block(self, start: Size) -> List<u8> {
  // The byte before the block says whether a line begins with it. The header ensures there's one.
  end = min(start + @sizes.block, @opened_as.size)
  var bytes = @file.read_exact(start - 1, end - start + 1) else fail @changed()
  before_first = bytes[..bytes.size - 1].find('\n') else return []

  var at = end
  while not bytes.ends_with("\n") and at < @opened_as.size {
    more = @file.read_exact(at, min(1024, @opened_as.size - at)) else fail @changed()
    bytes.extend(more.first_items(more.find_or_end('\n') + 1))
    at += more.size
  }

  bytes.remove_range(0, before_first + 1)
  bytes
}

// Returns all the lines of a small file, and lines from all over a large one. They're picked one by
// one, since records that are sorted by product would hide most products from a few long runs.
pub fn Source.sample(self) -> List<u8> {
  if @sampled is some(lines) { return lines }
  one_in = (@opened_as.size - @body_at).ceil_div(@sizes.sample)
  pieces = cores.map(@block_starts(), start => {
    lines = @lines_in_block(start)
    var rng = random.new(start), picked = List<u8>(), at = 0
    while at < lines.size {
      end = min(at + lines[at..].find_or_end('\n') + 1, lines.size)
      if rng.below(one_in) == 0 { picked.extend(lines[at..end]) }
      at = end
    }

    picked
  })

  pieces.flatten()
}

// The notations that are known before any cell is parsed.
pub fn Source.first_notations(self) -> List<Notation?> {
  fields = @text_fields else return List<Notation?>.filled(@names.size, none)
  fields.map(field => some(field.style.notation))
}

// Does as `records.parse`. If cells are kept as written, the notations never have to be widened.
pub fn Source.parse(self, lines: [u8], edit notations: [Notation?]) -> Batch {
  fields = @text_fields else return records.parse(lines, edit notations)
  text_fields.parse(lines, fields)
}

// What a pass over the whole file made, and the notations that its cells turned out to need.
// Careful: if they aren't the ones that it was given, `total` is meaningless.
pub data Pass<S> { total: S, rows: Size, notations: List<Notation?> }

type Parsed<R> = done(Pass<R>) | bad(BadRow)

// Calls `work` on each batch of rows, on any core. Then passes each result to `add`, in order, with
// the number of its batch's first row.
pub fn Source.fold<S: Owned, R: Copy + Owned>(
  self,
  notations: [Notation?],
  take initial: S,
  work: concurrent fn(Batch) -> R,
  add: concurrent fn(edit S, Size, take R) fails io.Error,
) -> Pass<S> {
  whole = cores.fold(
    @block_starts(),
    :in_order,
    Pass { total: initial, rows: 0, notations: copy notations },
    start => {
      var needed = copy notations
      lines = @lines_in_block(start)
      batch = @parse(lines, edit needed) catch bad { return Parsed<R>.bad(bad) }
      Parsed<R>.done(Pass { total: work(batch), rows: batch.rows, notations: needed })
    },
    (edit pass, take parsed) => match take parsed {
      :bad(bad) => fail BadRow { ..bad, row: pass.rows + bad.row }
      :done(part) => {
        for field, needed in part.notations {
          if needed is some(next) {
            pass.notations[field] = notation.widen(pass.notations[field], next)
          }
        }

        add(edit pass.total, pass.rows, part.total)
        pass.rows += part.rows
      }
    },
  ) catch BadRow(bad) {
    fail @explain(bad)
  }

  if @file.stat() != @opened_as { fail @changed() }
  whole
}

type Collected = done(rows: Size, found: List<Dictionary>) | bad(BadRow)

fn Source.collect_texts(self, styles: [Style]) -> List<Dictionary> {
  whole = cores.fold(
    @block_starts(),
    :in_order,
    Pass { total: List.filled(styles.size, Dictionary.new()), rows: 0, notations: [] },
    start => {
      lines = @lines_in_block(start)
      (rows, found) = text_fields.collect(lines, styles) catch bad { return Collected.bad(bad) }
      Collected.done(rows, found)
    },
    (edit pass, take collected) => match collected {
      :bad(bad) => fail BadRow { ..bad, row: pass.rows + bad.row }
      :done(rows, found) => {
        for field, more in found { pass.total[field].add_all(more) }
        @check_room(pass.total)
        pass.rows += rows
      }
    },
  ) catch BadRow(bad) {
    fail @explain(bad)
  }

  whole.total
}

fn Source.check_room(self, found: [Dictionary]) {
  if found.sum(each => each.count()) > @sizes.most_texts
      or found.sum(each => each.text_bytes()) > @sizes.most_text_bytes {
    fail TooMuchText { most_texts: @sizes.most_texts, most_bytes: @sizes.most_text_bytes }
  }
}

fn line_of(row: Size) -> Int { row + 2 }

const try_text = ". To keep cells as they're written, use --text"

fn Source.explain(self, bad: BadRow) -> BadInput {
  message = match bad.problem {
    :cell_count(count) => "expected {@names.size.with_noun("cell")}, but found {count}"
    :misfit(field, text, reason) =>
      "{@names[field]}: \"{text.first_bytes(40)}\" {@why_refused(field, text, reason)}{try_text}"
    :flawed(field, flaw) => "{@names[field]}: {flaw.message}"
    :new_text => fail @changed()
  }

  BadInput { line: line_of(bad.row), message }
}

fn Source.why_refused(self, field: Size, text: Str, reason: Misfit) -> Text {
  if reason is not :too_large or records.own_places(text) is none { return reason.message }

  // It would fit by itself, so another cell has given its field more places.
  cause = @most_precise(field) else fail @changed()
  places = cause.places.with_noun("decimal place")
  "doesn't fit in 64 bits at the {places} of \"{cause.text}\" on line {line_of(cause.row)}"
}

// The cell may be anywhere, even after the one that was refused, so this reads the whole file
// again.
fn Source.most_precise(self, field: Size) -> NumberCell? {
  parts = cores.map(@block_starts(), start => {
    lines = @lines_in_block(start)
    (lines.count(byte => byte == '\n'), records.most_precise(lines, field, @names.size))
  })

  var found: NumberCell? = none, first_row = 0
  for (rows, best) in parts {
    if best is some(cell) and cell.places > (found?.places else 0) {
      found = NumberCell { ..cell, row: first_row + cell.row }
    }

    first_row += rows
  }

  found
}
