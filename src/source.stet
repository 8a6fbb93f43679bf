// A CSV file that's read in blocks, on all cores. It's read more than once, so that it needn't fit
// in memory.
import cores
import crc
import csv
import io
import random
import ./bad_input { BadNames }
import ./notation { Notation }
import ./records { BadRow, Batch, NumberCell }
import ./vocabulary { Missed, Vocabulary }

// Tests make these small.
pub data Sizes {
  block: Size = 256 << 10,  // The cells of one block should fit in a core's cache.
  sample: Size = 32 << 20,  // About a million typical rows, enough to fill a two-byte code table.
}

pub type Source {
  file: io.File,
  opened_as: io.Stat,
  body_at: Size,
  sizes: Sizes,
  pub readonly names: List<Text>,
}

pub fn open(path: Path, sizes: Sizes = Sizes {}) -> Source {
  file = io.open(path)
  opened_as = file.stat()
  if opened_as.kind is not :file { fail file.error(:not_file) }
  var reader = file.reader()
  names = parse_names(reader.read_line() else []) catch BadNames(bad) {
    fail bad_input.explain_names(bad)
  }

  body_at = reader.position()
  Source { file, opened_as, body_at, sizes, names }
}

fn parse_names(line: [u8]) -> List<Text> {
  text = line.utf8() else fail BadNames.not_utf8
  rows = csv.rows(text, ',') catch e { fail BadNames.not_csv(e) }
  [names] = rows else fail BadNames.missing
  var seen = Set<Text>()
  for name in names {
    if seen.has(name) { fail BadNames.repeated(name) }
    seen.add(name)
  }

  names
}

// The failure for a file that's no longer the one that was measured.
pub fn Source.changed(self) -> io.Error { @file.error(:changed) }

fn Source.block_starts(self) -> List<Size> {
  count = (@opened_as.size - @body_at).ceil_div(@sizes.block)
  List<Size>.filled_by(count, block => @body_at + block * @sizes.block)
}

// Returns the whole lines that begin in the block at `start`.
fn Source.lines_in_block(self, start: Size) -> List<u8> {
  // The byte before the block says whether a line begins with it. The header ensures there's one.
  end = min(start + @sizes.block, @opened_as.size)
  var bytes = @file.read_exact(start - 1, end - start + 1) else fail @changed()
  before_first = bytes[..bytes.size - 1].find('\n') else return []

  var at = end
  while not bytes.ends_with("\n") and at < @opened_as.size {
    more = @file.read_exact(at, min(1024, @opened_as.size - at)) else fail @changed()
    bytes.extend(more.first_items(more.find_or_end('\n') + 1))
    at += more.size
  }

  bytes.remove_range(0, before_first + 1)
  bytes
}

// Returns all the lines of a small file, and lines from all over a large one. They're picked one by
// one, since records that are sorted by product would hide most products from a few long runs.
pub fn Source.sample(self) -> List<u8> {
  one_in = (@opened_as.size - @body_at).ceil_div(@sizes.sample)
  pieces = cores.map(@block_starts(), start => {
    lines = @lines_in_block(start)
    var rng = random.new(start), picked = List<u8>(), at = 0
    while at < lines.size {
      end = min(at + lines[at..].find_or_end('\n') + 1, lines.size)
      if rng.below(one_in) == 0 { picked.extend(lines[at..end]) }
      at = end
    }

    picked
  })

  pieces.flatten()
}

// What a pass over the whole file made, and the notations that its cells turned out to need.
// Careful: if they aren't the ones that it was given, `total` is meaningless. Where text is kept
// the notations never change, but it may meet texts that the vocabulary lacks.
pub data Pass<S> {
  total: S,
  rows: Size,
  notations: List<Notation?>,
  missed: List<Missed>,
  fingerprint: u64,  // the CRC-64 of the lines
}

type Parsed<R> = done(Pass<R>, line_bytes: Size) | bad(BadRow)

// The one that `crc.crc64` uses.
const xz_crc = crc.Crc64.of(0xc96c_5795_d787_0f42)

// Calls `work` on each batch of rows, on any core. Then passes each result to `add`, in order, with
// the number of its batch's first row. `known` is none unless text is kept.
pub fn Source.fold<S: Owned, R: Copy + Owned>(
  self,
  notations: [Notation?],
  known: read Vocabulary?,
  take initial: S,
  work: concurrent fn(Batch) -> R,
  add: concurrent fn(edit S, Size, take R) fails io.Error,
) -> Pass<S> {
  whole = cores.fold(
    @block_starts(),
    :in_order,
    Pass {
      total: initial,
      rows: 0,
      notations: copy notations,
      missed: none_missed(known),
      fingerprint: 0,
    },
    start => {
      var needed = copy notations, missed = none_missed(known)
      lines = @lines_in_block(start)
      batch = parse(lines, known, edit needed, edit missed) catch bad { return Parsed<R>.bad(bad) }
      fingerprint = crc.crc64(0, lines)
      part = Pass { total: work(batch), rows: batch.rows, notations: needed, missed, fingerprint }
      Parsed<R>.done(part, lines.size)
    },
    (edit pass, take parsed) => match take parsed {
      :bad(bad) => fail BadRow { ..bad, row: pass.rows + bad.row }
      :done(part, line_bytes) => {
        for field, needed in part.notations {
          if needed is some(next) {
            pass.notations[field] = notation.widen(pass.notations[field], next)
          }
        }

        for field, more in part.missed {
          pass.missed[field].dictionary.add_all(more.dictionary)
          pass.missed[field].cells += more.cells
        }

        if known is some(given) { given.check_room(pass.missed) }
        add(edit pass.total, pass.rows, part.total)
        pass.rows += part.rows
        pass.fingerprint = xz_crc.combine(pass.fingerprint, part.fingerprint, line_bytes)
      }
    },
  ) catch BadRow(bad) {
    fail bad_input.explain_row(bad, @names, field => @most_precise(field))
  }

  if @file.stat() != @opened_as { fail @changed() }
  whole
}

fn none_missed(known: read Vocabulary?) -> List<Missed> { known?.none_missed() else [] }

fn parse(
  lines: [u8],
  known: read Vocabulary?,
  edit notations: [Notation?],
  edit missed: [Missed],
) -> Batch {
  given = known else return records.parse(lines, edit notations)
  given.parse(lines, edit missed)
}

// The cell may be anywhere, even after the one that was refused, so this reads the whole file
// again.
fn Source.most_precise(self, field: Size) -> NumberCell {
  parts = cores.map(@block_starts(), start => {
    lines = @lines_in_block(start)
    (lines.count(byte => byte == '\n'), records.most_precise(lines, field, @names.size))
  })

  var found: NumberCell? = none, first_row = 0
  for (rows, best) in parts {
    if best is some(cell) and cell.places > (found?.places else 0) {
      found = NumberCell { ..cell, row: first_row + cell.row }
    }

    first_row += rows
  }

  found else fail @changed()
}
