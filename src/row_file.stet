// Opens a packed file, and reads its rows by number. Its parts check them and update them.
part row_file/blocks, row_file/update, row_file/text_update

import io
import ./added_texts
import ./checksums { Blocks, FileRows, Seal, seal_bytes }
import ./header { Damaged, Header, Sections }
import ./journal { JournaledFile }
import ./locks
import ./records { Batch }
import ./rows { BatchRows }
import ./side_table { Entry }
import ./text_reader { TextReader }
import ./text_table { DamagedBlock }
import ./texts
import ./updates { Assignment, Target }

// A cell has at most one entry, in the sorted side table or among the additions. It stays when the
// cell gets a value that fits, and is used again for the next that doesn't.
pub type RowFile {
  file: JournaledFile,
  pub readonly header: Header,
  pub readonly sections: Sections,
  pub readonly additions: List<Addition>,  // These are sorted by cell.
}
  claim @sections.suit(@header) and @sections.end <= @file.size
  claim every added in @additions { updates.is_among_entries(added.at, @sections, @file.size) }

pub data Addition { entry: Entry, at: Size }

pub data NoSuchRow { row: Size, rows: Size }

// Updates wait until the result is dropped.
pub fn open(path: Path) -> RowFile { load(locks.open(path, :reading)) }

// Everyone else waits until the result is dropped.
pub fn open_to_update(path: Path) -> RowFile { load(locks.open(path, :writing)) }

fn load(take plain_file: io.File) -> RowFile {
  seen = plain_file.stat()
  file_header = read_header(plain_file, seen.size)
  sections = file_header.sections()
  file = journal.open(plain_file, seen, sections.slot) catch journal.InvalidSlot(_) {
    fail Damaged { reason: "its unfinished update is damaged" }
  }

  RowFile {
    additions: read_additions(file, sections, file_header.format.keeps_text),
    file,
    header: file_header,
    sections,
  }
}

fn read_header(file: io.File, file_size: Size) -> Header {
  prefix = file.read_exact(0, min(header.prefix_bytes, file_size)) else fail file.error(:changed)
  size = header.size_from_prefix(prefix, file_size)
  header.decode(file.read_exact(0, size) else fail file.error(:changed), file_size)
}

fn read_additions(file: JournaledFile, sections: Sections, keeps_text: Bool) -> List<Addition> {
  claim if succeeds { sections.end <= file.size }
  claim if succeeds {
    every added in result { updates.is_among_entries(added.at, sections, file.size) }
  }

  // Each has the place that its entry was read from.
  claim if succeeds {
    any JournaledFile.read(_, from, _) returned bytes {
      from == sections.end and every added in result {
        any index, entry in sections.entry.decode(bytes) {
          added.entry == entry and added.at == from + index * sections.entry.size()
        }
      }
    }
  }

  if file.size < sections.end { fail header.cut_short() }
  format = sections.entry
  bytes = file.read(sections.end, file.size - sections.end)
  if bytes.size % format.size() != 0 { fail Damaged { reason: "it ends in part of an entry" } }
  entries = format.decode(bytes)
  var additions = List.filled_by(entries.size, index => Addition {
    entry: entries[index],
    at: sections.end + index * format.size(),
  })

  if keeps_text {
    additions.retain(added => not added_texts.is_piece(added.entry))
  }

  additions.sort_by_int(added => added.entry.cell)
  additions
}

pub fn RowFile.size(self) -> Size { @file.size }

pub fn RowFile.size_on_disk(self) -> Size { @file.size_on_disk() }

// The space that's taken by the texts that updates have added.
pub fn RowFile.added_text_bytes(self) -> Size {
  @file.size - @sections.end - @additions.size * @sections.entry.size()
}

pub fn RowFile.check_has_rows(self, first: Size, count: Size) {
  rows_held = @header.rows
  if first + count > rows_held {
    fail NoSuchRow { row: max(first, rows_held), rows: rows_held }
  }
}

pub fn RowFile.read(self, first: Size, count: Size) -> Batch {
  @check_has_rows(first, count)
  FileRows { bytes, entries: in_file } = if @header.blocks() is some(blocks) {
    @read_checked(blocks, first, first + count)
  } else {
    @read_unchecked(first, first + count)
  }

  entries = in_file.map(entry => Entry { ..entry, cell: entry.cell - @first_cell(first) })
  rows.unpack(BatchRows { bytes, entries }, @header.fields, @sections.row)
}

// `row_count` is how many rows it will be used for.
pub fn RowFile.text_reader(self, row_count: Size) -> TextReader {
  TextReader.new(@file, @header.fields, @sections, row_count)
}

fn RowFile.first_cell(self, row: Size) -> Size { row * @header.fields.size }

fn RowFile.read_unchecked(self, from: Size, to: Size) -> FileRows {
  start = @entries_before(@first_cell(from), 0, @sections.side_entries)
  end = @entries_before(@first_cell(to), 0, @sections.side_entries)
  from_side = @read_entries(start, end - start)
  if from_side.any(entry => not (@first_cell(from) <= entry.cell < @first_cell(to))) {
    fail Damaged { reason: "its side table is out of order" }
  }

  @read_rows(from, to, from_side)
}

// Returns the rows `from..to`, given their entries in the sorted side table.
fn RowFile.read_rows(self, from: Size, to: Size, take from_side: List<Entry>) -> FileRows {
  var entries = from_side
  for added in @additions[
    @additions_before(@first_cell(from))..@additions_before(@first_cell(to))
  ] {
    entries.push(added.entry)
  }

  entries.sort_by_int(entry => entry.cell)
  row_size = @sections.row.size
  FileRows {
    bytes: @file.read(@sections.rows_at + from * row_size, (to - from) * row_size),
    entries,
  }
}

fn RowFile.additions_before(self, cell: Size) -> Size {
  @additions.partition_point(added => added.entry.cell < cell)
}

// Only the entries `start..end` of the sorted side table are searched.
fn RowFile.entries_before(self, cell: Size, start: Size, end: Size) -> Size {
  start + (end - start).partition_point(index => @read_entries(start + index, 1)[0].cell < cell)
}

fn RowFile.read_entries(self, start: Size, count: Size) -> List<Entry> {
  claim if succeeds {
    any JournaledFile.read(_, from, _) returned bytes {
      from == @sections.side_at + start * @sections.entry.size()
        and result == @sections.entry.decode(bytes)
    }
  }

  format = @sections.entry
  format.decode(@file.read(@sections.side_at + start * format.size(), count * format.size()))
}
