// Reads and updates the rows of a packed file by number.
import io
import ./added_texts
import ./checksums { Blocks, Seal, Stored, seal_bytes }
import ./header { Damaged, Header, Sections }
import ./journal { JournaledFile }
import ./locks
import ./records { Batch }
import ./rows { Packed }
import ./side_table { Entry }
import ./text_reader { TextReader }
import ./text_table { DamagedBlock, TextTable }
import ./texts
import ./updates { Assignment, Target }

// A cell has at most one entry, in the sorted side table or among the additions. It stays when the
// cell gets a value that fits, and is used again for the next that doesn't.
pub type RowFile {
  file: JournaledFile,
  pub readonly header: Header,
  sections: Sections,
  seed: u32,                               // the header's, which is slow to work out
  pub readonly additions: List<Addition>,  // These are sorted by cell.
}
  claim @sections.suit(@header) and @sections.end <= @file.size
  claim every added in @additions { updates.is_among_entries(added.at, @sections, @file.size) }

pub data Addition { entry: Entry, at: Size }

pub data NoSuchRow { row: Size, rows: Size }

// The rows from `first` to `last` don't match their checksums.
pub data DamagedRows { first: Size, last: Size }

// An update couldn't tell whether the field has its text already.
pub data DamagedTextTable { field: Text }

// Updates wait until the result is dropped.
pub fn open(path: Path) -> RowFile { load(locks.open(path, :reading)) }

// Everyone else waits until the result is dropped.
pub fn open_to_update(path: Path) -> RowFile { load(locks.open(path, :writing)) }

fn load(take plain_file: io.File) -> RowFile {
  seen = plain_file.stat()
  packed = read_header(plain_file, seen.size)
  sections = packed.sections()
  file = journal.open(plain_file, seen, sections.slot) catch journal.InvalidSlot(_) {
    fail Damaged { reason: "its unfinished update is damaged" }
  }

  RowFile {
    additions: read_additions(file, sections, packed.keeps_text()),
    file,
    seed: packed.seed(),
    header: packed,
    sections,
  }
}

fn read_header(file: io.File, file_size: Size) -> Header {
  prefix = file.read_exact(0, min(header.prefix_bytes, file_size)) else fail file.error(:changed)
  size = header.size_from_prefix(prefix, file_size)
  header.decode(file.read_exact(0, size) else fail file.error(:changed), file_size)
}

fn read_additions(file: JournaledFile, sections: Sections, keeps_text: Bool) -> List<Addition> {
  claim if succeeds { sections.end <= file.size }
  claim if succeeds {
    every added in result { updates.is_among_entries(added.at, sections, file.size) }
  }

  // Each has the place that its entry was read from.
  claim if succeeds {
    any JournaledFile.read(_, from, _) returned bytes {
      from == sections.end and every added in result {
        any index, entry in sections.entry.decode(bytes) {
          added.entry == entry and added.at == from + index * sections.entry.size()
        }
      }
    }
  }

  if file.size < sections.end { fail header.cut_short() }
  format = sections.entry
  bytes = file.read(sections.end, file.size - sections.end)
  if bytes.size % format.size() != 0 { fail Damaged { reason: "it ends in part of an entry" } }
  entries = format.decode(bytes)
  var additions = List.filled_by(entries.size, index => Addition {
    entry: entries[index],
    at: sections.end + index * format.size(),
  })

  if keeps_text {
    additions.retain(added => not added_texts.is_piece(added.entry))
  }

  additions.sort_by_int(added => added.entry.cell)
  additions
}

pub fn RowFile.size(self) -> Size { @file.size }

pub fn RowFile.size_on_disk(self) -> Size { @file.size_on_disk() }

// The space that's taken by the texts that updates have added.
pub fn RowFile.added_text_bytes(self) -> Size {
  @file.size - @sections.end - @additions.size * @sections.entry.size()
}

pub fn RowFile.check_has_rows(self, first: Size, count: Size) {
  rows_held = @header.rows
  if first + count > rows_held {
    fail NoSuchRow { row: max(first, rows_held), rows: rows_held }
  }
}

pub fn RowFile.read(self, first: Size, count: Size) -> Batch {
  @check_has_rows(first, count)
  Stored { bytes, entries } = if @header.blocks() is some(blocks) {
    @read_checked(blocks, first, first + count)
  } else {
    @read_unchecked(first, first + count)
  }

  exceptions = entries.map(entry => Entry { ..entry, cell: entry.cell - @first_cell(first) })
  rows.unpack(Packed { bytes, exceptions }, @header.fields, @sections.row)
}

// `row_count` is how many rows it will be used for.
pub fn RowFile.text_reader(self, row_count: Size) -> TextReader {
  TextReader.new(@file, @header, @sections, row_count)
}

fn RowFile.first_cell(self, row: Size) -> Size { row * @header.fields.size }

// Cuts the rows `from..to` out of the whole blocks that hold them.
fn RowFile.read_checked(self, blocks: Blocks, from: Size, to: Size) -> Stored {
  row_size = @sections.row.size
  var bytes = List<u8>(), entries = List<Entry>()
  bytes.reserve((to - from) * row_size)
  for number in blocks.holding(from)..to.ceil_div(blocks.rows_each) {
    block = @read_block(blocks, number) else fail @damage_around(blocks, number)
    start = blocks.start(number)
    end = min(to, blocks.start(number + 1))
    bytes.extend(block.bytes[max(from - start, 0) * row_size..(end - start) * row_size])
    for entry in block.entries {
      if @first_cell(from) <= entry.cell < @first_cell(to) { entries.push(entry) }
    }
  }

  Stored { bytes, entries }
}

// Returns none if the block is damaged.
fn RowFile.read_block(self, blocks: Blocks, number: Size) -> Stored? {
  claim if succeeds and result is some(block) {
    any RowFile.read_seal(_, of_block) returned found {
      of_block == number
        and found?.checksum == checksums.checksum(@seed, block.bytes, block.entries)
    }
  }

  seal = try @read_seal(number)
  from_side = @read_entries(seal.entries_before, seal.entries)
  block = @read_rows(blocks.start(number), blocks.start(number + 1), from_side)
  if checksums.checksum(@seed, block.bytes, block.entries) == seal.checksum { block } else { none }
}

fn RowFile.read_seal(self, number: Size) -> Seal? {
  bytes = @file.read(@sections.seal_at(number), seal_bytes)
  checksums.decode(bytes, @sections.side_entries)
}

// Damage may run across several blocks, so this follows it both ways to rows that can be read.
fn RowFile.damage_around(self, blocks: Blocks, number: Size) -> DamagedRows {
  var from = number, to = number + 1
  while from > 0 and @read_block(blocks, from - 1) is none { from -= 1 }
  while to < blocks.count() and @read_block(blocks, to) is none { to += 1 }
  DamagedRows { first: blocks.start(from), last: blocks.start(to) - 1 }
}

fn RowFile.read_unchecked(self, from: Size, to: Size) -> Stored {
  start = @entries_before(@first_cell(from), 0, @sections.side_entries)
  end = @entries_before(@first_cell(to), 0, @sections.side_entries)
  from_side = @read_entries(start, end - start)
  if from_side.any(entry => not (@first_cell(from) <= entry.cell < @first_cell(to))) {
    fail Damaged { reason: "its side table is out of order" }
  }

  @read_rows(from, to, from_side)
}

// Returns the rows `from..to`, given their entries in the sorted side table.
fn RowFile.read_rows(self, from: Size, to: Size, take from_side: List<Entry>) -> Stored {
  var entries = from_side
  for added in @additions[
    @additions_before(@first_cell(from))..@additions_before(@first_cell(to))
  ] {
    entries.push(added.entry)
  }

  entries.sort_by_int(entry => entry.cell)
  row_size = @sections.row.size
  Stored { bytes: @file.read(@sections.rows_at + from * row_size, (to - from) * row_size), entries }
}

fn RowFile.additions_before(self, cell: Size) -> Size {
  @additions.partition_point(added => added.entry.cell < cell)
}

// Only the entries `start..end` of the sorted side table are searched.
fn RowFile.entries_before(self, cell: Size, start: Size, end: Size) -> Size {
  start + (end - start).partition_point(index => @read_entries(start + index, 1)[0].cell < cell)
}

fn RowFile.read_entries(self, start: Size, count: Size) -> List<Entry> {
  claim if succeeds {
    any JournaledFile.read(_, from, _) returned bytes {
      from == @sections.side_at + start * @sections.entry.size()
        and result == @sections.entry.decode(bytes)
    }
  }

  format = @sections.entry
  format.decode(@file.read(@sections.side_at + start * format.size(), count * format.size()))
}

// Gives new values to some of a row's fields, all at once. `changes` is by the field's position.
pub fn RowFile.update(edit self, row: Size, changes: Map<Size, Int?>) {
  // The one change that's made to the file is the patches for just these cells, and their checksum.
  claim never uses files except [files.read, JournaledFile.commit]
  claim JournaledFile.commit.calls.size <= 1
  claim if succeeds { JournaledFile.commit returned _ }
  claim before JournaledFile.commit(_, patches) {
    last Target.patches returned for_cells
      and if old @header.is_checked {
        last Target.checksum_patch returned for_seal and patches == for_cells + [for_seal]
      } else {
        patches == for_cells
      }
  }

  claim before Target.patches(target, assignments) {
    target.row == row
      and target.file_size == old @file.size
      and identical(target.header, old @header)
      and identical(target.sections, old @sections)
      and last RowFile.assignments(_, of_row, of_changes) returned found
      and of_row == row
      and identical(of_changes, changes)
      and found == assignments
  }

  // The new checksum is for the same update, of the row's own block, which was found to be sound.
  claim before Target.checksum_patch(target, blocks, block, assignments) {
    last Target.patches(of_target, of_assignments) returned _
      and identical(of_target, target)
      and of_assignments == assignments
      and last RowFile.read_block(_, of_blocks, number) returned found
      and of_blocks == blocks
      and number == blocks.holding(row)
      and found == block
  }

  @check_has_rows(row, 1)
  target = Target { header: @header, sections: @sections, row, file_size: @file.size }
  assignments = @assignments(row, changes)
  var patches = target.patches(assignments)
  if @header.blocks() is some(blocks) {
    number = blocks.holding(row)
    block = @read_block(blocks, number) else fail @damage_around(blocks, number)
    patches.push(target.checksum_patch(blocks, block, assignments))
  }

  @file.commit(patches)
  @additions = read_additions(@file, @sections, @header.keeps_text())
}

// Does as `update`, in a file that keeps text. Each value has to pass `texts.check`.
pub fn RowFile.update_as_written(edit self, row: Size, changes: Map<Size, List<u8>>) {
  claim never uses files except [files.read, JournaledFile.append, RowFile.update]

  // New texts are added only for a row that was found to be sound, and before its update.
  claim before JournaledFile.append {
    RowFile.update never called and last RowFile.read_block returned some(_)
  }

  claim before RowFile.update {
    JournaledFile.append never called or JournaledFile.append returned _
  }

  @check_has_rows(row, 1)
  blocks = @header.blocks() else panic("a file that keeps text has checksums")
  number = blocks.holding(row)
  if @read_block(blocks, number) is none { fail @damage_around(blocks, number) }

  tables = @header.text_tables()
  if @header.fingerprint is not none { @check_kept_texts(row, changes) }
  stored = @file.size - @sections.end
  var additions = @file.read(@sections.end, stored), cells = Map<Size, Int?>()
  for field, text in changes {
    cells[field] = @cell_for(text, field, tables[field], edit additions)
  }

  if additions.size > stored { @file.append(additions[stored..]) }
  @update(row, cells)
}

// A text from another pack looks like any other damage, so an update may leave none in its row.
fn RowFile.check_kept_texts(self, row: Size, changes: Map<Size, List<u8>>) {
  var kept = @read(row, 1)
  for field, _ in changes { kept.columns[field][0] = none }
  @text_reader(1).check(kept, row)
}

fn RowFile.cell_for(
  self,
  text: [u8],
  field: Size,
  packed: TextTable,
  edit additions: List<u8>,
) -> Int? {
  if text.is_empty() { return none }
  if @header.fields[field].style().read(text) is some(number) { return number }
  found = packed.find(@file, text) catch DamagedBlock(_) {
    fail DamagedTextTable { field: @header.fields[field].name }
  }

  if found is some(position) { return texts.first_packed + position }
  added_texts.find_or_add(text, edit additions, @sections.entry.size())
}

fn RowFile.assignments(self, row: Size, changes: Map<Size, Int?>) -> List<Assignment> {
  // There's one for each change, with the place of that cell's own entry.
  spec wanted = changes.entry_list()
  claim if succeeds { result.size == wanted.size }
  claim if succeeds {
    every index, given in result {
      given.field == wanted[index].key and given.cell == wanted[index].value
    }
  }

  claim if succeeds {
    every given in result {
      any RowFile.find_entry(_, cell) returned at {
        cell == row * @header.fields.size + given.field and at == given.entry_at
      }
    }
  }

  claim if succeeds {
    every given in result {
      if given.entry_at is some(at) { updates.is_among_entries(at, @sections, @file.size) }
    }
  }

  var found = List<Assignment>()
  for change in changes.entry_list() {
    entry_at = @find_entry(row * @header.fields.size + change.key)
    found.push(Assignment { field: change.key, cell: change.value, entry_at })
  }

  found
}

// Returns where the cell's entry is in the file, if it has one.
fn RowFile.find_entry(self, cell: Size) -> Size? {
  claim if succeeds and result is some(at) { updates.is_among_entries(at, @sections, @file.size) }

  // It's never the place of another cell's entry.
  claim if succeeds and result is some(at) {
    @additions.any(added => added.at == at and added.entry.cell == cell)
      or any RowFile.read_entries(_, start, _) returned entries {
        at == @sections.side_at + start * @sections.entry.size() and entries.first()?.cell == cell
      }
  }

  (start, end) = @entries_to_search(cell)
  index = @entries_before(cell, start, end)
  if index < end and @read_entries(index, 1)[0].cell == cell {
    return @sections.side_at + index * @sections.entry.size()
  }

  added = try @additions.get(@additions_before(cell))
  if added.entry.cell == cell { added.at } else { none }
}

// Returns the part of the sorted side table that would have the cell's entry. With checksums that's
// just its block's, since the other entries haven't been checked.
fn RowFile.entries_to_search(self, cell: Size) -> (Size, Size) {
  claim if succeeds { result.0 <= result.1 <= @sections.side_entries }

  blocks = @header.blocks() else return (0, @sections.side_entries)
  number = blocks.holding(cell / @header.fields.size)
  seal = @read_seal(number) else fail @damage_around(blocks, number)
  (seal.entries_before, seal.entries_before + seal.entries)
}
