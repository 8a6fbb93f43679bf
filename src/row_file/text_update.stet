// Finds the Int for each new value in a file that keeps text, adding any text that the file lacks.
// The row is then updated like any other.
part of row_file

// An update couldn't tell whether the field has its text already.
pub data DamagedTextTable { field: Text }

// Does as `update`, in a file that keeps text. Each value has to pass `texts.check`.
pub fn RowFile.update_keeping_text(edit self, row: Size, changes: Map<Size, List<u8>>) {
  claim never uses files except [files.read, JournaledFile.append, RowFile.update]

  // New texts are added only for a row that was found to be sound, and before its update.
  claim before JournaledFile.append {
    RowFile.update never called and last RowFile.read_block returned some(_)
  }

  claim before RowFile.update {
    JournaledFile.append never called or JournaledFile.append returned _
  }

  // `update` checks the row and its block too, but by then the new texts are in the file, and an
  // update that's refused has to leave it as it was.
  @check_has_rows(row, 1)
  blocks = @header.blocks() else panic("a file that keeps text has checksums")
  _ = @sound_block(blocks, blocks.holding(row))
  if @header.format.has_fingerprint { @check_other_texts(row, changes) }

  stored = @file.size - @sections.end
  var additions = @file.read(@sections.end, stored), cells = Map<Size, Int?>()
  for field, text in changes { cells[field] = @cell_for(text, field, edit additions) }

  if additions.size > stored { @file.append(additions[stored..]) }
  @update(row, cells)
}

// A text from another pack looks like any other damage, so an update may leave none in its row.
fn RowFile.check_other_texts(self, row: Size, changes: Map<Size, List<u8>>) {
  var unchanged = @read(row, 1)
  for field, _ in changes { unchanged.columns[field][0] = none }
  @text_reader(1).check(unchanged, row)
}

fn RowFile.cell_for(self, text: [u8], field: Size, edit additions: List<u8>) -> Int? {
  if text.is_empty() { return none }
  if @header.fields[field].style().read(text) is some(number) { return number }
  found = @sections.text_tables[field].find(@file, text) catch DamagedBlock(_) {
    fail DamagedTextTable { field: @header.fields[field].name }
  }

  if found is some(position) { return texts.first_packed + position }
  added_texts.find_or_add(text, edit additions, @sections.entry.size())
}
