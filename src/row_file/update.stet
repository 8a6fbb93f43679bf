// Updates a row's cells in place, with one commit to the journal.
part of row_file

// Gives new values to some of a row's fields, all at once. `changes` is by the field's position.
pub fn RowFile.update(edit self, row: Size, changes: Map<Size, Int?>) {
  // The one change that's made to the file is the patches for just these cells, and their checksum.
  claim never uses files except [files.read, JournaledFile.commit]
  claim JournaledFile.commit.calls.size <= 1
  claim if succeeds { JournaledFile.commit returned _ }
  claim before JournaledFile.commit(_, patches) {
    last Target.patches returned for_cells
      and if old @header.format.has_checksums {
        last Target.checksum_patch returned for_seal and patches == for_cells + [for_seal]
      } else {
        patches == for_cells
      }
  }

  claim before Target.patches(target, assignments) {
    target.row == row
      and target.file_size == old @file.size
      and identical(target.header, old @header)
      and identical(target.sections, old @sections)
      and last RowFile.assignments(_, of_row, of_changes) returned found
      and of_row == row
      and identical(of_changes, changes)
      and found == assignments
  }

  // The new checksum is for the same update, of the row's own block, which was found to be sound.
  claim before Target.checksum_patch(target, blocks, block, assignments) {
    last Target.patches(of_target, of_assignments) returned _
      and identical(of_target, target)
      and of_assignments == assignments
      and last RowFile.read_block(_, of_blocks, number) returned found
      and of_blocks == blocks
      and number == blocks.holding(row)
      and found == block
  }

  @check_has_rows(row, 1)
  target = Target { header: @header, sections: @sections, row, file_size: @file.size }
  assignments = @assignments(row, changes)
  var patches = target.patches(assignments)
  if @header.blocks() is some(blocks) {
    block = @sound_block(blocks, blocks.holding(row))
    patches.push(target.checksum_patch(blocks, block, assignments))
  }

  @file.commit(patches)
  @additions = read_additions(@file, @sections, @header.format.keeps_text)
}

fn RowFile.assignments(self, row: Size, changes: Map<Size, Int?>) -> List<Assignment> {
  // There's one for each change, with the place of that cell's own entry.
  spec wanted = changes.entry_list()
  claim if succeeds { result.size == wanted.size }
  claim if succeeds {
    every index, given in result {
      given.field == wanted[index].key and given.cell == wanted[index].value
    }
  }

  claim if succeeds {
    every given in result {
      any RowFile.find_entry(_, cell) returned at {
        cell == row * @header.fields.size + given.field and at == given.entry_at
      }
    }
  }

  claim if succeeds {
    every given in result {
      if given.entry_at is some(at) { updates.is_among_entries(at, @sections, @file.size) }
    }
  }

  var found = List<Assignment>()
  for change in changes.entry_list() {
    entry_at = @find_entry(row * @header.fields.size + change.key)
    found.push(Assignment { field: change.key, cell: change.value, entry_at })
  }

  found
}

// Returns where the cell's entry is in the file, if it has one.
fn RowFile.find_entry(self, cell: Size) -> Size? {
  claim if succeeds and result is some(at) { updates.is_among_entries(at, @sections, @file.size) }

  // It's never the place of another cell's entry.
  claim if succeeds and result is some(at) {
    @additions.any(added => added.at == at and added.entry.cell == cell)
      or any RowFile.read_entries(_, start, _) returned entries {
        at == @sections.side_at + start * @sections.entry.size() and entries.first()?.cell == cell
      }
  }

  (start, end) = @entries_to_search(cell)
  index = @entries_before(cell, start, end)
  if index < end and @read_entries(index, 1)[0].cell == cell {
    return @sections.side_at + index * @sections.entry.size()
  }

  added = try @additions.get(@additions_before(cell))
  if added.entry.cell == cell { added.at } else { none }
}

// Returns the part of the sorted side table that would have the cell's entry. With checksums that's
// just its block's, since the other entries haven't been checked.
fn RowFile.entries_to_search(self, cell: Size) -> (Size, Size) {
  claim if succeeds { result.0 <= result.1 <= @sections.side_entries }

  blocks = @header.blocks() else return (0, @sections.side_entries)
  number = blocks.holding(cell / @header.fields.size)
  seal = @read_seal(number) else fail @damage_around(blocks, number)
  (seal.entries_before, seal.entries_before + seal.entries)
}
