// Works out which bytes of a packed file an update changes.
import ./checksums { Blocks, FileRows }
import ./header { Header, Sections }
import ./journal { Patch }
import ./rows
import ./side_table { Entry }

// A new value for one field. `entry_at` is where the cell's entry is in the file, if it has one.
pub data Assignment { field: Size, cell: Int?, entry_at: Size? }

// The row that's updated, and the file that it's in.
pub data Target { header: read Header, sections: read Sections, row: Size, file_size: Size }

// Whether the patch is the new code, in the cell's own bytes.
pub spec fn Target.is_code(self, patch: Patch, given: Assignment) -> Bool {
  given.field < @header.fields.size == @sections.row.offsets.size
    and patch.at
      == @sections.rows_at + @row * @sections.row.size + @sections.row.offsets[given.field]
    and patch.bytes.size == @header.fields[given.field].encoding.width().bytes
    and rows.has_code(patch.bytes, 0, @header.fields[given.field].encoding, given.cell)
}

pub spec fn Target.needs_entry(self, given: Assignment) -> Bool {
  given.field < @header.fields.size
    and given.cell is some(value)
    and not @header.fields[given.field].encoding.fits(value)
}

// Whether the patch is the new entry, over the cell's old one, or else past the end of the file.
pub spec fn Target.is_entry(self, patch: Patch, given: Assignment) -> Bool {
  @needs_entry(given)
    and patch.bytes.size == @sections.entry.size()
    and (if given.entry_at is some(at) { patch.at == at } else { patch.at >= @file_size })
    and any entry: Entry {
      entry.cell == @row * @header.fields.size + given.field
        and given.cell == entry.value
        and @sections.entry.is_at(patch.bytes, 0, entry)
    }
}

// Whether an entry at `at` would be inside the side table or the additions.
pub spec fn is_among_entries(at: Int, sections: Sections, file_size: Int) -> Bool {
  end = at + sections.entry.size()
  (sections.side_at <= at and end <= sections.rows_at) or (sections.end <= at and end <= file_size)
}

pub spec fn Target.can_take(self, assignments: [Assignment]) -> Bool {
  @sections.suit(@header)
    and @row < @header.rows
    and @sections.end <= @file_size
    and every given in assignments {
      if given.entry_at is some(at) { is_among_entries(at, @sections, @file_size) }
    }
}

// Whether the patch leaves this cell's code alone.
pub spec fn Target.spares(self, patch: Patch, number: Int, field: Int) -> Bool {
  at = @sections.rows_at + number * @sections.row.size + @sections.row.offsets[field]
  patch.at + patch.bytes.size <= at or at + @header.fields[field].encoding.width().bytes <= patch.at
}

pub fn Target.patches(self, assignments: [Assignment]) -> List<Patch> {
  proved require @can_take(assignments)

  // Nothing is written but the named cells and their entries.
  claim every patch in result {
    any given in assignments { @is_code(patch, given) or @is_entry(patch, given) }
  }

  // Each of them gets its code, and a marker gets its entry.
  claim every given in assignments { @is_written(result, given) }

  // The header and the codes of all the other cells stay as they were.
  claim every patch in result { patch.at >= @sections.side_at }
  claim every patch in result {
    every number in 0..@header.rows {
      every field in 0..@header.fields.size {
        (number == @row and any given in assignments { given.field == field })
          or @spares(patch, number, field)
      }
    }
  }

  // New entries follow one another from the end of the file.
  claim are_end_to_end(
    result.filter(patch => patch.at >= @file_size),
    @file_size,
    @sections.entry.size(),
  )

  var patches = List<Patch>(), end = @file_size
  for done, given in assignments {
    spec added = patches.filter(patch => patch.at >= @file_size)

    // The new entries so far reach from the end of the file to `end`.
    invariant are_end_to_end(added, @file_size, @sections.entry.size())
    invariant end == @file_size + added.size * @sections.entry.size()
    invariant every patch in patches {
      any earlier in assignments[..done] { @is_code(patch, earlier) or @is_entry(patch, earlier) }
    }

    invariant every earlier in assignments[..done] { @is_written(patches, earlier) }

    patches.push(@code_patch(given))
    if @entry_patch(given, end) is some(patch) {
      if given.entry_at is none { end += patch.bytes.size }
      patches.push(patch)
    }
  }

  prove every patch in patches {
    every given in assignments {
      if @is_code(patch, given) or @is_entry(patch, given) {
        every number in 0..@header.rows {
          every field in 0..@header.fields.size {
            (number == @row and given.field == field) or @spares(patch, number, field)
          }
        }
      }
    }
  } by {
    spares_other_codes(self, patch, given)
  }

  patches
}

spec fn are_end_to_end(patches: [Patch], from: Int, size: Int) -> Bool {
  every index, patch in patches { patch.at == from + index * size and patch.bytes.size == size }
}

proof fn spares_other_codes(target: Target, patch: Patch, given: Assignment) {
  claim if target.can_take([given])
      and (target.is_code(patch, given) or target.is_entry(patch, given)) {
    every number in 0..target.header.rows {
      every field in 0..target.header.fields.size {
        (number == target.row and given.field == field) or target.spares(patch, number, field)
      }
    }
  }
}

pub spec fn Target.is_written(self, patches: [Patch], given: Assignment) -> Bool {
  (any patch in patches { @is_code(patch, given) })
    and if @needs_entry(given) {
      any patch in patches { @is_entry(patch, given) }
    }
}

fn Target.code_patch(self, given: Assignment) -> Patch {
  require @header.fields.size == @sections.row.offsets.size
  claim @is_code(result, given)

  encoding = @header.fields[given.field].encoding
  var bytes = List.filled(encoding.width().bytes, u8(0))
  rows.store_code(edit bytes, 0, encoding.width(), encoding.encode(given.cell))
  row_at = @sections.rows_at + @row * @sections.row.size
  Patch { at: row_at + @sections.row.offsets[given.field], bytes }
}

// Returns none if the value needs no entry. A new entry goes at `end`.
fn Target.entry_patch(self, given: Assignment, end: Size) -> Patch? {
  require end >= @file_size
  claim (result is not none) == @needs_entry(given)
  claim if result is some(patch) {
    @is_entry(patch, given) and patch.at == (given.entry_at else end)
  }

  entry = try @new_entry(given)
  Patch { at: given.entry_at else end, bytes: @sections.entry.encode([entry]) }
}

fn Target.new_entry(self, given: Assignment) -> Entry? {
  encoding = @header.fields[given.field].encoding
  value = try given.cell
  if encoding.encode(value) != encoding.width().marker { return none }
  Entry { cell: @row * @header.fields.size + given.field, value }
}

// Returns the patch that gives the row's block the checksum that it needs after the update. `block`
// has to be the very bytes that matched the old one, or damage would be sealed in with the update.
pub fn Target.checksum_patch(
  self,
  blocks: Blocks,
  take block: FileRows,
  assignments: [Assignment],
) -> Patch {
  proved require @can_take(assignments) and @header.blocks() == blocks

  // It's the checksum in this block's own seal, so it's clear of the header, codes and entries.
  claim result.at == @sections.seal_at(blocks.holding(@row)) and result.bytes.size == 4
  claim @sections.seals_at <= result.at and result.at + 4 <= @sections.side_at

  number = blocks.holding(@row)
  block_at = @sections.rows_at + blocks.start(number) * @sections.row.size
  var after = block
  for given in assignments {
    code = @code_patch(given)
    after.bytes[code.at - block_at..][..code.bytes.size].copy_from(code.bytes)
    if @new_entry(given) is some(entry) { after.put(entry) }
  }

  checksum = checksums.checksum(@sections.seed, after.bytes, after.entries)
  Patch { at: @sections.seal_at(number), bytes: copy checksum.le_bytes()[..] }
}
