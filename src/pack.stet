// Writes the packed file that was planned for a CSV file.
import file_changes { Writer }
import io
import tasks
import ./checksums { Sealer }
import ./header { Sections }
import ./locks
import ./rows { BatchRows }
import ./side_table { Entry }
import ./source { Source }
import ./survey { Plan }
import ./vocabulary { Vocabulary }

// The space for the seals and the side table is set aside first, and filled in as the rows are
// added after it, so none of them has to fit in memory.
type Output { writer: Writer, sealer: Sealer, entries: Size = 0 }

// The output would replace a file that's neither empty nor packed.
pub data OtherData { name: Text }

pub fn check_replaceable(path: Path) {
  if io.stat(path)?.kind != :file { return }
  var start = List.filled(header.mark_bytes, u8(0))
  size = io.open(path).read_at(0, edit start)
  if size > 0 and not header.begins_with_mark(start[..size]) {
    fail OtherData { name: path.display() }
  }
}

// Replaces the file at `path` with a whole new one, or else leaves it alone.
pub fn save(input: Source, plan: Plan, path: Path) {
  proved require plan.header.is_no_larger_than_plain()

  planned = plan.header
  sections = planned.sections()
  notations = planned.fields.map(field => some(field.notation))
  blocks = planned.blocks() else panic("every new file has checksums")
  sealer = Sealer {
    blocks,
    seed: sections.seed,
    row_size: sections.row.size,
    field_count: planned.fields.size,
  }

  _old_file = locks.before_replacing(path)
  file_changes.save_by_writer(path, (edit writer) => {
    writer.add(planned.encode())
    if plan.vocabulary is some(known) { write_text_tables(edit writer, known, sections, path) }
    pad_to(edit writer, sections.rows_at, path)
    written = input.fold(
      notations,
      plan.vocabulary,
      Output { writer: writer.take(), sealer },
      batch => rows.pack(batch, planned.fields, sections.row),
      (edit output, first_row, take encoded) => {
        stop_if_canceled(path)
        has_room = output.entries + encoded.entries.size <= sections.side_entries
          and first_row + encoded.bytes.size / sections.row.size <= planned.rows

        if not has_room { fail input.changed() }
        output.add(encoded, first_row * planned.fields.size, sections)
      },
    )

    is_as_planned = written.rows == planned.rows
      and written.total.entries == sections.side_entries
      and written.fingerprint == planned.fingerprint
      and written.notations == notations
      and written.missed.all(missed => missed.cells == 0)

    writer = take written.total.writer
    if not is_as_planned { fail input.changed() }

    // The padding would hide rows that fell short of the size that was planned and reported.
    if writer.position() != sections.rows_at + planned.rows * sections.row.size {
      panic("the rows don't end where they were planned to")
    }

    pad_to(edit writer, sections.end, path)

    // Other data may have taken the name meanwhile, so this comes after all that's slow.
    writer.sync()
    check_replaceable(path)
  })
}

fn write_text_tables(edit writer: Writer, known: Vocabulary, sections: Sections, path: Path) {
  for field, each in sections.text_tables {
    if writer.position() != each.at { panic("the texts aren't where they were planned to be") }
    each.write(known.fields[field].dictionary, piece => {
      stop_if_canceled(path)
      writer.add(piece)
    })
  }
}

fn Output.add(edit self, encoded: BatchRows, first_cell: Size, sections: Sections) {
  @writer.add(encoded.bytes)
  numbered = encoded.entries.map(entry => Entry { ..entry, cell: first_cell + entry.cell })
  seals_at = sections.seal_at(@sealer.sealed)
  @writer.rewrite(seals_at, @sealer.add(encoded.bytes, numbered))
  if numbered.is_empty() { return }

  format = sections.entry
  @writer.rewrite(sections.side_at + @entries * format.size(), format.encode(numbered))
  @entries += encoded.entries.size
}

fn pad_to(edit writer: Writer, end: Size, path: Path) {
  require writer.position() <= end
  claim if succeeds { writer.position() == end }

  zeros = List.filled(min(end - writer.position(), 1 << 20), u8(0))
  while writer.position() < end {
    stop_if_canceled(path)
    writer.add(zeros.first_items(end - writer.position()))
  }
}

// A Writer notices a cancel only once the whole file is written.
fn stop_if_canceled(path: Path) {
  if not tasks.yield_now() { fail io.error(path, :canceled) }
}
