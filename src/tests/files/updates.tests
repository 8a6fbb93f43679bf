// An update changes just its own cells, even through a power loss.
import io
import system { FakeDisk }
import /src/row_file { DamagedRows, open }
import ./helpers {
  Cell, Row, Sampling, TextCell, TextRow, Update, csv_of, line_of, pack_keeping_text, pack_rows,
  pack_ten_blocks, printed, remove_checksums, reported_total, set_cells,
}

with Fs, Disk, FileInfo, FileControl = FakeDisk.new()

test "updates change just their own cells" (
  given: List<Row>,
  updates: List<Update<Cell>>,
  is_sampled: Bool,
  is_old: Bool,
) {
  if given.is_empty() { return }
  var planned = pack_rows(given, is_sampled)
  if is_old { planned = remove_checksums() }
  var model = given, updated_cells = Set<(Int, Int)>()
  for update in updates {
    update.apply(edit model)
    for field, change in update.cells {
      if change is not none { updated_cells.add((update.row_of(model), field)) }
    }

    expect printed() == csv_of(model)
  }

  // Updating a cell again never makes the file grow again.
  sections = planned.sections()
  size = io.read("rows").size
  expect size <= sections.end + updated_cells.size * sections.entry.size()
  expect reported_total() == size
}

test "cells read back as they were set, and setting them again takes no more space" (
  first: TextRow,
  more: List<TextRow>,
  updates: List<Update<TextCell>>,
  sampling: Sampling,
) {
  var model = [first] + more
  _ = pack_keeping_text(csv_of(model), sampling)
  for update in updates {
    update.apply(edit model)
    expect printed() == csv_of(model)
  }

  size = io.read("rows").size
  expect reported_total() == size
  for update in updates { update.apply(edit model) }
  expect io.read("rows").size == size and printed() == csv_of(model)
}

test "setting a label that the field was packed with takes no space" {
  var model = List<TextRow>.filled_by(200, row => [:label(u8(row)), :whole(row), :label(1)])
  size = pack_keeping_text(csv_of(model), :whole).sections().end
  for label in 0..u8(200) {
    Update<TextCell> { row: 0, cells: [some(:label(label)), some(:whole(7)), none] }.apply(
      edit model
    )
    expect printed(0, 1) == csv_of(model[..1])
  }

  expect io.read("rows").size == size
}

test "rare texts read back from the side table, and set finds them" {
  var model = List<TextRow>.filled(300, [:label(100), :whole(1), :whole(2)])
  for row in [50, 120, 250] { model[row] = [:label(u8(row)), :label(u8(row)), :whole(2)] }
  planned = pack_keeping_text(csv_of(model), :with_rare)
  expect planned.fields.map(field => (field.text_summary?.rare else 0, field.exceptions))
    == [(3, 3), (3, 3), (0, 0)]
  expect printed() == csv_of(model)

  for label in [u8(50), 120, 250] {
    Update<TextCell> { row: 0, cells: [some(:label(label)), none, none] }.apply(edit model)
    expect printed() == csv_of(model) and open("rows").added_text_bytes() == 0
  }
}

test "a power loss during an update isn't damage, and losing the slot too can't mix its cells" {
  lines = pack_ten_blocks()
  slot = open("rows").header.sections().slot
  Disk.power_loss_after = each(0..12)
  set_cells(105, [(0, "-7"), (99, "-9000")]) catch io.Error(_) {}
  Disk.restart(each(0..4))

  line = line_of(open("rows"), 105)
  whole_lines = [copy lines[105], "-7{",1".repeat(98)},-9000\n"]
  expect whole_lines.has(line)
  if each(false, true) {
    set_cells(106, [(1, "-9000")])
    expect line_of(open("rows"), 105) == line
    _ = printed()
  } else {
    io.open_to_write("rows").write_at(slot.at, List.filled(slot.size, u8(0)))
    without_slot = line_of(open("rows"), 105) catch DamagedRows { first: 105, last: 125 } { return }
    expect whole_lines.has(without_slot)
  }
}

test "a power loss while a text is set isn't damage, and can't confuse it with the next" {
  given = List<TextRow>.filled(2, [:label(1), :label(2), :label(3)])
  _ = pack_keeping_text(csv_of(given), :whole)
  update = Update<TextCell> { row: 0, cells: [some(:long(1)), some(:whole(5)), some(:label(9))] }
  var model = given
  Disk.power_loss_after = each(0..18)
  update.apply(edit model) catch io.Error(_) {}
  Disk.restart(each(0..4))

  if printed() != csv_of(model) { model[0] = [:long(1), :whole(5), :label(9)] }
  expect printed() == csv_of(model) and reported_total() == io.read("rows").size
  Update<TextCell> { row: 1, cells: [some(:long(each(u8(1), 2))), none, none] }.apply(edit model)
  expect printed() == csv_of(model) and reported_total() == io.read("rows").size
}
