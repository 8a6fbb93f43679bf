// Damage never gives a wrong value or text, and costs only the rows that are named.
import crc
import io
import system { FakeDisk }
import /src/header { Damaged, Sections }
import /src/printing
import /src/row_file { DamagedRows, open }
import /src/text_reader { DamagedText }
import ./helpers {
  Cell, ModelCell, Row, TextCell, TextRow, Update, csv_of, is_refused, line_of, pack_keeping_text,
  pack_numbers, pack_rows, pack_ten_blocks, printed, remove_checksums, set_cells, set_first_field,
}

with Fs, Disk, FileInfo, FileControl = FakeDisk.new()

// Places count back from the end of the file, so that small ones are among the rows and entries.
type Damage = flip(back: u16, bits: u8) | zero(back: u16, size: u8) | cut(back: u8)

fn Damage.apply(self) {
  var bytes = io.read("rows")
  last = bytes.size - 1
  match self {
    :flip(back, bits) => bytes[last - Int(back) % bytes.size] ^= bits
    :zero(back, size) => bytes[..=last - Int(back) % bytes.size].last_items(Int(size)).fill(0)
    :cut(back) => bytes.truncate(last - Int(back) % bytes.size)
  }

  io.save("rows", bytes)
}

// Whatever is printed, of the whole file or of one row, is right. Less than all of it is a refusal.
fn check_right_or_refused<C: ModelCell>(model: [[C; 3]]) {
  lines = csv_of(model).lines().map(line => "{line}\n")
  row_count = lines.size - 1
  for (first, count) in [(0, row_count)] + List.filled_by(row_count, row => (row, 1)) {
    var output = List<u8>()
    expected = lines[0] + lines[1 + first..][..count].join("")
    if is_refused(
      () => printing.write_csv(open("rows"), first, count, piece => output.extend(piece))
    ) {
      expect expected.bytes.starts_with(output)
    } else {
      expect output.into_text_lossy() == expected
    }
  }
}

test "damage never gives a wrong value, whatever is updated before it or after" (
  first: Row,
  more: List<Row>,
  earlier: List<Update<Cell>>,
  damage: Damage,
  later: List<Update<Cell>>,
) {
  var model = [first] + more
  _ = pack_rows(model, true)
  for update in earlier { update.apply(edit model) }
  damage.apply()
  check_right_or_refused(model)
  for update in later {
    before = io.read("rows")
    if is_refused(() => update.apply(edit model)) { expect io.read("rows") == before }
  }

  check_right_or_refused(model)
}

test "damage never gives a wrong text, whatever is set before it or after" (
  first: TextRow,
  more: List<TextRow>,
  earlier: List<Update<TextCell>>,
  damage: Damage,
  later: List<Update<TextCell>>,
) {
  var model = [first] + more
  _ = pack_keeping_text(csv_of(model), :with_rare)
  for update in earlier { update.apply(edit model) }
  damage.apply()
  check_right_or_refused(model)
  for update in later {
    before = io.read("rows")
    if is_refused(() => update.apply(edit model)) { expect io.read("rows") == before }
  }

  check_right_or_refused(model)
}

test "no byte of a file with both kinds of entry can be damaged into a wrong value" {
  var model: List<Row> = List.filled_by(5, row => [:small(u8(row)), :missing, :small(7)])
  model[2][0] = :large(1 << 40)
  expect pack_rows(model, false).sections().side_entries == 1
  Update<Cell> { row: 1, cells: [none, some(:large(-9)), some(:large(1 << 50))] }.apply(edit model)
  expect open("rows").additions.size == 2
  sound = io.read("rows")
  for back in 0..u16(sound.size) {
    for damage in [Damage.flip(back, 0x01), :flip(back, 0x80), :zero(back, 16)] {
      io.save("rows", sound)
      damage.apply()
      check_right_or_refused(model)
    }
  }
}

test "no byte of a file with both kinds of text can be damaged into a wrong one" {
  var model = List<TextRow>.filled_by(3, row => [:label(u8(row)), :whole(row), :alike(:comma)])
  _ = pack_keeping_text(csv_of(model), :whole)
  set_first_field(1, "a text of three pieces", edit model)
  sound = io.read("rows")
  for back in 0..u16(sound.size) {
    for damage in [Damage.flip(back, 0x01), :flip(back, 0x80), :zero(back, 16)] {
      io.save("rows", sound)
      damage.apply()
      check_right_or_refused(model)
    }
  }
}

// Checks that just the rows `first..=last` are refused, each with that range.
fn check_damaged_rows(lines: [Text], first: Size, last: Size) {
  file = open("rows")
  for row, line in lines {
    if first <= row <= last {
      expect line_of(file, row) fails DamagedRows { first: from, last: to }
        and (from, to) == (first, last)
    } else {
      expect line_of(file, row) == line
    }
  }
}

test "damage costs just the rows that are named, and updates of the others leave it as it is" {
  var lines = pack_ten_blocks()
  sections = open("rows").header.sections()
  expect sections.row.size == 100
  (at, size, first, last) = each(
    (sections.rows_at + 2101, 1, 21, 41),
    (sections.rows_at + 4000, 4096, 21, 83),
    (sections.rows_at + 19_000, 1000, 189, 199),
    (sections.seal_at(2), 32, 42, 83),
    (sections.side_at + 20 * sections.entry.size(), 2, 84, 104),  // where any search would start
  )

  io.open_to_write("rows").write_at(at, List.filled(size, u8(0)))
  check_damaged_rows(lines, first, last)
  expect printed() fails DamagedRows { .. }

  before = io.read("rows")
  expect set_cells(each(first, last), [(0, "1")]) fails DamagedRows { .. }
  expect io.read("rows") == before

  // Rows 20 and 105 have entries already.
  for row in [19, 20, 105, 106] {
    set_cells(row, [(0, "-7")])
    lines[row] = "-7{",1".repeat(99)}\n"
  }

  check_damaged_rows(lines, first, last)
  expect io.read("rows").size == before.size + 2 * sections.entry.size()
}

test "a text that's added where another was lost isn't taken for it" {
  var model = List<TextRow>.filled(2, [:label(1), :label(2), :label(3)])
  _ = pack_keeping_text(csv_of(model), :whole)

  // The second update uses the first one's entry, so cutting off its text leaves the block sound.
  set_first_field(0, "one", edit model)
  size = io.read("rows").size
  set_first_field(0, "two", edit model)
  io.open_to_write("rows").resize(size)
  expect printed(0, 1) fails DamagedText { row: 0, field: "a" }

  set_first_field(1, "six", edit model)
  expect printed(0, 1) fails DamagedText { row: 0, field: "a" }
  expect printed(1, 1) == csv_of(model[1..])

  set_first_field(0, "two", edit model)
  expect printed() == csv_of(model)
}

test "a set that meets damage adds no text" {
  var model = List<TextRow>.filled(2, [:label(1), :label(2), :label(3)])
  planned = pack_keeping_text(csv_of(model), :whole)
  var bytes = io.read("rows")
  bytes[each(planned.sections().text_tables[1].at, planned.sections().rows_at)] ^= 1
  io.save("rows", bytes)
  update = Update<TextCell> { row: 1, cells: [some(:label(8)), some(:label(9)), none] }
  expect is_refused(() => update.apply(edit model)) and io.read("rows") == bytes
}

test "an unfinished update that would cut off the rows is refused" {
  slot = pack_rows([[:small(1), :small(2), :small(3)]], false).sections().slot
  var bytes = io.read("rows")
  bytes.store_le64(slot.at + 4, u64(slot.end()))
  bytes.store_le32(slot.at, crc.crc32(0, bytes[slot.at + 4..slot.end()]))
  io.save("rows", bytes)
  expect printed() fails Damaged { .. }
}

test "damage to a file without checksums is refused or read, without a panic" (
  given: List<Row>,
  damage: Damage,
) {
  _ = pack_rows(given, true)
  _ = remove_checksums()
  damage.apply()
  _ = printed() catch header.Damaged(_) { "" }
}

// Rows 100 and 200 have the side table's two entries.
fn pack_old_file_with_two_entries() -> Sections {
  lines = List.filled_by(600, row => "{if row is 100 | 200 { -1000 * row } else { row % 254 }}\n")
  _ = pack_numbers("a\n" + lines.join(""), false)
  sections = remove_checksums().sections()
  expect sections.side_entries == 2
  sections
}

test "without checksums, a side table that's out of order is still refused" {
  at = pack_old_file_with_two_entries().side_at
  var bytes = io.read("rows")
  bytes[at..at + 20].rotate_left(10)
  io.save("rows", bytes)
  expect open("rows").read(each(100, 200), 1) fails Damaged { .. }
}

test "without checksums, a file that has lost some or all of an added entry is still refused" {
  end = pack_old_file_with_two_entries().end
  set_cells(5, [(0, "-7")])
  io.open_to_write("rows").resize(end + each(0..10))
  expect printed() fails Damaged { .. }
}
