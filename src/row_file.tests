import crc
import system { FakeDisk }
import ./encoding { Width }
import ./pack
import ./report
import ./source { Sizes }
import ./survey

with Fs, Disk, FileInfo, FileControl = FakeDisk.new()

// Mostly small numbers, along with those that are likeliest to be confused with something else.
type Cell =
  | small(u8)
  | stepped(u8)
  | large(Int)
  | missing
  | like_marker(Width)
  | like_missing(Width)

fn Cell.value(self) -> Int? {
  match self {
    :small(number) => Int(number)
    :stepped(number) => 1000 * Int(number)
    :large(number) => number
    :missing => none
    :like_marker(width) => Int.wrap(width.marker)
    :like_missing(width) => Int.wrap(width.missing)
  }
}

type Row = [Cell; 3]

fn csv_of(table_rows: [Row]) -> Text {
  lines = table_rows.map(row => {
    row.map(cell => cell.value().map(value => "{value}") else "").join(",") + "\n"
  })

  "a,b,c\n" + lines.join("")
}

// A small sample makes for poor encodings, and so for many exceptions.
fn pack_rows(table_rows: [Row], is_sampled: Bool) -> Header {
  io.save("in.csv", csv_of(table_rows))
  input = source.open("in.csv", if is_sampled { Sizes { block: 50, sample: 30 } } else { Sizes {} })
  planned = survey.plan(input)
  pack.save(input, planned, "rows")
  planned
}

fn unpacked() -> Text {
  var text = List<u8>()
  packed = open("rows")
  packed.write_csv(0, packed.header.rows, piece => text.extend(piece))
  text.into_text_lossy()
}

test "every value reads back, together or a row at a time" (given: List<Row>, is_sampled: Bool) {
  _ = pack_rows(given, is_sampled)
  expect unpacked() == csv_of(given)
  packed = open("rows")
  for number, row in given {
    expect packed.read(number, 1).columns.map(cells => cells[0]) == row.map(cell => cell.value())
  }
}

test "a file is the size that was planned, and no larger than a plain one" (
  given: List<Row>,
  is_sampled: Bool,
) {
  planned = pack_rows(given, is_sampled)
  size = io.read("rows").size
  expect size == planned.sections().end and reported_total() == size

  // This is worked out from the format: the overhead, 8 bytes for each cell, and an entry for each
  // number that a plain field reserves.
  reserved = given.sum(row => row.count(cell => {
    cell.value() is some(value) and u64.wrap(value) >> 1 == Width.eight.marker >> 1
  }))

  plain = 294 + 24 * given.size + reserved * if 3 * given.size <= 256 { 9 } else { 10 }
  expect planned.plain_bytes == plain
  expect size < plain or (size == plain and planned.fields.all(field => field.encoding is :plain))
}

test "damage anywhere is refused or read, without a panic" (given: List<Row>, at: u16, byte: u8) {
  _ = pack_rows(given, true)
  var bytes = io.read("rows")
  bytes[bytes.size - 1 - Int(at) % bytes.size] = byte
  io.save("rows", bytes)
  _ = unpacked() catch header.Damaged(_) { "" }
}

data Update { row: u8, cells: [Cell?; 3] }

test "updates change just their own cells" (
  given: List<Row>,
  updates: List<Update>,
  is_sampled: Bool,
) {
  if given.is_empty() { return }
  planned = pack_rows(given, is_sampled)
  var model = given, updated_cells = Set<(Int, Int)>()
  for update in updates {
    // Using few rows makes updates meet each other's entries.
    row = Int(update.row) % min(given.size, 4)
    var changes = Map<Size, Int?>()
    for field, change in update.cells {
      cell = change else continue
      changes[field] = cell.value()
      model[row][field] = cell
      updated_cells.add((row, field))
    }

    update_row(row, changes)
    expect unpacked() == csv_of(model)
  }

  // Updating a cell again never makes the file grow again.
  sections = planned.sections()
  size = io.read("rows").size
  expect size <= sections.end + updated_cells.size * sections.entry.size()
  expect reported_total() == size
}

fn reported_total() -> Int? {
  packed = open("rows")
  text = report.describe(packed.header, packed.additions.size)
  line = try text.lines().first_where(line => line.starts_with("total "))
  (try line.words().get(1)).replace(",", "").to_int()
}

fn update_row(row: Size, changes: Map<Size, Int?>) {
  var packed = open_to_update("rows")
  packed.update(row, changes)
  for field, value in changes { expect packed.read(row, 1).columns[field] == [value] }
}

test "an unfinished update that would cut off the rows is refused" {
  slot = pack_rows([[:small(1), :small(2), :small(3)]], false).sections().slot
  var bytes = io.read("rows")
  bytes.store_le64(slot.at + 4, u64(slot.end()))
  bytes.store_le32(slot.at, crc.crc32(0, bytes[slot.at + 4..slot.end()]))
  io.save("rows", bytes)
  expect unpacked() fails Damaged { .. }
}
