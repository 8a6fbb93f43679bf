import arrays
import codec
import crc
import system { FakeDisk }
import tasks
import time
import ./encoding { Width }
import ./missing_word
import ./pack
import ./printing { batch_cells }
import ./report
import ./source { Sizes }
import ./survey
import ./text_reader { DamagedText }

with Fs, Disk, FileInfo, FileControl = FakeDisk.new()

// Mostly small numbers, along with those that are likeliest to be confused with something else.
type Cell =
  | small(u8)
  | stepped(u8)
  | large(Int)
  | missing
  | like_marker(Width)
  | like_missing(Width)

fn Cell.value(self) -> Int? {
  match self {
    :small(number) => Int(number)
    :stepped(number) => 1000 * Int(number)
    :large(number) => number
    :missing => none
    :like_marker(width) => Int.wrap(width.marker)
    :like_missing(width) => Int.wrap(width.missing)
  }
}

type Row = [Cell; 3]

// A cell of a model, which is a list of rows of three cells.
trait ModelCell { text(self) -> Text }

Cell is ModelCell {
  fn text(self) -> Text { @value().map(value => "{value}") else "" }
}

// What the model should print as, with `word` for its missing values.
fn csv_of<C: ModelCell>(model: [[C; 3]], word: Str = "", quotes_all: Bool = false) -> Text {
  lines = model.map(row => {
    cells = row.map(cell => {
      text = cell.text()
      if text.is_empty() and not quotes_all { return "{word}" }
      needs_quotes = quotes_all or text == word or text.has(',') or text.has('"')
      if needs_quotes { "\"{text.replace("\"", "\"\"")}\"" } else { text }
    })

    cells.join(",") + "\n"
  })

  "a,b,c\n" + lines.join("")
}

// A small sample makes for poor encodings, and so for many exceptions.
fn pack_rows(table_rows: [Row], is_sampled: Bool) -> Header {
  pack_text(csv_of(table_rows), is_sampled)
}

fn pack_text(text: Str, is_sampled: Bool) -> Header {
  io.save("in.csv", text)
  input = source.open("in.csv", if is_sampled { Sizes { block: 50, sample: 30 } } else { Sizes {} })
  planned = survey.plan(input)
  pack.save(input, planned, "rows")
  planned
}

// Turns a file that was just packed into the one that would have been packed before checksums.
fn remove_checksums() -> Header {
  bytes = io.read("rows")
  opened = open("rows")
  packed = opened.header
  unchecked = Header { ..packed, format: :unchecked, fingerprint: none }
  (from, to) = (packed.sections(), unchecked.sections())
  var old_file = unchecked.encode()
  old_file.grow_to(to.side_at, 0)
  old_file.extend(bytes[from.side_at..][..from.side_entries * from.entry.size()])
  old_file.grow_to(to.rows_at, 0)
  old_file.extend(bytes[from.rows_at..][..packed.rows * from.row.size])
  old_file.grow_to(to.end, 0)
  io.save("rows", old_file)
  unchecked
}

// Returns the CSV for `count` rows from `first` on, or for all of them.
fn printed(first: Size = 0, count: Size? = none, word: Str = "") -> Text {
  var text = List<u8>()
  file = open("rows")
  missing = missing_word.parse(word) else panic("the word is allowed")
  printing.write_csv(file, first, count else file.header.rows, missing, piece => text.extend(piece))
  text.into_text_lossy()
}

test "every value reads back, together or a row at a time" (
  given: List<Row>,
  is_sampled: Bool,
  is_old: Bool,
) {
  _ = pack_rows(given, is_sampled)
  if is_old { _ = remove_checksums() }
  expect printed() == csv_of(given)
  packed = open("rows")
  for number, row in given {
    expect packed.read(number, 1).columns.map(cells => cells[0]) == row.map(cell => cell.value())
  }
}

test "rows that take several batches are printed in order, from the one that was asked for" {
  lines = List.filled_by(2 * batch_cells + 20, row => "{if row % 999 == 0 { -row } else { row }}\n")
  _ = pack_text("a\n" + lines.join(""), false)
  if each(false, true) { _ = remove_checksums() }
  expect printed(7, lines.size - 10) == "a\n" + lines[7..lines.size - 3].join("")
}

// The fraction is the last `places` digits of a number, so it may begin or end with zeros.
data Price { whole: i32, digits: u16, places: FewPlaces }
type FewPlaces = Int where 0 <= it <= 4
data Sale { price: Price?, day: time.DayNumber?, units: Int?, is_quoted: Bool, is_crlf: Bool }

fn Price.text(self, places: Int) -> Text {
  fraction = "{Int(@digits).zero_pad(4).last_bytes(@places)}".pad_end(places, '0')
  if places == 0 { "{@whole}" } else { "{@whole}.{fraction}" }
}

fn Sale.cells(self, places: Int) -> List<Text> {
  [
    @price.map(price => price.text(max(places, price.places))) else "",
    @day.map(day => "{time.Date.from_day_number(day)}") else "",
    @units.map(units => "{units}") else "",
  ]
}

test "decimals and dates read back, however the lines are written" (
  sales: List<Sale>,
  is_sampled: Bool,
) {
  most_places = sales.filter_map(sale => sale.price?.places).max() else 0
  var given = "price,day,units\n", expected = "price,day,units\n"
  for sale in sales {
    cells = sale.cells(0).map(text => if sale.is_quoted { "\"{text}\"" } else { text })
    given.add(cells.join(",") + if sale.is_crlf { "\r\n" } else { "\n" })
    expected.add(sale.cells(most_places).join(",") + "\n")
  }

  _ = pack_text(given, is_sampled)
  expect printed() == expected
}

table NamePiece   | text: Str {
  letter          | "a"
  space           | " "
  comma           | ","
  quote           | "\""
  carriage_return | "\r"
  byte_order_mark | "\u{feff}"
}

test "the fields' names survive unpacking and packing again" (drawn: List<List<NamePiece>>) {
  names = Set.of(drawn.map(pieces => pieces.map(piece => piece.text).join(""))).keys()
  if names.is_empty() { return }
  line = names.map(name => "\"{name.replace("\"", "\"\"")}\"").join(",")
  expect pack_text("{line}\n", false).fields.map(field => field.name) == names
  expect pack_text(printed(), false).fields.map(field => field.name) == names
}

test "a file is the size that was planned, and no larger than a plain one" (
  given: List<Row>,
  is_sampled: Bool,
) {
  planned = pack_rows(given, is_sampled)
  size = io.read("rows").size
  expect size == planned.sections().end and reported_total() == size

  // This is worked out from the format: the overhead, a seal for each 683 rows, 8 bytes for each
  // cell, and an entry for each number that a plain field reserves.
  reserved = given.sum(row => row.count(cell => {
    cell.value() is some(value) and u64.wrap(value) >> 1 == Width.eight.marker >> 1
  }))

  plain = 326
    + 16 * given.size.ceil_div(683)
    + 24 * given.size
    + reserved * if 3 * given.size <= 256 { 9 } else { 10 }
  expect planned.plain_bytes == plain
  expect size < plain or (size == plain and planned.fields.all(field => field.encoding is :plain))
}

data Update<C: ModelCell + Copy + Owned> { row: u8, cells: [C?; 3] }

// Using few rows makes updates meet each other's entries.
fn Update.row_of(self, model: [[C; 3]]) -> Size { Int(@row) % min(model.size, 4) }

// Updates the file, and then the model of it.
fn Update.apply(self, edit model: [[C; 3]]) {
  row = @row_of(model)
  var changes = List<(Size, Text)>()
  for field, change in @cells {
    if change is some(cell) { changes.push((field, cell.text())) }
  }

  set_cells(row, changes)
  for field, change in @cells {
    if change is some(cell) { model[row][field] = cell }
  }
}

// In a file that doesn't keep text, each value is its cell's Int, or else is empty.
fn set_cells(row: Size, changes: [(Size, Text)]) {
  var file = open_to_update("rows")
  if file.header.format.keeps_text {
    return file.update_as_written(row, Map.of(changes, ((field, text)) => (field, copy text.bytes)))
  }

  file.update(row, Map.of(changes, ((field, text)) => (field, text.to_int())))
  for (field, text) in changes { expect file.read(row, 1).columns[field] == [text.to_int()] }
}

test "updates change just their own cells" (
  given: List<Row>,
  updates: List<Update<Cell>>,
  is_sampled: Bool,
  is_old: Bool,
) {
  if given.is_empty() { return }
  var planned = pack_rows(given, is_sampled)
  if is_old { planned = remove_checksums() }
  var model = given, updated_cells = Set<(Int, Int)>()
  for update in updates {
    update.apply(edit model)
    for field, change in update.cells {
      if change is not none { updated_cells.add((update.row_of(model), field)) }
    }

    expect printed() == csv_of(model)
  }

  // Updating a cell again never makes the file grow again.
  sections = planned.sections()
  size = io.read("rows").size
  expect size <= sections.end + updated_cells.size * sections.entry.size()
  expect reported_total() == size
}

fn reported_total() -> Int? {
  text = report.describe_file(open("rows"))
  line = try text.lines().first_where(line => line.starts_with("total "))
  (try line.words().get(1)).replace(",", "").to_int()
}

// Places count back from the end of the file, so that small ones are among the rows and entries.
type Damage = flip(back: u16, bits: u8) | zero(back: u16, size: u8) | cut(back: u8)

fn Damage.apply(self) {
  var bytes = io.read("rows")
  last = bytes.size - 1
  match self {
    :flip(back, bits) => bytes[last - Int(back) % bytes.size] ^= bits
    :zero(back, size) => bytes[..=last - Int(back) % bytes.size].last_items(Int(size)).fill(0)
    :cut(back) => bytes.truncate(last - Int(back) % bytes.size)
  }

  io.save("rows", bytes)
}

// Whether `command` is refused for what's in the file.
fn is_refused<E>(command: fn() fails E | io.Error) -> Bool {
  (command() catch io.Error(e) { panic("the disk works, but: {e}") }) catch _ { return true }
  false
}

// Whatever is printed, of the whole file or of one row, is right. Less than all of it is a refusal.
fn check_right_or_refused<C: ModelCell>(model: [[C; 3]]) {
  lines = csv_of(model).lines().map(line => "{line}\n")
  row_count = lines.size - 1
  for (first, count) in [(0, row_count)] + List.filled_by(row_count, row => (row, 1)) {
    var output = List<u8>()
    expected = lines[0] + lines[1 + first..][..count].join("")
    if is_refused(
      () => printing.write_csv(open("rows"), first, count, piece => output.extend(piece))
    ) {
      expect expected.bytes.starts_with(output)
    } else {
      expect output.into_text_lossy() == expected
    }
  }
}

test "damage never gives a wrong value, whatever is updated before it or after" (
  first: Row,
  more: List<Row>,
  earlier: List<Update<Cell>>,
  damage: Damage,
  later: List<Update<Cell>>,
) {
  var model = [first] + more
  _ = pack_rows(model, true)
  for update in earlier { update.apply(edit model) }
  damage.apply()
  check_right_or_refused(model)
  for update in later {
    before = io.read("rows")
    if is_refused(() => update.apply(edit model)) { expect io.read("rows") == before }
  }

  check_right_or_refused(model)
}

test "no byte of a file with both kinds of entry can be damaged into a wrong value" {
  var model: List<Row> = List.filled_by(5, row => [:small(u8(row)), :missing, :small(7)])
  model[2][0] = :large(1 << 40)
  expect pack_rows(model, false).sections().side_entries == 1
  Update<Cell> { row: 1, cells: [none, some(:large(-9)), some(:large(1 << 50))] }.apply(edit model)
  expect open("rows").additions.size == 2
  sound = io.read("rows")
  for back in 0..u16(sound.size) {
    for damage in [Damage.flip(back, 0x01), :flip(back, 0x80), :zero(back, 16)] {
      io.save("rows", sound)
      damage.apply()
      check_right_or_refused(model)
    }
  }
}

// 100 fields make blocks of 21 rows, so these take ten. Every fifth row has an entry.
fn pack_ten_blocks() -> List<Text> {
  names = List.filled_by(100, field => "f{field}").join(",")
  lines = List.filled_by(
    200,
    row => "{if row % 5 == 0 { -1000 * (row + 1) } else { row }}{",1".repeat(99)}\n",
  )
  expect pack_text("{names}\n{lines.join("")}", false).sections().side_entries == 40
  lines
}

fn line_of(packed: RowFile, row: Size) -> Text {
  notations = packed.header.fields.map(field => field.notation)
  records.format(packed.read(row, 1), notations, missing_word.empty).into_text_lossy()
}

// Checks that just the rows `first..=last` are refused, each with that range.
fn check_damaged_rows(lines: [Text], first: Size, last: Size) {
  packed = open("rows")
  for row, line in lines {
    if first <= row <= last {
      expect line_of(packed, row) fails DamagedRows { first: from, last: to }
        and (from, to) == (first, last)
    } else {
      expect line_of(packed, row) == line
    }
  }
}

test "damage costs just the rows that are named, and updates of the others leave it as it is" {
  var lines = pack_ten_blocks()
  sections = open("rows").header.sections()
  expect sections.row.size == 100
  (at, size, first, last) = each(
    (sections.rows_at + 2101, 1, 21, 41),
    (sections.rows_at + 4000, 4096, 21, 83),
    (sections.rows_at + 19_000, 1000, 189, 199),
    (sections.seal_at(2), 32, 42, 83),
    (sections.side_at + 20 * sections.entry.size(), 2, 84, 104),  // where any search would start
  )

  io.open_to_write("rows").write_at(at, List.filled(size, u8(0)))
  check_damaged_rows(lines, first, last)
  expect printed() fails DamagedRows { .. }

  before = io.read("rows")
  expect set_cells(each(first, last), [(0, "1")]) fails DamagedRows { .. }
  expect io.read("rows") == before

  // Rows 20 and 105 have entries already.
  for row in [19, 20, 105, 106] {
    set_cells(row, [(0, "-7")])
    lines[row] = "-7{",1".repeat(99)}\n"
  }

  check_damaged_rows(lines, first, last)
  expect io.read("rows").size == before.size + 2 * sections.entry.size()
}

test "a power loss during an update isn't damage, and losing the slot too can't mix its cells" {
  lines = pack_ten_blocks()
  slot = open("rows").header.sections().slot
  Disk.power_loss_after = each(0..12)
  set_cells(105, [(0, "-7"), (99, "-9000")]) catch io.Error(_) {}
  Disk.restart(each(0..4))

  line = line_of(open("rows"), 105)
  whole_lines = [copy lines[105], "-7{",1".repeat(98)},-9000\n"]
  expect whole_lines.has(line)
  if each(false, true) {
    set_cells(106, [(1, "-9000")])
    expect line_of(open("rows"), 105) == line
    _ = printed()
  } else {
    io.open_to_write("rows").write_at(slot.at, List.filled(slot.size, u8(0)))
    without_slot = line_of(open("rows"), 105) catch DamagedRows { first: 105, last: 125 } { return }
    expect whole_lines.has(without_slot)
  }
}

test "damage to a file without checksums is refused or read, without a panic" (
  given: List<Row>,
  damage: Damage,
) {
  _ = pack_rows(given, true)
  _ = remove_checksums()
  damage.apply()
  _ = printed() catch header.Damaged(_) { "" }
}

// Rows 100 and 200 have the side table's two entries.
fn pack_old_file_with_two_entries() -> Sections {
  lines = List.filled_by(600, row => "{if row is 100 | 200 { -1000 * row } else { row % 254 }}\n")
  _ = pack_text("a\n" + lines.join(""), false)
  sections = remove_checksums().sections()
  expect sections.side_entries == 2
  sections
}

test "without checksums, a side table that's out of order is still refused" {
  at = pack_old_file_with_two_entries().side_at
  var bytes = io.read("rows")
  bytes[at..at + 20].rotate_left(10)
  io.save("rows", bytes)
  expect open("rows").read(each(100, 200), 1) fails Damaged { .. }
}

test "without checksums, a file that has lost some or all of an added entry is still refused" {
  end = pack_old_file_with_two_entries().end
  set_cells(5, [(0, "-7")])
  io.open_to_write("rows").resize(end + each(0..10))
  expect printed() fails Damaged { .. }
}

test "an unfinished update that would cut off the rows is refused" {
  slot = pack_rows([[:small(1), :small(2), :small(3)]], false).sections().slot
  var bytes = io.read("rows")
  bytes.store_le64(slot.at + 4, u64(slot.end()))
  bytes.store_le32(slot.at, crc.crc32(0, bytes[slot.at + 4..slot.end()]))
  io.save("rows", bytes)
  expect printed() fails Damaged { .. }
}

// Does what `cp` would, a moment later: it takes no lock, and writes over the file itself.
fn copy_over(bytes: [u8]) {
  _ = tasks.sleep(1s)
  file = io.open_to_write("rows")
  file.resize(0)
  file.write_at(0, bytes)
}

test "a file that's copied over while it's open is refused" {
  _ = pack_text("a\n5000\n5007\n5001\n", false)
  newer = io.read("rows")
  _ = pack_text("a\n1000\n1001\n1002\n", false)
  packed = open("rows")
  copy_over(newer)
  expect packed.read(0, 3) fails io.Error { reason: :changed, .. }
}

// The ways for another program to change the file without its lock.
type Meddling = copy_over(List<Row>) | change_byte(at: u16) | cut_to(size: u16) | add_bytes(u8)

fn Meddling.apply_to(self, before: [u8]) -> List<u8> {
  var after = copy before
  match self {
    :copy_over(other) => {
      _ = pack_rows(other, true)
      after = io.read("rows")
    }
    :change_byte(at) => after[Int(at) % before.size] ^= 1
    :cut_to(size) => after.truncate(Int(size) % before.size)
    :add_bytes(count) => after.grow_by(Int(count), 0)
  }

  after
}

test "whatever is done to an open file, no more rows are printed and no update lands" (
  first: Row,
  more: List<Row>,
  meddling: Meddling,
  cell: Cell,
) {
  given = [first] + more
  _ = pack_rows(given, true)
  original = io.read("rows")
  meddled = meddling.apply_to(original)
  io.save("rows", original)
  var packed = open_to_update("rows")
  copy_over(meddled)

  var output = List<u8>()
  expect printing.write_csv(packed, 0, given.size, piece => output.extend(piece)) fails io.Error {
    reason: :changed,
    ..,
  }

  expect output == "a,b,c\n".bytes

  // Its patches would be for a layout that the file may no longer have.
  changes = Map<Size, Int?>.of_pairs([(0, cell.value())])
  expect packed.update(0, changes) fails io.Error { reason: :changed, .. }
  expect io.read("rows") == meddled
}

fn from_hex(text: Str) -> List<u8> {
  codec.from_hex(text.words().list().join("")) else panic("the text is hex")
}

// A round trip can't see a change that's made to both the writer and the reader, and that would
// give wrong values for the files that people already have. So this one follows the format by hand.
fn file_worked_by_hand(is_checked: Bool) -> List<u8> {
  head = concat([
    if is_checked { "NARROW02" } else { "NARROW01" },
    from_hex("""
      b000000000000000
      0300000000000000 e803000000000000 0400000000000000
      0161 02 0100000000000000 02 52 fbffffffffffffff 0500000000000000
      0162 00 0000000000000000 01 54 0200000000000000 0000000000000000
        0700000000000000 0000000000010000
      0163 00 0100000000000000 08 50 0000000000000000 0000000000000000
      0164 ff 0000000000000000 04 52 0000000000000000 0100000000000000
      """),
  ])

  // The slot has an unfinished update of a file of 462 bytes. It sets the code at 414 to 0. With
  // checksums, those are 502 and 454, and it also sets the checksum at 404.
  slot = if is_checked {
    from_hex("f601000000000000 01 c601000000000000 00  04 9401000000000000 696da3a4")
      + List.filled(193, u8(0))
  } else {
    from_hex("ce01000000000000 01 9e01000000000000 00") + List.filled(182, u8(0))
  }

  seals = from_hex(if is_checked { "00000000 02000000 0000000000000000" } else { "" })
  side_table = from_hex("06 a5a5a5a5a5a5a580  08 6500000000000000  0000")
  row_bytes = from_hex("""
    ffffffffffffffff 00000000 0300 01 00
    a5a5a5a5a5a5a580 feffffff feff ff 00
    a4a5a5a5a5a5a580 59510000 ffff fe 00
    0000000000
    """)

  addition = from_hex("05 f7ffffffffffffff")
  concat([
    head,
    crc.crc32(0, head).le_bytes(),
    crc.crc32(0, slot).le_bytes(),
    slot,
    seals,
    side_table,
    row_bytes,
    addition,
  ])
}

test "a NARROW01 or NARROW02 file goes on reading the same" {
  io.save("rows", file_worked_by_hand(each(false, true)))
  expect printed() == """
    a,b,c,d
    0.10,7,-1,1970-01-01
    ,-9,-9176746534830234203,
    1.01,,,2027-01-07

    """
}

test "a NARROW01 or NARROW02 file can be updated" {
  io.save("rows", file_worked_by_hand(each(false, true)))

  // These reuse an entry of each kind, leave one unused, and add one.
  set_cells(1, [(1, "-10"), (2, "3"), (0, "1")])
  set_cells(2, [(0, "102")])
  expect printed() == """
    a,b,c,d
    0.10,7,-1,1970-01-01
    0.01,-10,3,
    1.02,,,2027-01-07

    """
}

test "a block that doesn't match its checksum isn't read or updated" {
  var bytes = file_worked_by_hand(true)
  bytes[each(408, 412, 421, 440, 501)] ^= 1
  io.save("rows", bytes)
  expect printed() fails DamagedRows { first: 0, last: 2 }
  expect set_cells(0, [(0, "5")]) fails DamagedRows { first: 0, last: 2 }
  expect io.read("rows") == bytes
}

// Cells that are easily taken for one another, or for the Ints that stand for texts.
table Lookalike | text: Str {
  empty         | ""
  seven         | "7"
  zeros_before  | "007"
  zero_after    | "7.0"
  zeros_after   | "7.00"
  tenths        | "7.5"
  hundredths    | "7.25"
  spaced        | " 7"
  minus_zero    | "-0"
  not_available | "NA"
  date          | "2027-01-07"
  no_such_date  | "2027-02-30"
  quote         | "\""
  quoted_empty  | "\"\""
  comma         | "7,"
  lowest        | "-9223372036854775808"
  second_lowest | "-9223372036854775807"
  like_piece    | "-9151314442816847872"
  like_added    | "-9079256848778919936"
  like_marker   | "-9176746534830234203"
}

type Written = alike(Lookalike) | whole(Int) | tenths(u8) | label(u8) | long(u8) | other(Text)
type WrittenRow = [Written; 3]

Written is ModelCell {
  fn text(self) -> Text {
    match self {
      :alike(cell) => cell.text
      :whole(number) => "{number}"
      :tenths(number) => "{number / 10}.{number % 10}"
      :label(number) => "S{number}"
      :long(number) => "{number}".pad_end(1000, '=')
      :other(text) => text.replace("\r", "").replace("\n", "").first_bytes(1000)
    }
  }
}

// The texts that a small sample misses are either given codes or left as rare ones.
table Sampling | sample: Size | rows_per_rare_text: Size {
  whole        | 32 << 20     | 4096
  twice        | 300          | 4096
  with_rare    | 300          | 1
}

fn pack_as_written(text: Str, sampling: Sampling) -> Header {
  io.save("in.csv", text)
  sizes = Sizes {
    block: 500,
    sample: sampling.sample,
    rows_per_rare_text: sampling.rows_per_rare_text,
  }

  var input = source.open("in.csv", sizes)
  planned = survey.plan_keeping_text(edit input)
  pack.save(input, planned, "rows")
  planned
}

test "cells that are kept as written read back, from a file no larger than a plain one" (
  given: List<WrittenRow>,
  quotes_all: Bool,
  sampling: Sampling,
) {
  planned = pack_as_written(csv_of(given, quotes_all: quotes_all), sampling)
  expect printed() == csv_of(given)
  for number, row in given { expect printed(number, 1) == csv_of([row]) }

  size = io.read("rows").size
  expect reported_total() == size and size <= planned.plain_bytes
}

test "every lookalike reads back, whatever style its field has" {
  usual = each(Lookalike.all)
  var given = List<WrittenRow>.filled(30, [:alike(usual), :label(1), :whole(1 << 62)])
  for cell in Lookalike.all { given.push([:alike(cell), :alike(cell), :alike(cell)]) }
  _ = pack_as_written(csv_of(given), :whole)
  expect printed() == csv_of(given)
}

test "numbers stay narrow among texts, and late labels have codes like any others" {
  lines = List.filled_by(3000, row => {
    units = if row % 3 == 0 { "NA" } else { "{row}" }
    price = "{row / 100}.{(row % 100).zero_pad(2)}".trim_suffix("0") + ""
    "{units},{price},{if row < 2900 { "early" } else { "late {row}" }},S{row % 7}\n"
  })

  text = "units,price,note,store\n" + lines.join("")
  io.save("in.csv", text)
  var input = source.open("in.csv", Sizes { sample: 10_000 })
  planned = survey.plan_keeping_text(edit input)
  expect planned.fields.map(
    field => (field.encoding.width().bytes, field.exceptions, field.texts?.count else 0)
  ) == [(2, 0, 1), (2, 0, 0), (1, 0, 101), (1, 0, 7)]
  pack.save(input, planned, "rows")
  expect printed() == text
}

test "cells read back as they were set, and setting them again takes no more space" (
  first: WrittenRow,
  more: List<WrittenRow>,
  updates: List<Update<Written>>,
  sampling: Sampling,
) {
  var model = [first] + more
  _ = pack_as_written(csv_of(model), sampling)
  for update in updates {
    update.apply(edit model)
    expect printed() == csv_of(model)
  }

  size = io.read("rows").size
  expect reported_total() == size
  for update in updates { update.apply(edit model) }
  expect io.read("rows").size == size and printed() == csv_of(model)
}

test "setting a label that the field was packed with takes no space" {
  var model = List<WrittenRow>.filled_by(200, row => [:label(u8(row)), :whole(row), :label(1)])
  size = pack_as_written(csv_of(model), :whole).sections().end
  for label in 0..u8(200) {
    Update<Written> { row: 0, cells: [some(:label(label)), some(:whole(7)), none] }.apply(
      edit model
    )
    expect printed(0, 1) == csv_of(model[..1])
  }

  expect io.read("rows").size == size
}

test "damage never gives a wrong text, whatever is set before it or after" (
  first: WrittenRow,
  more: List<WrittenRow>,
  earlier: List<Update<Written>>,
  damage: Damage,
  later: List<Update<Written>>,
) {
  var model = [first] + more
  _ = pack_as_written(csv_of(model), :with_rare)
  for update in earlier { update.apply(edit model) }
  damage.apply()
  check_right_or_refused(model)
  for update in later {
    before = io.read("rows")
    if is_refused(() => update.apply(edit model)) { expect io.read("rows") == before }
  }

  check_right_or_refused(model)
}

fn set_first_field(row: u8, text: Str, edit model: [WrittenRow]) {
  Update<Written> { row, cells: [some(:other(text)), none, none] }.apply(edit model)
}

test "no byte of a file with both kinds of text can be damaged into a wrong one" {
  var model = List<WrittenRow>.filled_by(3, row => [:label(u8(row)), :whole(row), :alike(:comma)])
  _ = pack_as_written(csv_of(model), :whole)
  set_first_field(1, "a text of three pieces", edit model)
  sound = io.read("rows")
  for back in 0..u16(sound.size) {
    for damage in [Damage.flip(back, 0x01), :flip(back, 0x80), :zero(back, 16)] {
      io.save("rows", sound)
      damage.apply()
      check_right_or_refused(model)
    }
  }
}

test "a text that's added where another was lost isn't taken for it" {
  var model = List<WrittenRow>.filled(2, [:label(1), :label(2), :label(3)])
  _ = pack_as_written(csv_of(model), :whole)

  // The second update uses the first one's entry, so cutting off its text leaves the block sound.
  set_first_field(0, "one", edit model)
  size = io.read("rows").size
  set_first_field(0, "two", edit model)
  io.open_to_write("rows").resize(size)
  expect printed(0, 1) fails DamagedText { row: 0, field: "a" }

  set_first_field(1, "six", edit model)
  expect printed(0, 1) fails DamagedText { row: 0, field: "a" }
  expect printed(1, 1) == csv_of(model[1..])

  set_first_field(0, "two", edit model)
  expect printed() == csv_of(model)
}

test "a set that meets damage adds no text" {
  var model = List<WrittenRow>.filled(2, [:label(1), :label(2), :label(3)])
  planned = pack_as_written(csv_of(model), :whole)
  var bytes = io.read("rows")
  bytes[each(planned.sections().text_tables[1].at, planned.sections().rows_at)] ^= 1
  io.save("rows", bytes)
  update = Update<Written> { row: 1, cells: [some(:label(8)), some(:label(9)), none] }
  expect is_refused(() => update.apply(edit model)) and io.read("rows") == bytes
}

test "a power loss while a text is set isn't damage, and can't confuse it with the next" {
  given = List<WrittenRow>.filled(2, [:label(1), :label(2), :label(3)])
  _ = pack_as_written(csv_of(given), :whole)
  update = Update<Written> { row: 0, cells: [some(:long(1)), some(:whole(5)), some(:label(9))] }
  var model = given
  Disk.power_loss_after = each(0..18)
  update.apply(edit model) catch io.Error(_) {}
  Disk.restart(each(0..4))

  if printed() != csv_of(model) { model[0] = [:long(1), :whole(5), :label(9)] }
  expect printed() == csv_of(model) and reported_total() == io.read("rows").size
  Update<Written> { row: 1, cells: [some(:long(each(u8(1), 2))), none, none] }.apply(edit model)
  expect printed() == csv_of(model) and reported_total() == io.read("rows").size
}

test "rare texts read back from the side table, and set finds them" {
  var model = List<WrittenRow>.filled(300, [:label(100), :whole(1), :whole(2)])
  for row in [50, 120, 250] { model[row] = [:label(u8(row)), :label(u8(row)), :whole(2)] }
  planned = pack_as_written(csv_of(model), :with_rare)
  expect planned.fields.map(field => (field.texts?.rare else 0, field.exceptions))
    == [(3, 3), (3, 3), (0, 0)]
  expect printed() == csv_of(model)

  for label in [u8(50), 120, 250] {
    Update<Written> { row: 0, cells: [some(:label(label)), none, none] }.apply(edit model)
    expect printed() == csv_of(model) and open("rows").added_text_bytes() == 0
  }
}

// As with `file_worked_by_hand`, this follows the format and not the writer. It has a usual text, a
// rare one and an added one.
fn text_file_worked_by_hand() -> List<u8> {
  head = concat([
    "NARROW03",
    from_hex("""
      9800000000000000
      0400000000000000 e803000000000000 0200000000000000
      0161 02 0100000000000000 01 0200000000000000 0100000000000000 0700000000000000
        01 4d e803000000000000 0500000000000000
      0162 ff 0000000000000000 00 0000000000000000 0000000000000000 0000000000000000
        02 52 0000000000000000 0100000000000000
      """),
  ])

  packed_texts = from_hex("02 4e41  03 612c62  61c1cd8f 07000000 0000000000000000")
  slot = List.filled(132, u8(0))
  seals = from_hex("612eef97 01000000 0000000000000000")
  side_table = from_hex("04 0100000000000080  00000000")
  row_bytes = from_hex("5951 02 00  feff fd 00  0000 ff 00  ffff fe 00  000000")
  additions = from_hex("0c00 736f6f6e206f 81  72206c617465 0000 81  07 43efad1200000082")
  checksum = crc.crc32(0, head).le_bytes()
  concat([head, checksum, packed_texts, slot, seals, side_table, row_bytes, additions])
}

test "a NARROW03 file goes on reading the same" {
  io.save("rows", text_file_worked_by_hand())
  expect printed() == """
    a,b
    10.1,2027-01-07
    NA,
    "a,b",1970-01-01
    ,soon or late

    """
}

test "a NARROW03 file can be updated, even beside a damaged text" {
  var bytes = text_file_worked_by_hand()
  bytes[bytes.find_bytes("soon") else panic("the text is stored")] ^= 1
  io.save("rows", bytes)
  for field, text in ["a,b", "never"] { set_cells(3, [(field, text)]) }

  expect printed(3, 1) == "a,b\n\"a,b\",never\n"
}

test "a NARROW04 or NARROW05 file goes on reading the same" {
  numbers = concat([
    "NARROW04",
    from_hex("""
      5100000000000000
      0200000000000000 e803000000000000 0100000000000000 62feb4f7899ef94d
      0161 00 0000000000000000 01 52 0000000000000000 0100000000000000
      b95f4aa7
      """),
    List.filled(84, u8(0)),
    from_hex("412a433a 00000000 0000000000000000  000000  03 07  00000000"),
  ])

  with_text = concat([
    "NARROW05",
    from_hex("""
      6a00000000000000
      0200000000000000 e803000000000000 0100000000000000 7701ba1897d6a626
      0161 00 0000000000000000 00 0100000000000000 0000000000000000 0200000000000000
        01 4d 0000000000000000 0100000000000000
      d5e52953
      01 78  394e0952 02000000 0000000000000000
      """),
    List.filled(84, u8(0)),
    from_hex("286c8052 00000000 0000000000000000  fd 07  00000000000000"),
  ])

  (bytes, text) = each((numbers, "a\n3\n7\n"), (with_text, "a\nx\n7\n"))
  fingerprint = pack_as_written(text, :whole).fingerprint
  io.save("rows", bytes)
  expect printed() == text and open("rows").header.fingerprint == fingerprint
}

// The first row's cells are tried as words too, so that some values look like missing ones.
fn check_words<C: ModelCell>(model: [[C; 3]]) {
  var words: List<Text> = ["NA", "-999"]
  if model.first() is some(row) { words.extend(row.map(cell => cell.text())) }
  for word in words.filter(text => missing_word.parse(text) is not none) {
    expect printed(word: word) == csv_of(model, word)
  }
}

test "just the missing values are printed as the bare word" (
  given: List<Row>,
  is_sampled: Bool,
  is_old: Bool,
) {
  _ = pack_rows(given, is_sampled)
  if is_old { _ = remove_checksums() }
  check_words(given)
}

test "among texts too, just the missing values are printed as the bare word" (
  given: List<[Written?; 3]>,
  sampling: Sampling,
) {
  model = given.map(row => arrays.map(row, cell => cell else Written.alike(:empty)))
  _ = pack_as_written(csv_of(model), sampling)
  check_words(model)
}

// One of a series of tables, such as each month's sales. Their files have their parts in the same
// places, and may differ in only the header, only the rows, only the texts, or any mix of those.
data Edition { more_units: Few, later_days: Few, other_stores: Few, turn: Few }
type Few = Int where 0 <= it <= 2

const edition_rows = 6

// Packs it, and returns the lines of its rows.
fn Edition.pack(self, keeps_text: Bool) -> List<Text> {
  lines = List.filled_by(edition_rows, row => {
    turned = (row + @turn) % 3
    units = if row == 4 { 1 << 40 } else { 5000 + 100 * @more_units + turned }
    store = if keeps_text {
      "S{@other_stores}{turned}"
    } else {
      "{(turned << 40) + turned * turned + @other_stores}"
    }

    "{units},2027-01-1{@later_days + turned},{store}\n"
  })

  text = "a,b,c\n" + lines.join("")
  _ = if keeps_text { pack_as_written(text, :whole) } else { pack_text(text, false) }
  lines
}

fn is_update_refused(row: Size) -> Bool {
  before = io.read("rows")
  is_refused(() => set_cells(row, [(0, "7")])) and io.read("rows") == before
}

// Each row is printed just as one of the two packs has it, or else is neither printed nor updated.
fn check_unmixed(joined: [u8], one: [Text], other: [Text]) {
  io.save("rows", joined)
  var output = List<u8>()
  _ = is_refused(
    () => printing.write_csv(open("rows"), 0, edition_rows, piece => output.extend(piece))
  )
  for number, line in output.into_text_lossy().lines() {
    expect number == 0 or [one[number - 1], other[number - 1]].has("{line}\n")
  }

  for row in 0..edition_rows {
    var line = ""
    if is_refused(() => { line = printed(row, 1).trim_prefix("a,b,c\n") }) {
      expect is_update_refused(row)
    } else {
      expect line == one[row] or line == other[row]
    }
  }
}

test "wherever one pack is joined to another, no row mixes the two" (
  first: Edition,
  second: Edition,
  keeps_text: Bool,
  join: u16,
  stretch: u16?,
) {
  (one, one_file) = (first.pack(keeps_text), io.read("rows"))
  (other, other_file) = (second.pack(keeps_text), io.read("rows"))

  // A download in several parts may go back to the first pack after a stretch of the second.
  from = Int(join) % min(one_file.size, other_file.size)
  to = min(from + (stretch else other_file.size), other_file.size)
  rest = if to < other_file.size { one_file[min(to, one_file.size)..] } else { [] }
  check_unmixed(concat([one_file[..from], other_file[from..to], rest]), one, other)
}

test "no byte is a place to join two packs that differ in just numbers, dates or labels" {
  keeps_text = each(false, true)
  first = Edition { more_units: 0, later_days: 0, other_stores: 0, turn: 0 }
  second = each(
    Edition { ..first, turn: 1, more_units: 1 },
    Edition { ..first, turn: 1, later_days: 1 },
    Edition { ..first, turn: 1, other_stores: 1 },
  )

  (one, one_file) = (first.pack(keeps_text), io.read("rows"))
  (other, other_file) = (second.pack(keeps_text), io.read("rows"))
  expect one_file.size == other_file.size
  for join in 0..=one_file.size {
    check_unmixed(concat([one_file[..join], other_file[join..]]), one, other)
  }
}

// The second update of a cell uses the first one's entry, so only its text is past such a join.
test "no byte is a place to join two packs that have had texts added" {
  edition = Edition { more_units: 0, later_days: 0, other_stores: 0, turn: 0 }
  var files = List<List<u8>>(), lines = List<List<Text>>()
  for turn, store in ["one", "two"] {
    var held = Edition { ..edition, turn }.pack(true), packed = open_to_update("rows")
    for text in ["new", store] {
      packed.update_as_written(0, Map.of_pairs([(2, copy text.bytes)]))
    }

    held[0] = "{held[0].cut_last(',').0},{store}\n"
    files.push(io.read("rows"))
    lines.push(held)
  }

  for join in 0..=files[0].size {
    check_unmixed(concat([files[0][..join], files[1][join..]]), lines[0], lines[1])
  }
}

// 100 fields make blocks of 21 rows and batches of 328. Each row has a text of its own.
fn pack_three_batches() -> Header {
  names = List.filled_by(100, field => "f{field}").join(",")
  lines = List.filled_by(700, row => "T{row.zero_pad(3)}{",1".repeat(99)}\n")
  pack_as_written("{names}\n{lines.join("")}", :whole)
}

type Flaw = in_row(Size) | in_text(Size)

fn spoil(sound: [u8], sections: Sections, flaws: [Flaw]) {
  var bytes = copy sound
  for flaw in flaws {
    at = match flaw {
      :in_row(row) => sections.rows_at + row * sections.row.size
      :in_text(row) => sound.find_bytes("T{row.zero_pad(3)}") else panic("the text is stored")
    }

    bytes[at] = sound[at] ^ 1
  }

  io.save("rows", bytes)
}

test "a damaged text is named before the damaged rows that come after it" {
  sections = pack_three_batches().sections()
  spoil(io.read("rows"), sections, [:in_text(70), :in_row(300)])
  expect printed() fails DamagedText { row: 64, field: "f0" }
}

// Returns the first of those rows that the failure names, and whether it's for the row's text.
fn first_named(first: Size, count: Size) -> (Size, Bool)? {
  _ = printed(first, count) catch e {
    return match e {
      DamagedRows(rows) => (max(rows.first, first), false)
      DamagedText(text) => (text.row, true)
      else => panic("it failed with {e}")
    }
  }

  none
}

test "the earliest damage among the rows that are asked for is the one that's named" {
  sections = pack_three_batches().sections()
  sound = io.read("rows")
  flaws = [5, 70, 300, 330, 699].flat_map(row => [Flaw.in_row(row), :in_text(row)])
  one = each(flaws)
  for other in flaws {
    spoil(sound, sections, [one, other])
    for (first, last) in [(0, 699), (10, 320), (75, 698)] {
      var expected: (Size, Bool)? = none
      for row in reverse first..=last {
        if [one, other].any(flaw => flaw is :in_text(at) and at / 64 == row / 64) {
          expected = (row, true)
        }

        if [one, other].any(flaw => flaw is :in_row(at) and at / 21 == row / 21) {
          expected = (row, false)
        }
      }

      expect first_named(first, last - first + 1) == expected
    }
  }
}

test "without checksums too, the reason that's given is the earliest row's" {
  _ = pack_text("a,b\n" + "5,5\n70000000001,70000000001\n-3,-3\n".repeat(20), false)
  sections = remove_checksums().sections()

  // Row 1 gets a marker without an entry, and row 2 a code that's past its field's table.
  io.open_to_write("rows").write_at(sections.rows_at + 3, [0xff, 0x10])
  expect printed() fails Damaged { reason: "a value isn't in the side table" }
}
