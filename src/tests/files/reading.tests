// What's packed reads back, from a file of the size that was planned.
import io
import system { FakeDisk }
import time
import /src/encoding { Width }
import /src/pack
import /src/row_file { open }
import /src/source { Sizes }
import /src/survey
import ./helpers {
  Lookalike, Row, Sampling, TextRow, csv_of, pack_keeping_text, pack_numbers, pack_rows, printed,
  remove_checksums, reported_total,
}

with Fs, Disk, FileInfo, FileControl = FakeDisk.new()

test "every value reads back, together or a row at a time" (
  given: List<Row>,
  is_sampled: Bool,
  is_old: Bool,
) {
  _ = pack_rows(given, is_sampled)
  if is_old { _ = remove_checksums() }
  expect printed() == csv_of(given)
  file = open("rows")
  for number, row in given {
    expect file.read(number, 1).columns.map(cells => cells[0]) == row.map(cell => cell.value())
  }
}

// The fraction is the last `places` digits of a number, so it may begin or end with zeros.
data Price { whole: i32, digits: u16, places: FewPlaces }

type FewPlaces = Int where 0 <= it <= 4

data Sale { price: Price?, day: time.DayNumber?, units: Int?, is_quoted: Bool, is_crlf: Bool }

fn Price.text(self, places: Int) -> Text {
  fraction = "{Int(@digits).zero_pad(4).last_bytes(@places)}".pad_end(places, '0')
  if places == 0 { "{@whole}" } else { "{@whole}.{fraction}" }
}

fn Sale.cells(self, places: Int) -> List<Text> {
  [
    @price.map(price => price.text(max(places, price.places))) else "",
    @day.map(day => "{time.Date.from_day_number(day)}") else "",
    @units.map(units => "{units}") else "",
  ]
}

test "decimals and dates read back, however the lines are written" (
  sales: List<Sale>,
  is_sampled: Bool,
) {
  most_places = sales.filter_map(sale => sale.price?.places).max() else 0
  var given = "price,day,units\n", expected = "price,day,units\n"
  for sale in sales {
    cells = sale.cells(0).map(text => if sale.is_quoted { "\"{text}\"" } else { text })
    given.add(cells.join(",") + if sale.is_crlf { "\r\n" } else { "\n" })
    expected.add(sale.cells(most_places).join(",") + "\n")
  }

  _ = pack_numbers(given, is_sampled)
  expect printed() == expected
}

table NamePiece   | text: Str {
  letter          | "a"
  space           | " "
  comma           | ","
  quote           | "\""
  carriage_return | "\r"
  byte_order_mark | "\u{feff}"
}

test "the fields' names survive unpacking and packing again" (drawn: List<List<NamePiece>>) {
  names = Set.of(drawn.map(pieces => pieces.map(piece => piece.text).join(""))).keys()
  if names.is_empty() { return }
  line = names.map(name => "\"{name.replace("\"", "\"\"")}\"").join(",")
  expect pack_numbers("{line}\n", false).fields.map(field => field.name) == names
  expect pack_numbers(printed(), false).fields.map(field => field.name) == names
}

test "a file is the size that was planned, and no larger than a plain one" (
  given: List<Row>,
  is_sampled: Bool,
) {
  planned = pack_rows(given, is_sampled)
  size = io.read("rows").size
  expect size == planned.sections().end and reported_total() == size

  // This is worked out from the format: the overhead, a seal for each 683 rows, 8 bytes for each
  // cell, and an entry for each number that a plain field reserves.
  reserved = given.sum(row => row.count(cell => {
    cell.value() is some(value) and u64.wrap(value) >> 1 == Width.eight.marker >> 1
  }))

  plain = 326
    + 16 * given.size.ceil_div(683)
    + 24 * given.size
    + reserved * if 3 * given.size <= 256 { 9 } else { 10 }
  expect planned.plain_bytes == plain
  expect size < plain or (size == plain and planned.fields.all(field => field.encoding is :plain))
}

test "cells that are kept as written read back, from a file no larger than a plain one" (
  given: List<TextRow>,
  quotes_all: Bool,
  sampling: Sampling,
) {
  planned = pack_keeping_text(csv_of(given, quotes_all: quotes_all), sampling)
  expect printed() == csv_of(given)
  for number, row in given { expect printed(number, 1) == csv_of([row]) }

  size = io.read("rows").size
  expect reported_total() == size and size <= planned.plain_bytes
}

test "every lookalike reads back, whatever style its field has" {
  usual = each(Lookalike.all)
  var given = List<TextRow>.filled(30, [:alike(usual), :label(1), :whole(1 << 62)])
  for cell in Lookalike.all { given.push([:alike(cell), :alike(cell), :alike(cell)]) }
  _ = pack_keeping_text(csv_of(given), :whole)
  expect printed() == csv_of(given)
}

test "numbers stay narrow among texts, and late labels have codes like any others" {
  lines = List.filled_by(3000, row => {
    units = if row % 3 == 0 { "NA" } else { "{row}" }
    price = "{row / 100}.{(row % 100).zero_pad(2)}".trim_suffix("0") + ""
    "{units},{price},{if row < 2900 { "early" } else { "late {row}" }},S{row % 7}\n"
  })

  text = "units,price,note,store\n" + lines.join("")
  io.save("in.csv", text)
  input = source.open("in.csv", Sizes { sample: 10_000 })
  planned = survey.plan_keeping_text(input)
  expect planned.header.fields.map(
    field => (field.encoding.width().bytes, field.exceptions, field.text_summary?.count else 0)
  ) == [(2, 0, 1), (2, 0, 0), (1, 0, 101), (1, 0, 7)]
  pack.save(input, planned, "rows")
  expect printed() == text
}
