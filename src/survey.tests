import io
import system { FakeDisk }
import ./bad_input { BadInput }
import ./encoding { Range }
import ./source { Sizes }

with Fs, Disk, FileInfo, FileControl = FakeDisk.new()

const try_text = ". To keep cells as they're written, use --text"

// Only about one line in ten of a thousand is sampled.
const small_sample = Sizes { block: 200, sample: 400 }

fn plan_lines(names: Str, lines: [Text], sizes: Sizes = Sizes {}) -> Header {
  io.save("in.csv", "{names}\n{lines.join("\n")}\n")
  plan(source.open("in.csv", sizes)).header
}

test "rare large values go to the side table, and common ones widen the field" {
  rare = List.filled_by(3000, row => "{if row % 100 == 0 { 1000 + row } else { row % 254 }}")
  [field] = plan_lines("units", rare).fields else panic("there's one field")
  expect field.encoding == :range(Range { width: :one, base: 0, step: 1 })
  expect field.exceptions == 30

  common = List.filled_by(3000, row => "{if row % 5 == 0 { 1000 + row } else { row % 254 }}")
  [wider] = plan_lines("units", common).fields else panic("there's one field")
  expect wider.encoding.width() == :two and wider.exceptions == 0
}

test "a code table is used only if its own size leaves a saving" {
  var codes = List.filled_by(200, row => "{row.pow(8)}")
  expect plan_lines("store", codes).fields[0].encoding == :plain
  expect plan_lines("store", codes + codes).fields[0].encoding is :listed(_)
}

test "exceptions that the sample missed are counted" {
  lines = List.filled_by(1000, row => "{if row % 250 == 7 { -1_000_000 - row } else { row % 100 }}")
  expect plan_lines("units", lines, small_sample).fields[0].exceptions == 4
}

test "a notation that the sample missed is found" {
  var lines = List.filled_by(1000, row => "{row % 20},")
  lines[each(0, 333, 998)] = "0.25,2027-01-07"
  planned = plan_lines("price,day", lines, small_sample)
  expect not source.open("in.csv", small_sample).sample().contains("0.25")
  expect planned.fields.map(field => field.notation) == [:number(2), :date]
  expect planned.fields[0].encoding == :range(Range { width: :one, base: 0, step: 100 })
}

test "dates and numbers in one field are refused, even if they're in different blocks" {
  var lines = List<Text>.filled(1000, "1,")
  lines[100] = "1,2027-01-07"
  lines[900] = "1,5"
  expect plan_lines("a,b", lines, small_sample) fails BadInput { .. }
  expect plan_lines("a,b", lines) fails BadInput { line: 902, .. }
}

test "a number that overflows once its field has decimal places is refused" {
  expect plan_lines("a", ["9223372036854775807", "0.5"]) fails BadInput { line: 2, .. }
}

// Each fits by itself, but many don't at another's decimal places.
data Decimal { digits: Int, places: notation.Places, is_quoted: Bool }

fn Decimal.text(self) -> Text {
  bare = Notation.number(@places).format(@digits)
  if @is_quoted { "\"{bare}\"" } else { bare }
}

fn Decimal.fits_at(self, places: Int) -> Bool {
  @digits.checked_mul(10.pow(places - @places)) is not none
}

test "a cell that fits by itself is refused only along with the cell that it doesn't fit beside" (
  cells: List<Decimal?>,
  is_sampled: Bool,
  is_crlf: Bool,
) {
  // The other field has the most places of all, and is never to blame.
  lines = cells.map(
    cell => "0.000000000000000001,{cell?.text() else ""}{if is_crlf { "\r" } else { "" }}"
  )
  if lines.is_empty() { return }
  most_places = cells.filter_map(cell => cell?.places).max() else 0
  sizes = if is_sampled { Sizes { block: 50, sample: 30 } } else { Sizes {} }
  _ = plan_lines("a,b", lines, sizes) catch BadInput(bad) {
    refused = cells[bad.line - 2] else panic("a missing value always fits")
    expect not refused.fits_at(most_places)
    at = cells.find_where(cell => cell?.places == most_places) else panic("a cell has the most")
    expect bad.message.contains("\"{refused.text()}\"")
    expect bad.message.ends_with("\"{cells[at]?.text() else ""}\" on line {at + 2}{try_text}")
    return
  }

  expect cells.all(cell => cell?.fits_at(most_places) else true)
}

test "a cell that's too large by itself is blamed alone, and a bad cell is never the cause" {
  expect plan_lines("a", ["0.5", "9223372036854775808"]) fails BadInput {
    line: 3,
    message: "a: \"9223372036854775808\" doesn't fit in 64 bits at this field's number of decimal places. To keep cells as they're written, use --text",
  }

  expect plan_lines("a", ["0.5", "9223372036854775807", "+0.25", "0.25,1", "0.2x"]) fails BadInput {
    line: 3,
    message: "a: \"9223372036854775807\" doesn't fit in 64 bits at the 1 decimal place of \"0.5\" on line 2. To keep cells as they're written, use --text",
  }
}
