import io
import system { FakeDisk }
import ./encoding { Range }
import ./source { BadInput, Sizes }

with Fs, Disk, FileInfo, FileControl = FakeDisk.new()

// Only about one line in ten of a thousand is sampled.
const small_sample = Sizes { block: 200, sample: 400 }

fn plan_lines(names: Str, lines: [Text], sizes: Sizes = Sizes {}) -> Header {
  io.save("in.csv", "{names}\n{lines.join("\n")}\n")
  plan(source.open("in.csv", sizes))
}

test "rare large values go to the side table, and common ones widen the field" {
  rare = List.filled_by(3000, row => "{if row % 100 == 0 { 1000 + row } else { row % 254 }}")
  [field] = plan_lines("units", rare).fields else panic("there's one field")
  expect field.encoding == :range(Range { width: :one, base: 0, step: 1 })
  expect field.exceptions == 30

  common = List.filled_by(3000, row => "{if row % 5 == 0 { 1000 + row } else { row % 254 }}")
  [wider] = plan_lines("units", common).fields else panic("there's one field")
  expect wider.encoding.width() == :two and wider.exceptions == 0
}

test "a code table is used only if its own size leaves a saving" {
  var codes = List.filled_by(200, row => "{row.pow(8)}")
  expect plan_lines("store", codes).fields[0].encoding == :plain
  expect plan_lines("store", codes + codes).fields[0].encoding is :listed(_)
}

test "exceptions that the sample missed are counted" {
  lines = List.filled_by(1000, row => "{if row % 250 == 7 { -1_000_000 - row } else { row % 100 }}")
  expect plan_lines("units", lines, small_sample).fields[0].exceptions == 4
}

test "a notation that the sample missed is found" {
  var lines = List.filled_by(1000, row => "{row % 20},")
  lines[each(0, 333, 998)] = "0.25,2027-01-07"
  planned = plan_lines("price,day", lines, small_sample)
  expect not source.open("in.csv", small_sample).sample().contains("0.25")
  expect planned.fields.map(field => field.notation) == [:number(2), :date]
  expect planned.fields[0].encoding == :range(Range { width: :one, base: 0, step: 100 })
}

test "dates and numbers in one field are refused, even if they're in different blocks" {
  var lines = List<Text>.filled(1000, "1,")
  lines[100] = "1,2027-01-07"
  lines[900] = "1,5"
  expect plan_lines("a,b", lines, small_sample) fails BadInput { .. }
  expect plan_lines("a,b", lines) fails BadInput { line: 902, .. }
}

test "a number that overflows once its field has decimal places is refused" {
  expect plan_lines("a", ["9223372036854775807", "0.5"]) fails BadInput { line: 2, .. }
}
