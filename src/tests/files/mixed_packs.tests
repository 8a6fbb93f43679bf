// A file that's part one pack and part another gives no row that mixes them.
import io
import system { FakeDisk }
import /src/printing
import /src/row_file { open, open_to_update }
import ./helpers { is_refused, pack_keeping_text, pack_numbers, printed, set_cells }

with Fs, Disk, FileInfo, FileControl = FakeDisk.new()

// One of a series of tables, such as each month's sales. Their files have their parts in the same
// places, and may differ in only the header, only the rows, only the texts, or any mix of those.
data Edition { more_units: Few, later_days: Few, other_stores: Few, turn: Few }

type Few = Int where 0 <= it <= 2

const edition_rows = 6

// Packs it, and returns the lines of its rows.
fn Edition.pack(self, keeps_text: Bool) -> List<Text> {
  lines = List.filled_by(edition_rows, row => {
    turned = (row + @turn) % 3
    units = if row == 4 { 1 << 40 } else { 5000 + 100 * @more_units + turned }
    store = if keeps_text {
      "S{@other_stores}{turned}"
    } else {
      "{(turned << 40) + turned * turned + @other_stores}"
    }

    "{units},2027-01-1{@later_days + turned},{store}\n"
  })

  text = "a,b,c\n" + lines.join("")
  _ = if keeps_text { pack_keeping_text(text, :whole) } else { pack_numbers(text, false) }
  lines
}

fn is_update_refused(row: Size) -> Bool {
  before = io.read("rows")
  is_refused(() => set_cells(row, [(0, "7")])) and io.read("rows") == before
}

// Each row is printed just as one of the two packs has it, or else is neither printed nor updated.
fn check_unmixed(joined: [u8], one: [Text], other: [Text]) {
  io.save("rows", joined)
  var output = List<u8>()
  _ = is_refused(
    () => printing.write_csv(open("rows"), 0, edition_rows, piece => output.extend(piece))
  )
  for number, line in output.into_text_lossy().lines() {
    expect number == 0 or [one[number - 1], other[number - 1]].has("{line}\n")
  }

  for row in 0..edition_rows {
    var line = ""
    if is_refused(() => { line = printed(row, 1).trim_prefix("a,b,c\n") }) {
      expect is_update_refused(row)
    } else {
      expect line == one[row] or line == other[row]
    }
  }
}

test "wherever one pack is joined to another, no row mixes the two" (
  first: Edition,
  second: Edition,
  keeps_text: Bool,
  join: u16,
  stretch: u16?,
) {
  (one, one_file) = (first.pack(keeps_text), io.read("rows"))
  (other, other_file) = (second.pack(keeps_text), io.read("rows"))

  // A download in several parts may go back to the first pack after a stretch of the second.
  from = Int(join) % min(one_file.size, other_file.size)
  to = min(from + (stretch else other_file.size), other_file.size)
  rest = if to < other_file.size { one_file[min(to, one_file.size)..] } else { [] }
  check_unmixed(concat([one_file[..from], other_file[from..to], rest]), one, other)
}

test "no byte is a place to join two packs that differ in just numbers, dates or labels" {
  keeps_text = each(false, true)
  first = Edition { more_units: 0, later_days: 0, other_stores: 0, turn: 0 }
  second = each(
    Edition { ..first, turn: 1, more_units: 1 },
    Edition { ..first, turn: 1, later_days: 1 },
    Edition { ..first, turn: 1, other_stores: 1 },
  )

  (one, one_file) = (first.pack(keeps_text), io.read("rows"))
  (other, other_file) = (second.pack(keeps_text), io.read("rows"))
  expect one_file.size == other_file.size
  for join in 0..=one_file.size {
    check_unmixed(concat([one_file[..join], other_file[join..]]), one, other)
  }
}

// The second update of a cell uses the first one's entry, so only its text is past such a join.
test "no byte is a place to join two packs that have had texts added" {
  edition = Edition { more_units: 0, later_days: 0, other_stores: 0, turn: 0 }
  var files = List<List<u8>>(), lines = List<List<Text>>()
  for turn, store in ["one", "two"] {
    var held = Edition { ..edition, turn }.pack(true), file = open_to_update("rows")
    for text in ["new", store] {
      file.update_keeping_text(0, Map.of_pairs([(2, copy text.bytes)]))
    }

    held[0] = "{held[0].cut_last(',').0},{store}\n"
    files.push(io.read("rows"))
    lines.push(held)
  }

  for join in 0..=files[0].size {
    check_unmixed(concat([files[0][..join], files[1][join..]]), lines[0], lines[1])
  }
}
