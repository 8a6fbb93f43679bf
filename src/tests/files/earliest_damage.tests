// Of several pieces of damage, the earliest is named.
import io
import system { FakeDisk }
import /src/header { Damaged, Header, Sections }
import /src/row_file { DamagedRows }
import /src/text_reader { DamagedText }
import ./helpers { pack_keeping_text, pack_numbers, printed, remove_checksums }

with Fs, Disk, FileInfo, FileControl = FakeDisk.new()

// 100 fields make blocks of 21 rows and batches of 328. Each row has a text of its own.
fn pack_three_batches() -> Header {
  names = List.filled_by(100, field => "f{field}").join(",")
  lines = List.filled_by(700, row => "T{row.zero_pad(3)}{",1".repeat(99)}\n")
  pack_keeping_text("{names}\n{lines.join("")}", :whole)
}

type Flaw = in_row(Size) | in_text(Size)

fn spoil(sound: [u8], sections: Sections, flaws: [Flaw]) {
  var bytes = copy sound
  for flaw in flaws {
    at = match flaw {
      :in_row(row) => sections.rows_at + row * sections.row.size
      :in_text(row) => sound.find_bytes("T{row.zero_pad(3)}") else panic("the text is stored")
    }

    bytes[at] = sound[at] ^ 1
  }

  io.save("rows", bytes)
}

test "a damaged text is named before the damaged rows that come after it" {
  sections = pack_three_batches().sections()
  spoil(io.read("rows"), sections, [:in_text(70), :in_row(300)])
  expect printed() fails DamagedText { row: 64, field: "f0" }
}

// Returns the first of those rows that the failure names, and whether it's for the row's text.
fn first_named(first: Size, count: Size) -> (Size, Bool)? {
  _ = printed(first, count) catch e {
    return match e {
      DamagedRows(rows) => (max(rows.first, first), false)
      DamagedText(text) => (text.row, true)
      else => panic("it failed with {e}")
    }
  }

  none
}

test "the earliest damage among the rows that are asked for is the one that's named" {
  sections = pack_three_batches().sections()
  sound = io.read("rows")
  flaws = [5, 70, 300, 330, 699].flat_map(row => [Flaw.in_row(row), :in_text(row)])
  one = each(flaws)
  for other in flaws {
    spoil(sound, sections, [one, other])
    for (first, last) in [(0, 699), (10, 320), (75, 698)] {
      var expected: (Size, Bool)? = none
      for row in reverse first..=last {
        if [one, other].any(flaw => flaw is :in_text(at) and at / 64 == row / 64) {
          expected = (row, true)
        }

        if [one, other].any(flaw => flaw is :in_row(at) and at / 21 == row / 21) {
          expected = (row, false)
        }
      }

      expect first_named(first, last - first + 1) == expected
    }
  }
}

test "without checksums too, the reason that's given is the earliest row's" {
  _ = pack_numbers("a,b\n" + "5,5\n70000000001,70000000001\n-3,-3\n".repeat(20), false)
  sections = remove_checksums().sections()

  // Row 1 gets a marker without an entry, and row 2 a code that's past its field's table.
  io.open_to_write("rows").write_at(sections.rows_at + 3, [0xff, 0x10])
  expect printed() fails Damaged { reason: "a value isn't in the side table" }
}
