fn parse_fresh(lines: Str, field_count: Size) -> Batch {
  var notations = List<Notation?>.filled(field_count, none)
  _ = parse(lines, edit notations)
  parse(lines, edit notations)
}

test "cells may be empty or quoted, and lines may end in CR LF or nothing" {
  expect parse_fresh("1,\r\n\"\",\"-2\"\n3,4", 2)
    == Batch { rows: 3, columns: [[1, none, 3], [none, -2, 4]] }
}

test "with one field, a blank line is a missing value" {
  expect parse_fresh("\n5\n\n", 1).columns == [[none, 5, none]]
}

test "notations are learned from the cells" {
  var notations = List<Notation?>.filled(3, none)
  lines = "2,,\n1.25,1970-01-03,\n0.5,,\n"
  _ = parse(lines, edit notations)
  expect notations == [some(:number(2)), some(:date), none]
  expect parse(lines, edit notations).columns[..2] == [[200, 125, 50], [none, 2, none]]
}

test "a bad row says what's wrong" {
  expect parse_fresh("1,2\n\n", 2) fails BadRow { row: 1, problem: :cell_count(1) }
  expect parse_fresh("1,2,\n", 2) fails BadRow { row: 0, problem: :cell_count(3) }
  expect parse_fresh("1,2\n3,x\n", 2) fails BadRow { row: 1, problem: :misfit(1, "x", :unreadable) }
  expect parse_fresh("\"1\n2\"\n", 1) fails BadRow { row: 0, problem: :misfit(0, _, :unreadable) }
}

fn plain_parse(lines: [u8], edit notations: [Notation?]) -> Batch {
  var batch = Batch.empty(notations.size)
  for line in lines.split_inclusive('\n') {
    add_line(line.strip_suffix("\n") else line, edit notations, edit batch)
  }

  batch
}

// Checks that the fast path gives the same cells, notations and failure as the plain parser.
fn check_against_plain(text: [u8], notations: [Notation?]) {
  // The fast path stays away from the end, so rows of missing values are put there.
  lines = concat([text, "\n", "{",".repeat(notations.size - 1)}\n".repeat(fast_cells.lookahead)])
  var plain_notations = copy notations, fast_notations = copy notations
  expected = plain_parse(lines, edit plain_notations) catch bad {
    found: BadRow? = {
      _ = parse(lines, edit fast_notations)
      none
    } catch e {
      some(e)
    }

    expect found == bad
    return
  }

  expect parse(lines, edit fast_notations) == expected
  expect fast_notations == plain_notations
}

const some_notations: List<Notation?> = [
  none,
  some(:number(0)),
  some(:number(2)),
  some(:number(18)),
  some(:date),
]

test "the fast path agrees with the plain parser on every short text" {
  alphabet = "019-.\",\r\n/:".bytes
  written_as = each(some_notations)
  for length in 0..=4 {
    for number in 0..alphabet.size.pow(length) {
      text = List.filled_by(length, at => alphabet[number / alphabet.size.pow(at) % alphabet.size])
      check_against_plain(text, [written_as])
    }
  }
}

test "the fast path agrees with the plain parser on long numbers" {
  written_as = each(some_notations)
  for digits in [
    "9223372036854775807",
    "9223372036854775808",
    "18446744073709551617",
    "9".repeat(27),
  ] {
    for length in 1..=digits.size {
      for point in 0..=length {
        number = if point == 0 {
          digits[..length] + ""
        } else {
          "{digits[..point]}.{digits[point..length]}"
        }

        check_against_plain(number, [written_as])
        check_against_plain("-{number}", [written_as])
      }
    }
  }
}

test "the fast path agrees with the plain parser on a line with any one byte changed" {
  line = "2024-02-29,-1234567890.5,\"70\",\r"
  at = each(0..line.size)
  for byte in 0..256 {
    var changed = copy line.bytes
    changed[at] = u8(byte)
    check_against_plain(changed, [some(:date), some(:number(2)), some(:number(0)), none])
  }
}

test "the fast path takes what's written" (written_as: Notation, value: Int) {
  if written_as.can_write(value) and value != Int.min_value() {
    text = written_as.format(value)
    scanned = fast_cells.scan(text + ",".repeat(fast_cells.lookahead), 0, written_as)
    expect scanned == fast_cells.Scanned { cell: value, end: text.size }
  }
}
