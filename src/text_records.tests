import csv

const tenths = Style { notation: :number(1), least_places: 0 }

// Parses the lines and prints them again.
fn reprinted(lines: [u8], field_count: Size) -> List<u8> {
  var found = List<List<u8>>()
  batch = parse(lines, List.filled(field_count, some(tenths)), (field, text) => {
    texts.check(text) catch flaw { fail Problem.flawed(field, flaw) }
    found.push(copy text)
    texts.first_packed + (found.size - 1)
  })

  format(batch, List.filled(field_count, tenths), missing_word.empty, (_, _, value, edit out) => {
    write_text(found[value - texts.first_packed], edit out)
  })
}

test "only a cell in its field's style is a number, and only an empty one is missing" {
  batch =
    parse("7,\"7.5\"\r\n,\"\"\n7.0,\" \"", [some(tenths), some(tenths)], (_, text) => -text.size)
  expect batch == Batch { rows: 3, columns: [[70, none, -3], [75, none, -1]] }
}

test "a cell is printed in quotes just when it has a comma or a quote" {
  expect reprinted("\"a\",\"a,b\",\"\"\"\",\"1\"\" pipe\", a \n", 5)
    == "a,\"a,b\",\"\"\"\",\"1\"\" pipe\", a \n".bytes
}

test "a bad row says what's wrong" {
  for (line, expected) in [
    ("1,12\" pizza", Problem.flawed(1, :bare_quote)),
    ("1, \"a\"", :flawed(1, :bare_quote)),
    ("\"1\"2,3", :flawed(0, :after_quote)),
    ("\"a\" ,3", :flawed(0, :after_quote)),
    ("1,\"a\nb\"", :flawed(1, :open_quote)),
    ("1,\"a\"\"", :flawed(1, :open_quote)),
    ("1\r,2", :flawed(0, :line_break)),
    ("1,\"a\rb\"", :flawed(1, :line_break)),
    ("\"1,2\"", :cell_count(1)),
    ("1,2,\"3,4\",", :cell_count(4)),
  ] {
    expect reprinted("a,b\n{line}\n", 2) fails BadRow { row: 1, problem } and problem == expected
  }
}

// The library's parser says what each line holds. It would allow a CR in quotes.
test "every short line is read as the csv library reads it" {
  alphabet = ["1", "0", ".", "a", "\"", ",", "\r"]
  field_count = each(1, 2)
  for length in 1..=5 {
    for number in 0..alphabet.size.pow(length) {
      line = List.filled_by(length, at => alphabet[number / alphabet.size.pow(at) % alphabet.size])
      text = line.join("") + "\n"
      cells: List<Text> = (if text == "\r\n" { [""] } else { csv.rows(text, ',')[0] }) catch _ {
        []
      }

      if cells.size != field_count or cells.any(cell => cell.has('\r')) {
        expect reprinted(text, field_count) fails BadRow { row: 0, .. }
        continue
      }

      printed = cells.map(cell => {
        if cell.has(',') or cell.has('"') { "\"{cell.replace("\"", "\"\"")}\"" } else { copy cell }
      })

      expect reprinted(text, field_count) == "{printed.join(",")}\n".bytes
    }
  }
}
