import system { FakeDisk }
import ./bad_input { BadInput }
import ./survey
import ./texts
import ./vocabulary { TextLimits, TooMuchText }

with Fs, Disk, FileInfo, FileControl = FakeDisk.new()

fn source_of(text: [u8], sizes: Sizes = Sizes {}) -> Source {
  io.save("in.csv", text)
  open("in.csv", sizes)
}

fn first_column(input: Source, known: Vocabulary? = none) -> List<Int?> {
  notations = List<Notation?>.filled(input.names.size, some(:number(0)))
  pass = input.fold(
    notations,
    known,
    List<Int?>(),
    batch => copy batch.columns[0],
    (edit all, first_row, take cells) => {
      expect first_row == all.size
      all.append(cells)
    },
  )

  pass.total
}

type BlockSize = Int where 1 <= it <= 30

test "each line is read once, wherever the blocks end" (
  cells: List<Int?>,
  block: BlockSize,
  is_crlf: Bool,
  is_last_ended: Bool,
) {
  ending = if is_crlf { "\r\n" } else { "\n" }
  lines = cells.map(cell => "{ending}{cell.map(value => "{value}") else ""},1").join("")
  input = source_of("a,b{lines}{if is_last_ended { ending } else { "" }}", Sizes { block })
  expect first_column(input) == cells
  expect input.sample().lines().size == cells.size
}

test "the header may have quotes and a byte-order mark" {
  expect source_of("\u{feff}\"a,b\",c\r\n1,2\r\n").names == ["a,b", "c"]
  expect source_of("") fails BadInput { line: 1, .. }
  expect source_of("a,a\n") fails BadInput { line: 1, .. }
  expect source_of("\"a\nb\"\n") fails BadInput { line: 1, .. }
}

test "the first bad line is the one that's reported" {
  input = source_of("a\n{"1\n".repeat(50)}x\n{"y\n".repeat(50)}", Sizes { block: each(7, 1000) })
  expect first_column(input) fails BadInput {
    line: 52,
    message: "a: \"x\" isn't a number or a date. To keep cells as they're written, use --text",
  }
}

test "a large file's sample comes from all over it" {
  text = "a\n" + List.filled_by(4000, row => "{1000 + row}\n").join("")
  sample = source_of(text, Sizes { block: 500, sample: 2000 }).sample().lines()
  expect 300 < sample.size < 500 and sample.is_sorted()
  expect Set.of(sample.map(line => line[..2].utf8_lossy())).size == 40
}

test "a file that changes after it's opened is refused" {
  input = source_of("a\n1\n2\n")
  io.open_to_write("in.csv").resize(each(4, 9))
  expect first_column(input) fails io.Error { reason: :changed, .. }
}

// Returns the first field's cells, as they'd be packed with `--text`.
fn keeping_text(
  text: [u8],
  sizes: Sizes = Sizes {},
  limits: TextLimits = TextLimits {},
) -> List<Int?> {
  input = source_of(text, sizes)
  first_column(input, survey.plan_keeping_text(input, limits).vocabulary)
}

test "texts are numbered in the order of their bytes, wherever they first appear" {
  sizes = each(Sizes {}, Sizes { block: 7, sample: 30 })
  cells = keeping_text("a\nz\n{"1.5\n".repeat(50)}\n\"z\"\n1.50\n", sizes)
  first = texts.first_packed
  expected: List<Int?> = [first + 1] + List<Int?>.filled(50, 15) + [none, first + 1, first]
  expect cells == expected
}

test "where text is kept, the first bad line is the one that's reported" {
  (cell, message) = each(
    (copy "x".repeat(1001).bytes, "b: the value is longer than 1,000 bytes"),
    (copy "é".bytes[..1], "b: the value isn't UTF-8"),
    (copy "\"x\ny\"".bytes, "b: the quote isn't closed on its line"),
    (copy "x,y".bytes, "expected 2 cells, but found 3"),
  )

  text = concat(["a,b\n", "x,1\n".repeat(50), "x,", cell, "\n", "y\"\n".repeat(50)])
  expect keeping_text(text, Sizes { block: each(7, 1000) }) fails BadInput {
    line: 52,
    message: found,
  } and found == message
}

test "a value's size is counted without its quoting" {
  _ = keeping_text("a\n\"{"\"\"".repeat(1000)}\"\n")
  expect keeping_text("a\n\"{"\"\"".repeat(1001)}\"\n") fails BadInput { line: 2, .. }
}

test "more different text than the limits allow is refused" {
  text = "a,b\nx,x\nx,7\nyy,x\n"
  _ = keeping_text(text, limits: TextLimits { most_texts: 3, most_text_bytes: 4 })
  expect keeping_text(
    text,
    limits: each(TextLimits { most_texts: 2 }, TextLimits { most_text_bytes: 3 }),
  ) fails TooMuchText { .. }
}

test "a few texts that the sample missed come after the others, which keep their Ints" {
  input = source_of("a\nm\nz\nm\nb\n")
  rows_per_rare_text = each(2, 3)
  var known = Vocabulary.from_sample("m\n", 1, TextLimits { rows_per_rare_text })
  pass = input.fold([none], known, 0, _ => 0, (edit _, _, take _) => {})
  expect pass.missed[0].cells == 2
  are_rare = known.are_rare(pass.missed, pass.rows)
  expect are_rare == (rows_per_rare_text == 2)
  if are_rare { known.add_rare(pass.missed) } else { known.add_usual(pass.missed) }
  expect first_column(input, known)
      .filter_map(cell => cell)
      .map(value => value - texts.first_packed)
    == if are_rare { [0, 2, 0, 1] } else { [1, 2, 1, 0] }
}
