import system { FakeDisk }

with Fs, Disk, FileInfo, FileControl = FakeDisk.new()

fn source_of(text: [u8], sizes: Sizes = Sizes {}) -> Source {
  io.save("in.csv", text)
  open("in.csv", sizes)
}

fn first_column(input: Source) -> List<Int?> {
  notations = List<Notation?>.filled(input.names.size, some(:number(0)))
  pass = input.fold(
    notations,
    List<Int?>(),
    batch => copy batch.columns[0],
    (edit all, first_row, take cells) => {
      expect first_row == all.size
      all.append(cells)
    },
  )

  pass.total
}

type BlockSize = Int where 1 <= it <= 30

test "each line is read once, wherever the blocks end" (
  cells: List<Int?>,
  block: BlockSize,
  is_crlf: Bool,
  is_last_ended: Bool,
) {
  ending = if is_crlf { "\r\n" } else { "\n" }
  lines = cells.map(cell => "{ending}{cell.map(value => "{value}") else ""},1").join("")
  input = source_of("a,b{lines}{if is_last_ended { ending } else { "" }}", Sizes { block })
  expect first_column(input) == cells
  expect input.sample().lines().size == cells.size
}

test "the header may have quotes and a byte-order mark" {
  expect source_of("\u{feff}\"a,b\",c\r\n1,2\r\n").names == ["a,b", "c"]
  expect source_of("") fails BadInput { line: 1, .. }
  expect source_of("a,a\n") fails BadInput { line: 1, .. }
  expect source_of("\"a\nb\"\n") fails BadInput { line: 1, .. }
}

test "the first bad line is the one that's reported" {
  input = source_of("a\n{"1\n".repeat(50)}x\n{"y\n".repeat(50)}", Sizes { block: each(7, 1000) })
  expect first_column(input) fails BadInput {
    line: 52,
    message: "a: \"x\" isn't a number or a date",
  }
}

test "a large file's sample comes from all over it" {
  text = "a\n" + List.filled_by(4000, row => "{1000 + row}\n").join("")
  sample = source_of(text, Sizes { block: 500, sample: 2000 }).sample().lines()
  expect 300 < sample.size < 500 and sample.is_sorted()
  expect Set.of(sample.map(line => line[..2].utf8_lossy())).size == 40
}

test "a file that changes after it's opened is refused" {
  input = source_of("a\n1\n2\n")
  io.open_to_write("in.csv").resize(each(4, 9))
  expect first_column(input) fails io.Error { reason: :changed, .. }
}
