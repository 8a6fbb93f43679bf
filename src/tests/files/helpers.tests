// What the tests of packed files share: models of their rows, and ways to pack, print and update
// the file "rows" on a fake disk.
import io
import /src/encoding { Width }
import /src/header { Header }
import /src/missing_word
import /src/pack
import /src/printing
import /src/records
import /src/report
import /src/row_file { RowFile, open, open_to_update }
import /src/source { Sizes }
import /src/survey
import /src/vocabulary { TextLimits }

// A cell of a model, which is a list of rows of three cells.
pub trait ModelCell { text(self) -> Text }

// What the model should print as, with `word` for its missing values.
pub fn csv_of<C: ModelCell>(model: [[C; 3]], word: Str = "", quotes_all: Bool = false) -> Text {
  lines = model.map(row => {
    cells = row.map(cell => {
      text = cell.text()
      if text.is_empty() and not quotes_all { return "{word}" }
      needs_quotes = quotes_all or text == word or text.has(',') or text.has('"')
      if needs_quotes { "\"{text.replace("\"", "\"\"")}\"" } else { text }
    })

    cells.join(",") + "\n"
  })

  "a,b,c\n" + lines.join("")
}

// Mostly small numbers, along with those that are likeliest to be confused with something else.
pub type Cell =
  | small(u8)
  | stepped(u8)
  | large(Int)
  | missing
  | like_marker(Width)
  | like_missing(Width)

pub fn Cell.value(self) -> Int? {
  match self {
    :small(number) => Int(number)
    :stepped(number) => 1000 * Int(number)
    :large(number) => number
    :missing => none
    :like_marker(width) => Int.wrap(width.marker)
    :like_missing(width) => Int.wrap(width.missing)
  }
}

pub type Row = [Cell; 3]

pub Cell is ModelCell {
  fn text(self) -> Text { @value().map(value => "{value}") else "" }
}

// Cells that are easily taken for one another, or for the Ints that stand for texts.
pub table Lookalike | text: Str {
  empty             | ""
  seven             | "7"
  zeros_before      | "007"
  zero_after        | "7.0"
  zeros_after       | "7.00"
  tenths            | "7.5"
  hundredths        | "7.25"
  spaced            | " 7"
  minus_zero        | "-0"
  not_available     | "NA"
  date              | "2027-01-07"
  no_such_date      | "2027-02-30"
  quote             | "\""
  quoted_empty      | "\"\""
  comma             | "7,"
  lowest            | "-9223372036854775808"
  second_lowest     | "-9223372036854775807"
  like_piece        | "-9151314442816847872"
  like_added        | "-9079256848778919936"
  like_marker       | "-9176746534830234203"
}

pub type TextCell = alike(Lookalike) | whole(Int) | tenths(u8) | label(u8) | long(u8) | other(Text)

pub type TextRow = [TextCell; 3]

pub TextCell is ModelCell {
  fn text(self) -> Text {
    match self {
      :alike(cell) => cell.text
      :whole(number) => "{number}"
      :tenths(number) => "{number / 10}.{number % 10}"
      :label(number) => "S{number}"
      :long(number) => "{number}".pad_end(1000, '=')
      :other(text) => text.replace("\r", "").replace("\n", "").first_bytes(1000)
    }
  }
}

// A small sample makes for poor encodings, and so for many exceptions.
pub fn pack_rows(table_rows: [Row], is_sampled: Bool) -> Header {
  pack_numbers(csv_of(table_rows), is_sampled)
}

pub fn pack_numbers(text: Str, is_sampled: Bool) -> Header {
  io.save("in.csv", text)
  input = source.open("in.csv", if is_sampled { Sizes { block: 50, sample: 30 } } else { Sizes {} })
  planned = survey.plan(input)
  pack.save(input, planned, "rows")
  planned.header
}

// The texts that a small sample misses are either given codes or left as rare ones.
pub table Sampling | sample: Size | rows_per_rare_text: Size {
  whole            | 32 << 20     | 4096
  twice            | 300          | 4096
  with_rare        | 300          | 1
}

pub fn pack_keeping_text(text: Str, sampling: Sampling) -> Header {
  io.save("in.csv", text)
  input = source.open("in.csv", Sizes { block: 500, sample: sampling.sample })
  limits = TextLimits { rows_per_rare_text: sampling.rows_per_rare_text }
  planned = survey.plan_keeping_text(input, limits)
  pack.save(input, planned, "rows")
  planned.header
}

// Turns a file that was just packed into the one that would have been packed before checksums.
pub fn remove_checksums() -> Header {
  bytes = io.read("rows")
  opened = open("rows")
  checked = opened.header
  unchecked = Header { ..checked, format: :unchecked, fingerprint: none }
  (from, to) = (checked.sections(), unchecked.sections())
  var old_file = unchecked.encode()
  old_file.grow_to(to.side_at, 0)
  old_file.extend(bytes[from.side_at..][..from.side_entries * from.entry.size()])
  old_file.grow_to(to.rows_at, 0)
  old_file.extend(bytes[from.rows_at..][..checked.rows * from.row.size])
  old_file.grow_to(to.end, 0)
  io.save("rows", old_file)
  unchecked
}

// 100 fields make blocks of 21 rows, so these take ten. Every fifth row has an entry.
pub fn pack_ten_blocks() -> List<Text> {
  names = List.filled_by(100, field => "f{field}").join(",")
  lines = List.filled_by(
    200,
    row => "{if row % 5 == 0 { -1000 * (row + 1) } else { row }}{",1".repeat(99)}\n",
  )
  expect pack_numbers("{names}\n{lines.join("")}", false).sections().side_entries == 40
  lines
}

// Returns the CSV for `count` rows from `first` on, or for all of them.
pub fn printed(first: Size = 0, count: Size? = none, word: Str = "") -> Text {
  var text = List<u8>()
  file = open("rows")
  missing = missing_word.parse(word) else panic("the word is allowed")
  printing.write_csv(file, first, count else file.header.rows, missing, piece => text.extend(piece))
  text.into_text_lossy()
}

pub fn line_of(file: RowFile, row: Size) -> Text {
  notations = file.header.fields.map(field => field.notation)
  records.format(file.read(row, 1), notations, missing_word.empty).into_text_lossy()
}

pub fn reported_total() -> Int? {
  text = report.describe_file(open("rows"))
  line = try text.lines().first_where(line => line.starts_with("total "))
  (try line.words().get(1)).replace(",", "").to_int()
}

pub data Update<C: ModelCell + Copy + Owned> { row: u8, cells: [C?; 3] }

// Using few rows makes updates meet each other's entries.
pub fn Update.row_of(self, model: [[C; 3]]) -> Size { Int(@row) % min(model.size, 4) }

// Updates the file, and then the model of it.
pub fn Update.apply(self, edit model: [[C; 3]]) {
  row = @row_of(model)
  var changes = List<(Size, Text)>()
  for field, change in @cells {
    if change is some(cell) { changes.push((field, cell.text())) }
  }

  set_cells(row, changes)
  for field, change in @cells {
    if change is some(cell) { model[row][field] = cell }
  }
}

// In a file that doesn't keep text, each value is its cell's Int, or else is empty.
pub fn set_cells(row: Size, changes: [(Size, Text)]) {
  var file = open_to_update("rows")
  if file.header.format.keeps_text {
    return file.update_keeping_text(
      row,
      Map.of(changes, ((field, text)) => (field, copy text.bytes)),
    )
  }

  file.update(row, Map.of(changes, ((field, text)) => (field, text.to_int())))
  for (field, text) in changes { expect file.read(row, 1).columns[field] == [text.to_int()] }
}

pub fn set_first_field(row: u8, text: Str, edit model: [TextRow]) {
  Update<TextCell> { row, cells: [some(:other(text)), none, none] }.apply(edit model)
}

// Whether `command` is refused for what's in the file.
pub fn is_refused<E>(command: fn() fails E | io.Error) -> Bool {
  (command() catch io.Error(e) { panic("the disk works, but: {e}") }) catch _ { return true }
  false
}
