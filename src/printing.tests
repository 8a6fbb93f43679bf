import system { FakeDisk }
import ./tests/files/helpers {
  ModelCell, Row, Sampling, TextCell, csv_of, pack_keeping_text, pack_numbers, pack_rows, printed,
  remove_checksums,
}

with Fs, Disk, FileInfo, FileControl = FakeDisk.new()

test "rows that take several batches are printed in order, from the one that was asked for" {
  lines = List.filled_by(2 * batch_cells + 20, row => "{if row % 999 == 0 { -row } else { row }}\n")
  _ = pack_numbers("a\n" + lines.join(""), false)
  if each(false, true) { _ = remove_checksums() }
  expect printed(7, lines.size - 10) == "a\n" + lines[7..lines.size - 3].join("")
}

// The first row's cells are tried as words too, so that some values look like missing ones.
fn check_words<C: ModelCell>(model: [[C; 3]]) {
  var words: List<Text> = ["NA", "-999"]
  if model.first() is some(row) { words.extend(row.map(cell => cell.text())) }
  for word in words.filter(text => missing_word.parse(text) is not none) {
    expect printed(word: word) == csv_of(model, word)
  }
}

test "just the missing values are printed as the bare word" (
  given: List<Row>,
  is_sampled: Bool,
  is_old: Bool,
) {
  _ = pack_rows(given, is_sampled)
  if is_old { _ = remove_checksums() }
  check_words(given)
}

test "among texts too, just the missing values are printed as the bare word" (
  given: List<[TextCell?; 3]>,
  sampling: Sampling,
) {
  empty = TextCell.alike(:empty)
  model = given.map(row => [row[0] else empty, row[1] else empty, row[2] else empty])
  _ = pack_keeping_text(csv_of(model), sampling)
  check_words(model)
}
