// What packing has to know of a CSV file to keep its text: for each field, a style for the numbers
// and a dictionary of the rest.
import ./dictionary { Dictionary }
import ./records { Batch, Problem }
import ./style { Poll, Style }
import ./text_records
import ./texts

// Tests make these small.
pub data TextLimits {
  rows_per_rare_text: Size = 4096,  // Fewer exceptions than this aren't worth another pass.

  // A file's different texts are all held in memory. A label counts once for each field that has
  // it.
  most_texts: Size = 150_000_000,
  most_text_bytes: Size = 4_000_000_000,
}

pub data TooMuchText { most_texts: Size, most_bytes: Size }

pub type Vocabulary { pub readonly fields: List<FieldVocabulary>, limits: TextLimits }

// The dictionary has the usual texts and then the `rare` ones, each in sorted order.
pub data FieldVocabulary { style: Style, dictionary: Dictionary, rare: Size = 0 }

// The texts that a field's dictionary lacked, and how many cells had one of them.
pub data Missed { dictionary: Dictionary, cells: Size }

// A bad line is left for the full pass to report, which knows its number.
pub fn Vocabulary.from_sample(sample: [u8], field_count: Size, limits: TextLimits) -> Vocabulary {
  var polls = List.filled(field_count, Poll.new())
  _ = text_records.parse(sample, List<Style?>.filled(field_count, none), (field, text) => {
    polls[field].add(text)
    0
  }) catch _ {}

  fields = polls.map(poll => FieldVocabulary { style: poll.winner(), dictionary: Dictionary.new() })
  var known = Vocabulary { fields, limits }
  var missed = known.none_missed()
  _ = known.parse(sample, edit missed) catch _ {}
  known.add_usual(missed)
  known
}

pub fn Vocabulary.none_missed(self) -> List<Missed> {
  List.filled(@fields.size, Missed { dictionary: Dictionary.new(), cells: 0 })
}

// Careful: the texts that are missed all get the same Int, which is past the dictionary's end.
pub fn Vocabulary.parse(self, lines: [u8], edit missed: [Missed]) -> Batch {
  fields = @fields[..]  // The loop is a little quicker with a slice than with `self`.
  text_records.parse(lines, fields.map(field => some(field.style)), (field, text) => {
    known = fields[field].dictionary
    if known.find(text) is some(position) { return texts.first_packed + position }
    texts.check(text) catch flaw { fail Problem.flawed(field, flaw) }
    _ = missed[field].dictionary.add(text)
    missed[field].cells += 1
    texts.first_packed + known.count()
  })
}

// Fails if the texts that were missed would take it past its limits.
pub fn Vocabulary.check_room(self, missed: [Missed]) {
  var count = 0, bytes = 0
  for field, more in missed {
    count += @fields[field].dictionary.count() + more.dictionary.count()
    bytes += @fields[field].dictionary.text_bytes() + more.dictionary.text_bytes()
  }

  if count > @limits.most_texts or bytes > @limits.most_text_bytes {
    fail TooMuchText { most_texts: @limits.most_texts, most_bytes: @limits.most_text_bytes }
  }
}

// Whether the texts that a pass over this many rows missed are few enough to go without codes.
pub fn Vocabulary.are_rare(self, missed: [Missed], rows: Size) -> Bool {
  missed.sum(each => each.cells) <= rows / @limits.rows_per_rare_text
}

// This gives the fields' other texts new positions.
pub fn Vocabulary.add_usual(edit self, take missed: List<Missed>) {
  for index, more in take missed {
    var all = take more.dictionary
    all.add_all(@fields[index].dictionary)
    @fields[index] = FieldVocabulary { style: @fields[index].style, dictionary: all.sorted() }
  }
}

// This leaves the usual texts where they are.
pub fn Vocabulary.add_rare(edit self, take missed: List<Missed>) {
  require every field in @fields { field.rare == 0 }

  for index, more in take missed {
    @fields[index].rare = more.dictionary.count()
    @fields[index].dictionary.add_all(more.dictionary.sorted())
  }
}
