// What a file's fields need to keep their cells as written: a style for the numbers, and a
// dictionary of the rest.
import ./dictionary { Dictionary }
import ./records { Batch, Problem }
import ./style { Poll, Style }
import ./text_records
import ./texts

// The dictionary has the usual texts and then the `rare` ones, each in sorted order.
pub data TextField { style: Style, dictionary: Dictionary, rare: Size = 0 }

// The texts that a field's dictionary lacked, and how many cells had one of them.
pub data Missed { dictionary: Dictionary, cells: Size }

pub fn none_missed(field_count: Size) -> List<Missed> {
  List.filled(field_count, Missed { dictionary: Dictionary.new(), cells: 0 })
}

// A bad line is left for the full pass to report, which knows its number.
pub fn from_sample(sample: [u8], field_count: Size) -> List<TextField> {
  var polls = List.filled(field_count, Poll.new())
  _ = text_records.parse(sample, List<Style?>.filled(field_count, none), (field, text) => {
    polls[field].add(text)
    0
  }) catch _ {}

  var fields = polls.map(poll => TextField { style: poll.winner(), dictionary: Dictionary.new() })
  var missed = none_missed(field_count)
  _ = parse(sample, fields, edit missed) catch _ {}
  add_usual(edit fields, missed)
  fields
}

// Careful: the texts that are missed all get the same Int, which is past the dictionary's end.
pub fn parse(lines: [u8], fields: [TextField], edit missed: [Missed]) -> Batch {
  text_records.parse(lines, fields.map(field => some(field.style)), (field, text) => {
    known = fields[field].dictionary
    if known.find(text) is some(position) { return texts.first_packed + position }
    texts.check(text) catch flaw { fail Problem.flawed(field, flaw) }
    _ = missed[field].dictionary.add(text)
    missed[field].cells += 1
    texts.first_packed + known.count()
  })
}

// This gives the fields' other texts new positions.
pub fn add_usual(edit fields: [TextField], take missed: List<Missed>) {
  for index, more in take missed {
    var all = take more.dictionary
    all.add_all(fields[index].dictionary)
    fields[index] = TextField { style: fields[index].style, dictionary: all.sorted() }
  }
}

// This leaves the usual texts where they are.
pub fn add_rare(edit fields: [TextField], take missed: List<Missed>) {
  require every field in fields { field.rare == 0 }

  for index, more in take missed {
    fields[index].rare = more.dictionary.count()
    fields[index].dictionary.add_all(more.dictionary.sorted())
  }
}
