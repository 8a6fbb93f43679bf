// Finds what a file's fields need to keep their cells as written: a style for the numbers, and a
// dictionary of the rest.
import ./dictionary { Dictionary }
import ./records { Batch, Problem }
import ./style { Poll, Style }
import ./text_records
import ./texts

pub data TextField { style: Style, dictionary: Dictionary }

pub fn choose_styles(sample: [u8], field_count: Size) -> List<Style> {
  var polls = List.filled(field_count, Poll.new())

  // A bad line is reported by `collect`'s caller, which knows its number.
  _ = text_records.parse(sample, List<Style?>.filled(field_count, none), (field, text) => {
    polls[field].add(text)
    0
  }) catch _ {}

  polls.map(poll => poll.winner())
}

// Returns how many rows the lines have, and each field's texts.
pub fn collect(lines: [u8], styles: [Style]) -> (Size, List<Dictionary>) {
  var found = List.filled(styles.size, Dictionary.new())
  batch = text_records.parse(lines, styles.map(known => some(known)), (field, text) => {
    if found[field].add(text) {
      texts.check(text) catch flaw { fail Problem.flawed(field, flaw) }
    }

    0
  })

  (batch.rows, found)
}

pub fn parse(lines: [u8], fields: [TextField]) -> Batch {
  text_records.parse(lines, fields.map(field => some(field.style)), (field, text) => {
    texts.first_packed + (fields[field].dictionary.find(text) else fail Problem.new_text)
  })
}
