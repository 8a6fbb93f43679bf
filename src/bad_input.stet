// Words the refusal of a CSV file.
import csv
import io
import ./notation { Misfit }
import ./records { BadRow, NumberCell }

// `line` counts from 1, as an editor does.
pub data BadInput { line: Int, message: Text }

// What's wrong with the line that has the fields' names.
pub type BadNames = not_utf8 | not_csv(csv.ParseError) | missing | repeated(Text)

pub fn explain_names(bad: BadNames) -> BadInput {
  message: Text = match bad {
    :not_utf8 => "the header isn't UTF-8"
    :not_csv(e) => "{e.kind.message()}"
    :missing => "expected the fields' names"
    :repeated(name) => "two fields are named \"{name}\""
  }

  BadInput { line: 1, message }
}

const try_text = ". To keep cells as they're written, use --text"

// `most_precise` finds the cell that gave a field its decimal places.
pub fn explain_row(
  bad: BadRow,
  names: [Text],
  most_precise: fn(Size) -> NumberCell fails io.Error,
) -> BadInput {
  message = match bad.problem {
    :cell_count(count) => "expected {names.size.with_noun("cell")}, but found {count}"
    :misfit(field, text, reason) => {
      why = why_refused(text, reason, () => most_precise(field))
      "{names[field]}: \"{text.first_bytes(40)}\" {why}{try_text}"
    }
    :flawed(field, flaw) => "{names[field]}: {flaw.message}"
  }

  BadInput { line: line_of(bad.row), message }
}

fn why_refused(text: Str, reason: Misfit, find_cause: fn() -> NumberCell fails io.Error) -> Text {
  if reason is not :too_large or records.own_places(text) is none { return reason.message }

  // It would fit by itself, so another cell has given its field more places.
  cause = find_cause()
  places = cause.places.with_noun("decimal place")
  "doesn't fit in 64 bits at the {places} of \"{cause.text}\" on line {line_of(cause.row)}"
}

fn line_of(row: Size) -> Int { row + 2 }
