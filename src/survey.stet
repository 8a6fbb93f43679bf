// Measures a CSV file and chooses its layout. A sample suggests encodings for each field, and then
// every row is read to count the exceptions that each would have.
part proofs/survey

import parallel
import ./encoding { Encoding }
import ./header { Field, TextSummary, Format, Header }
import ./layout { Cost, Costs }
import ./notation { Notation }
import ./propose
import ./records { Batch }
import ./side_table { EntryFormat }
import ./source { Pass, Source }
import ./text_table
import ./vocabulary { FieldVocabulary, TextLimits, Vocabulary }

// For each field, a count for each of its proposed encodings.
type Counts = List<List<Size>>

// The header of the smallest file that was found for the input, and its texts if it keeps them.
pub data Plan { header: Header, vocabulary: Vocabulary? }

pub fn plan(input: Source) -> Plan {
  claim if succeeds { result.header.is_no_larger_than_plain() }

  sample = input.sample()
  var notations = List<Notation?>.filled(input.names.size, none)

  // A cell may turn out to need more decimal places than were assumed. That changes its field's
  // units, so the work starts again. Notations only widen, so this ends, usually at once.
  loop {
    assumed = copy notations

    // A bad line is reported by the full pass, which knows its number.
    batch = records.parse(sample, edit notations) catch _ { Batch.empty(notations.size) }
    if notations != assumed { continue }

    proposed = parallel.map(batch.columns, cells => {
      propose.encodings_for(cells.filter_map(cell => cell))
    })

    measured = count_exceptions(input, notations, none, proposed)
    if measured.notations == notations {
      no_summaries = List<TextSummary?>.filled(input.names.size, none)
      smallest = smallest_file(:numbers, input.names, no_summaries, proposed, measured)
      return Plan { header: smallest, vocabulary: none }
    }

    notations = measured.notations
  }
}

// Does the same for a file that keeps every cell as it's written.
pub fn plan_keeping_text(input: Source, limits: TextLimits = TextLimits {}) -> Plan {
  claim if succeeds { result.header.is_no_larger_than_plain() }

  sample = input.sample()
  var known = Vocabulary.from_sample(sample, input.names.size, limits)

  // A text that the sample missed has no code in any encoding, so it's counted as an exception. If
  // there are many, they're given codes and the work starts again, with none left to miss.
  loop {
    proposed = propose_with_texts(sample, known)
    notations = known.fields.map(field => some(field.style.notation))
    var measured = count_exceptions(input, notations, known, proposed)
    missed = replace(edit measured.missed, [])
    if known.are_rare(missed, measured.rows) {
      known.add_rare(missed)
      summaries = known.fields.map(field => some(summary_of(field)))
      smallest = smallest_file(:text, input.names, summaries, proposed, measured)
      return Plan { header: smallest, vocabulary: known }
    }

    known.add_usual(missed)
  }
}

fn propose_with_texts(sample: [u8], known: Vocabulary) -> List<List<Encoding>> {
  fields = known.fields
  var missed = known.none_missed()
  batch = known.parse(sample, edit missed) catch _ { Batch.empty(fields.size) }
  parallel.filled_by(fields.size, field => {
    propose.encodings_for(
      batch.columns[field].filter_map(cell => cell),
      fields[field].dictionary.count(),
    )
  })
}

fn summary_of(field: FieldVocabulary) -> TextSummary {
  TextSummary {
    least_places: field.style.least_places,
    count: field.dictionary.count(),
    rare: field.rare,
    text_bytes: text_table.text_bytes_for(field.dictionary),
  }
}

fn count_exceptions(
  input: Source,
  notations: [Notation?],
  known: read Vocabulary?,
  proposed: [List<Encoding>],
) -> Pass<Counts> {
  input.fold(
    notations,
    known,
    proposed.map(encodings => List<Size>.filled(encodings.size, 0)),
    batch => List.filled_by(proposed.size, field => {
      encoding.count_exceptions(proposed[field], batch.columns[field])
    }),
    (edit totals, _, take counts) => for field, of_field in counts {
      for pick, count in of_field { totals[field][pick] += count }
    },
  )
}

fn smallest_file(
  format: Format,
  names: [Text],
  summaries: [TextSummary?],
  proposed: [List<Encoding>],
  measured: Pass<Counts>,
) -> Header {
  require format is :numbers | :text
  require proposed.size == names.size == summaries.size
  claim result.is_no_larger_than_plain()

  // What it's compared with is the file that has 8 bytes for each cell, the same texts, and a side
  // table for just the exceptions that were counted for the plain encoding.
  claim result.plain_bytes
    == header.fixed_bytes(format, names, measured.rows)
      + summaries.sum(each => header.text_keeping_bytes(each))
      + 8 * measured.rows * names.size
      + range_list(0, names.size).sum(field => measured.total[field][0]) * side_table.entry_bytes(
        measured.rows * names.size
      )

  costs = costs_of(proposed, measured)
  plain_picks = layout.plain_picks(names.size)
  picks = layout.choose(costs, measured.rows)
  plain = header_for(plain_picks, format, names, summaries, proposed, measured)
  chosen = header_for(picks, format, names, summaries, proposed, measured)
  proof totals_agree(plain, names, summaries, costs, plain_picks)
  proof totals_agree(chosen, names, summaries, costs, picks)
  proof size_when_plain(plain)
  prove plain.fields.sum(field => field.exceptions)
    == range_list(0, names.size).sum(field => measured.total[field][0])
  Header { ..chosen, plain_bytes: plain.sections().end }
}

fn costs_of(proposed: [List<Encoding>], measured: Pass<Counts>) -> List<Costs> {
  claim result.size == proposed.size
  claim every field, costs in result {
    costs.size == proposed[field].size and every pick, cost in costs {
      is_cost_of(
        cost,
        proposed[field][pick],
        measured.total[field][pick],
        measured.rows * proposed.size,
      )
    }
  }

  entry_bytes = EntryFormat.new(measured.rows * proposed.size).size()
  List<Costs>.filled_by(proposed.size, field => {
    List.filled_by(proposed[field].size, pick => {
      each = proposed[field][pick]
      side_bytes = each.table_bytes() + measured.total[field][pick] * entry_bytes
      Cost { width: each.width(), side_bytes }
    })
  })
}

fn header_for(
  picks: [Size],
  format: Format,
  names: [Text],
  summaries: [TextSummary?],
  proposed: [List<Encoding>],
  measured: Pass<Counts>,
) -> Header {
  fields = List.filled_by(names.size, field => Field {
    name: names[field],
    notation: measured.notations[field] else :number(0),
    encoding: proposed[field][picks[field]],
    exceptions: measured.total[field][picks[field]],
    text_summary: summaries[field],
  })

  Header { format, fields, rows: measured.rows, plain_bytes: 0, fingerprint: measured.fingerprint }
}
