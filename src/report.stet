// Describes a layout and what it saves.
import unicode
import ./encoding { Range }
import ./header { Field, Header }
import ./row_file { RowFile }

pub const outgrown = "updates have outgrown the plain layout, so unpack the file and pack it again"

pub fn describe_plan(planned: Header) -> Text { describe(planned, 0, 0, planned.sections().end) }

// The total is measured, because an update that was cut short may not have added its entries yet.
pub fn describe_file(packed: RowFile) -> Text {
  describe(packed.header, packed.additions.size, packed.added_text_bytes(), packed.size_on_disk())
}

// `additions` counts the entries that updates have added to the side table.
fn describe(packed: Header, additions: Size, added_text_bytes: Size, total: Size) -> Text {
  sections = packed.sections()
  var fields: List<List<Text>> = [["field", "offset", "bytes", "exceptions", "stored as"]]
  for index, field in packed.fields {
    offset = sections.row.offsets[index]
    width = field.encoding.width().bytes
    fields.push([field.name, "{offset}", "{width}", field.exceptions.with_commas(), method(field)])
  }

  row_bytes = packed.rows * sections.row.size
  table_bytes = packed.fields.sum(field => field.encoding.table_bytes())
  entries = sections.side_entries + additions
  side_bytes = entries * sections.entry.size()
  added = if additions > 0 { ", with {additions.with_commas()} added by updates" } else { "" }
  text_bytes = sections.text_tables.sum(each => each.text_bytes) + added_text_bytes
  var sizes: List<List<Text>> = [
    size_line(
      "rows",
      row_bytes,
      "{each_of(packed.rows, sections.row.size)}, with {sections.row.padding} of padding",
    ),
    size_line("side table", side_bytes, each_of(entries, sections.entry.size()) + added),
    size_line("code tables", table_bytes),
  ]

  if packed.format.keeps_text {
    note = if added_text_bytes > 0 {
      "with {added_text_bytes.with_commas()} added by updates"
    } else {
      ""
    }

    sizes.push(size_line("text", text_bytes, note))
  }

  sizes += [
    size_line("overhead", total - row_bytes - side_bytes - table_bytes - text_bytes),
    size_line("total", total),
    size_line("plain layout", packed.plain_bytes),
    size_line("saved", packed.plain_bytes - total, verdict(packed, total)),
  ]

  unicode.format_table(fields, [:left, :right, :right, :right])
    + "\n"
    + unicode.format_table(sizes, [:left, :right])
}

fn size_line(label: Str, bytes: Int, note: Str = "") -> List<Text> {
  [label, "{bytes.with_commas()} bytes", note]
}

fn each_of(count: Size, bytes: Size) -> Text { "{count.with_commas()} x {bytes}" }

fn verdict(packed: Header, total: Size) -> Text {
  if total > packed.plain_bytes { return outgrown }
  if packed.fields.all(field => field.encoding is :plain) { return "the plain layout is kept" }
  "{(100.0 * F64(packed.plain_bytes - total) / F64(packed.plain_bytes)).to_fixed(1)}%"
}

fn method(field: Field) -> Text {
  match field.encoding {
    :plain => "plain"
    :listed(codes) => "table of {codes.values.size.with_noun("value")}"
    :range(range) => describe_range(field, range)
    :mixed(mixed) =>
      "{describe_range(field, mixed.range)}, and {mixed.text_count.with_noun("text")}"
  }
}

fn describe_range(field: Field, range: Range) -> Text {
  match field.notation {
    :number(_) => "base {field.style().format(range.base)}, step {field.style().format(range.step)}"
    :date => "base {describe_day(field, range.base)}, step {range.step.with_noun("day")}"
  }
}

// A range may start before the calendar does.
fn describe_day(field: Field, day: Int) -> Text {
  if field.notation.can_write(day) { field.notation.format(day) } else { "day {day}" }
}
