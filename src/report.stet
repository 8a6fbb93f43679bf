// Describes a layout and what it saves.
import unicode
import ./encoding { Range }
import ./header { Field, Header }
import ./row_file { RowFile }

pub const outgrown = "updates have outgrown the plain layout, so unpack the file and pack it again"

pub fn describe_plan(planned: Header) -> Text { describe(planned, 0, 0, planned.sections().end) }

// The total is measured, because an update that was cut short may not have added its entries yet.
pub fn describe_file(file: RowFile) -> Text {
  describe(file.header, file.additions.size, file.added_text_bytes(), file.size_on_disk())
}

// `additions` counts the entries that updates have added to the side table.
fn describe(file_header: Header, additions: Size, added_text_bytes: Size, total: Size) -> Text {
  sections = file_header.sections()
  var fields: List<List<Text>> = [["field", "offset", "bytes", "exceptions", "stored as"]]
  for index, field in file_header.fields {
    offset = sections.row.offsets[index]
    width = field.encoding.width().bytes
    fields.push([field.name, "{offset}", "{width}", field.exceptions.with_commas(), method(field)])
  }

  row_bytes = file_header.rows * sections.row.size
  table_bytes = file_header.fields.sum(field => field.encoding.table_bytes())
  entries = sections.side_entries + additions
  side_bytes = entries * sections.entry.size()
  added = if additions > 0 { ", with {additions.with_commas()} added by updates" } else { "" }
  text_bytes = sections.text_tables.sum(each => each.text_bytes) + added_text_bytes
  var sizes: List<List<Text>> = [
    size_line(
      "rows",
      row_bytes,
      "{each_of(file_header.rows, sections.row.size)}, with {sections.row.padding} of padding",
    ),
    size_line("side table", side_bytes, each_of(entries, sections.entry.size()) + added),
    size_line("code tables", table_bytes),
  ]

  if file_header.format.keeps_text {
    note = if added_text_bytes > 0 {
      "with {added_text_bytes.with_commas()} added by updates"
    } else {
      ""
    }

    sizes.push(size_line("text", text_bytes, note))
  }

  sizes += [
    size_line("overhead", total - row_bytes - side_bytes - table_bytes - text_bytes),
    size_line("total", total),
    size_line("plain layout", file_header.plain_bytes),
    size_line("saved", file_header.plain_bytes - total, verdict(file_header, total)),
  ]

  unicode.format_table(fields, [:left, :right, :right, :right])
    + "\n"
    + unicode.format_table(sizes, [:left, :right])
}

fn size_line(label: Str, bytes: Int, note: Str = "") -> List<Text> {
  [label, "{bytes.with_commas()} bytes", note]
}

fn each_of(count: Size, bytes: Size) -> Text { "{count.with_commas()} x {bytes}" }

fn verdict(file_header: Header, total: Size) -> Text {
  if total > file_header.plain_bytes { return outgrown }
  if file_header.fields.all(field => field.encoding is :plain) { return "the plain layout is kept" }
  "{(100.0 * F64(file_header.plain_bytes - total) / F64(file_header.plain_bytes)).to_fixed(1)}%"
}

fn method(field: Field) -> Text {
  match field.encoding {
    :plain => "plain"
    :listed(codes) => "table of {codes.values.size.with_noun("value")}"
    :range(range) => describe_range(field, range)
    :mixed(mixed) =>
      "{describe_range(field, mixed.range)}, and {mixed.text_count.with_noun("text")}"
  }
}

fn describe_range(field: Field, range: Range) -> Text {
  match field.notation {
    :number(_) => "base {field.style().format(range.base)}, step {field.style().format(range.step)}"
    :date => "base {describe_day(field, range.base)}, step {range.step.with_noun("day")}"
  }
}

// A range may start before the calendar does.
fn describe_day(field: Field, day: Int) -> Text {
  if field.notation.can_write(day) { field.notation.format(day) } else { "day {day}" }
}
