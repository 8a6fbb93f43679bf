// A packed file's header, and where it puts everything else. Numbers are little-endian.
//
//   header      see `Header.encode`
//   texts       each field's, if cells are kept as written (text_table.stet)
//   slot        the update that's in progress, if there is one (journal.stet)
//   seals       a checksum for each block of rows (checksums.stet)
//   side table  an entry for each exception, sorted by cell (side_table.stet)
//   rows        each of the same size (layout.stet), from a multiple of 8
//   additions   the side table's entries that updates have added, unsorted, to the end of the file
//
// Seven bytes are set aside to align the rows, and those that aren't needed come after them. So the
// overhead is the same for every layout, and can't affect which is the smallest.
//
// The header has a fingerprint of the CSV, and its checksum is where those of the rows and the
// packed texts start from. So a part of one pack doesn't match its checksum in another.
//
// The file begins with its format's mark. Files that keep text have more about each field in their
// header. Older ones have no fingerprint, and the oldest have no seals and a smaller slot.
part header/sizes

import crc
import cursor { Cursor }
import leb128
import ./checksums { Blocks }
import ./encoding { CodeTable, Encoding, Mixed, NarrowWidth, Range, Step, Width, capacity }
import ./journal { Slot }
import ./layout { RowLayout }
import ./notation { Notation, Places }
import ./side_table { EntryFormat }
import ./style { Style }
import ./text_table { TextTable }
import ./texts

// Only the last two are packed now. The others are still read and updated.
pub table Format | mark: Str  | keeps_text: Bool | has_checksums: Bool | has_fingerprint: Bool {
  unchecked      | "NARROW01" | false            | false               | false
  old_numbers    | "NARROW02" | false            | true                | false
  old_text       | "NARROW03" | true             | true                | false
  numbers        | "NARROW04" | false            | true                | true
  text           | "NARROW05" | true             | true                | true
}

pub const mark_bytes = 8
const date_tag = 255

// The mark and the header's size.
pub const prefix_bytes = 16

// `exceptions` counts the field's entries in the side table when it was packed.
pub data Field {
  name: Text,
  notation: Notation,
  encoding: Encoding,
  exceptions: Size,
  text_summary: TextSummary? = none,
}
  where encoding is not :mixed(_)
    or (encoding is :mixed(mixed) and mixed.text_count == text_summary?.usual())

// What a field has if its cells are kept as written: the rest of its style, and the size of its
// table of texts.
pub data TextSummary { least_places: Places, count: Size, rare: Size, text_bytes: Size }
  where rare <= count

// Only these can have a code.
pub fn TextSummary.usual(self) -> Size { @count - @rare }

pub fn Field.style(self) -> Style {
  Style { notation: @notation, least_places: @text_summary?.least_places else notation.max_places }
}

pub fn Field.can_hold(self, value: Int) -> Bool {
  @notation.can_write(value) or (value < texts.first_number and @text_summary is not none)
}

// `format` says what the file has, and the optional parts are there just when it calls for them.
pub data Header {
  format: Format,
  fields: List<Field>,
  rows: Size,
  plain_bytes: Size,  // the size that the file would have had in the plain layout
  fingerprint: u64?,  // of the CSV's lines after its first
}
  where fields.size > 0,
    every field in fields { (field.text_summary is not none) == format.keeps_text },
    (fingerprint is not none) == format.has_fingerprint

pub data Damaged { reason: Text }

// What follows from a header: where the parts of its file are, and how they're checked. `end` is
// the file's size before any update, and where the additions go.
pub data Sections {
  seed: u32,                     // what the checksums of the rows and the packed texts start from
  text_tables: List<TextTable>,  // one for each field, or none if the file doesn't keep text
  row: RowLayout,
  entry: EntryFormat,
  slot: Slot,
  seals_at: Size,
  side_at: Size,
  side_entries: Size,
  rows_at: Size,
  end: Size,
}

pub fn Sections.seal_at(self, block: Size) -> Size { @seals_at + block * checksums.seal_bytes }

fn table_size(summary: TextSummary?) -> Int {
  if summary is some(given) { text_table.size_for(given.count, given.text_bytes) } else { 0 }
}

// This is none if the file has no checksums.
pub fn Header.blocks(self) -> Blocks? {
  if @format.has_checksums { Blocks.new(@rows, @fields.size) } else { none }
}

pub fn Header.sections(self) -> Sections {
  claim result.end == @file_bytes()
  claim result.suit(self)

  row = RowLayout.new(@fields.map(field => field.encoding.width()))
  entry = EntryFormat.new(@rows * @fields.size)

  encoded = @encode()
  seed: u32 = if @format.has_fingerprint { encoded.load_le32(encoded.size - 4) } else { 0 }
  text_tables = place_text_tables(@fields, encoded.size, seed)
  texts_end = encoded.size + @fields.sum(field => table_size(field.text_summary))

  // An update may change a code and an entry for each field, and one checksum.
  slot = Slot.new(texts_end, 2 * @fields.size + Int(@format.has_checksums))
  seals_at = slot.end()
  side_at = seals_at + checksums.seal_bytes * (@blocks()?.count() else 0)
  side_entries = @fields.sum(field => field.exceptions)
  side_end = side_at + side_entries * entry.size()
  end = side_end + 7 + @rows * row.size
  rows_at = side_end.round_up(8)

  // `file_bytes` adds up the same parts of each field, in other groups.
  prove @fields.map(field => field.name).sum(name => field_bytes(name))
    == @fields.sum(field => field_bytes(field.name))
  prove @fields.sum(field => text_keeping_bytes(field.text_summary))
    == @fields.sum(field => summary_bytes(field.text_summary))
      + @fields.sum(field => table_size(field.text_summary))
  prove slot.size == slot_bytes(@format, @fields.size)

  Sections { seed, text_tables, row, entry, slot, seals_at, side_at, side_entries, rows_at, end }
}

fn place_text_tables(fields: [Field], start: Size, seed: u32) -> List<TextTable> {
  var tables = List<TextTable>(), at = start
  for field in fields {
    summary = field.text_summary else break
    tables.push(TextTable {
      at,
      count: summary.count,
      rare: summary.rare,
      text_bytes: summary.text_bytes,
      seed,
    })

    at += table_size(summary)
  }

  tables
}

// A field takes the same space whatever its encoding, apart from a code table's values.
pub fn Header.encode(self) -> List<u8> {
  claim result.size == @encoded_bytes()

  var body = List<u8>()
  for number in [@rows, @plain_bytes, @fields.size] { body.put_le_i64(number) }
  if @fingerprint is some(fingerprint) { body.put_le64(fingerprint) }
  for index, field in @fields {
    invariant body.size
      == counts_bytes
        + fingerprint_bytes(@format)
        + @fields[..index].sum(done => field_bytes(done.name))
        + @fields[..index].sum(done => summary_bytes(done.text_summary))
        + @fields[..index].sum(done => done.encoding.table_bytes())

    field.encode(edit body)
  }

  var bytes = concat([@format.mark, u64(prefix_bytes + body.size + 4).le_bytes(), body])
  bytes.put_le32(crc.crc32(0, bytes))
  bytes
}

fn Field.encode(self, edit out: List<u8>) {
  claim out.size
    == old out.size + field_bytes(@name) + summary_bytes(@text_summary) + @encoding.table_bytes()

  cursor.put_length_prefixed(edit out, @name)
  out.push(if @notation is :number(places) { u8(places) } else { date_tag })
  out.put_le_i64(@exceptions)
  if @text_summary is some(summary) {
    out.push(u8(summary.least_places))
    out.put_le_i64(summary.count)
    out.put_le_i64(summary.rare)
    out.put_le_i64(summary.text_bytes)
  }

  out.push(u8(@encoding.width().bytes))
  (kind, numbers) = match @encoding {
    :plain => ("P", [0, 0])
    :range(range) => ("R", [range.base, range.step])
    :mixed(mixed) => ("M", [mixed.range.base, mixed.range.step])
    :listed(codes) => ("T", [codes.values.size, 0])
  }

  out.extend(kind)
  for number in numbers { out.put_le_i64(number) }
  if @encoding is :listed(codes) {
    for value in codes.values { out.put_le_i64(value) }
  }
}

fn format_of(start: [u8]) -> Format? {
  Format.all.first_where(each => start.starts_with(each.mark))
}

pub fn begins_with_mark(start: [u8]) -> Bool { format_of(start) is not none }

fn not_packed() -> Damaged { Damaged { reason: "it isn't a packed file" } }

// Returns the size of the header that a file starts with, given its first `prefix_bytes`.
pub fn size_from_prefix(prefix: [u8], file_size: Size) -> Size {
  if not begins_with_mark(prefix) { fail not_packed() }
  size = prefix.le_i64(mark_bytes) else fail cut_short()
  if not (prefix_bytes + 4 <= size <= file_size) { fail cut_short() }
  size
}

pub fn cut_short() -> Damaged { Damaged { reason: "it's shorter than its header says" } }

fn invalid() -> Damaged { Damaged { reason: "its header is damaged" } }

// Reads a whole header, and checks that the file is large enough for all that it describes.
pub fn decode(bytes: [u8], file_size: Size) -> Header {
  require bytes.size >= prefix_bytes + 4

  checked = bytes[..bytes.size - 4]
  if crc.crc32(0, checked) != bytes.load_le32(checked.size) { fail invalid() }
  format = format_of(bytes) else fail not_packed()
  header = read_header(checked[prefix_bytes..], format) catch cursor.Error(_) { fail invalid() }

  // The first tests keep the sums in `sections` from overflowing.
  least_row_bytes = header.fields.size
  if header.rows > file_size / least_row_bytes
      or header.fields.any(field => table_size(field.text_summary) > file_size)
      or header.sections().end > file_size {
    fail cut_short()
  }

  header
}

fn read_header(body: [u8], format: Format) -> Header {
  var input = cursor.new(body), fields = List<Field>()
  rows = read_size(edit input)
  plain_bytes = read_size(edit input)
  field_count = read_size(edit input)
  fingerprint: u64? = if format.has_fingerprint { input.le64() } else { none }
  for _ in 0..field_count { fields.push(read_field(edit input, format.keeps_text)) }
  if fields.is_empty() or not input.is_at_end() { fail invalid() }
  if fields.any(field => field.exceptions > rows) { fail invalid() }
  Header { format, fields, rows, plain_bytes, fingerprint }
}

fn read_size(edit input: Cursor) -> Size { Size.of(Int.wrap(input.le64())) else fail invalid() }

fn read_field(edit input: Cursor, keeps_text: Bool) -> Field {
  name: Text = input.length_prefixed().utf8() else fail invalid()
  tag = input.u8()
  notation: Notation = if tag == date_tag {
    :date
  } else {
    :number(Places.of(tag) else fail invalid())
  }

  exceptions = read_size(edit input)
  summary: TextSummary? = if keeps_text { read_text_summary(edit input) } else { none }
  Field {
    name,
    notation,
    encoding: read_encoding(edit input, summary),
    exceptions,
    text_summary: summary,
  }
}

fn read_text_summary(edit input: Cursor) -> TextSummary {
  least_places = Places.of(input.u8()) else fail invalid()
  count = read_size(edit input)
  rare = read_size(edit input)
  if rare > count { fail invalid() }
  TextSummary { least_places, count, rare, text_bytes: read_size(edit input) }
}

fn read_encoding(edit input: Cursor, summary: TextSummary?) -> Encoding {
  width_bytes = input.u8()
  width = Width.all.first_where(each => each.bytes == width_bytes) else fail invalid()
  kind = input.u8()
  first = Int.wrap(input.le64())
  second = Int.wrap(input.le64())
  match (kind, NarrowWidth.of(width)) {
    ('P', none) => :plain
    ('R', some(narrow)) => {
      :range(Range { width: narrow, base: first, step: Step.of(second) else fail invalid() })
    }
    ('M', some(narrow)) if summary is some(given) and given.usual() < capacity(narrow) => {
      range = Range { width: narrow, base: first, step: Step.of(second) else fail invalid() }
      :mixed(Mixed { range, text_count: given.usual() })
    }
    ('T', some(narrow)) if narrow is not :four and 0 <= first <= capacity(narrow) => {
      :listed(CodeTable.new(narrow, input.bytes(8 * first).load_le64s(bits => Int.wrap(bits))))
    }
    else => fail invalid()
  }
}
