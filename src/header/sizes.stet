// What each part of a packed file should take, for the claims about sizes. These are counted from
// the format, and are kept apart from the constants of the code that the claims check.
part of header

// The mark, and the header's size.
const opening_bytes = 8 + 8

// The count of rows, the plain layout's size and the count of fields.
const counts_bytes = 8 + 8 + 8

// The CRC-32 that ends the header.
const closing_bytes = 4

// A field's notation and its count of exceptions, and its encoding's width, kind and two numbers.
const description_bytes = 1 + 8 + 1 + 1 + 2 * 8

// A field's least places, and its counts of texts, rare texts and their bytes.
const text_summary_bytes = 1 + 8 + 8 + 8

// The slot's CRC-32, and the file's size before the change.
const empty_slot_bytes = 4 + 8

// The room in the slot for a patch: its size, its offset, and the longest entry.
const patch_bytes = 1 + 8 + 15

// What's set aside so that the rows can start at a multiple of 8.
const alignment_bytes = 7

pub spec fn Header.widths(self) -> [Width] { @fields.map(field => field.encoding.width()) }

// The size of the packed file: the parts that no layout can change, the rows with their padding,
// the code tables and the side table.
pub spec fn Header.file_bytes(self) -> Int {
  fixed_bytes(@format, @fields.map(field => field.name), @rows)
    + @fields.sum(field => text_keeping_bytes(field.text_summary))
    + @rows * layout.padded_size(@widths())
    + @fields.sum(field => field.encoding.table_bytes())
    + @fields.sum(field => field.exceptions) * side_table.entry_bytes(@rows * @fields.size)
}

// The file is smaller than `plain_bytes`, or else it's that size and has the plain layout.
pub spec fn Header.is_no_larger_than_plain(self) -> Bool {
  @file_bytes() < @plain_bytes
    or (@file_bytes() == @plain_bytes and every field in @fields { field.encoding is :plain })
}

// The header without its code tables and texts, the slot, the seals, and the bytes that align the
// rows.
pub spec fn fixed_bytes(format: Format, names: [Text], rows: Int) -> Int {
  frame_bytes(format)
    + names.sum(name => field_bytes(name))
    + slot_bytes(format, names.size)
    + seals_bytes(format, rows, names.size)
    + alignment_bytes
}

// What it adds to keep a field's text: its part of the header, and its table of texts.
pub spec fn text_keeping_bytes(summary: TextSummary?) -> Int {
  summary_bytes(summary) + table_size(summary)
}

spec fn Header.encoded_bytes(self) -> Int {
  frame_bytes(@format)
    + @fields.sum(field => field_bytes(field.name))
    + @fields.sum(field => summary_bytes(field.text_summary))
    + @fields.sum(field => field.encoding.table_bytes())
}

// The header without its fields.
spec fn frame_bytes(format: Format) -> Int {
  opening_bytes + counts_bytes + fingerprint_bytes(format) + closing_bytes
}

spec fn fingerprint_bytes(format: Format) -> Int {
  if format.has_fingerprint { 8 } else { 0 }
}

// What a field takes in the header, without its code table and texts.
spec fn field_bytes(name: Str) -> Int {
  leb128.encoding(name.size).size + name.size + description_bytes
}

spec fn summary_bytes(summary: TextSummary?) -> Int {
  if summary is none { 0 } else { text_summary_bytes }
}

// An update may patch a code and an entry for each field, and one checksum.
spec fn slot_bytes(format: Format, field_count: Int) -> Int {
  empty_slot_bytes + patch_bytes * (2 * field_count + if format.has_checksums { 1 } else { 0 })
}

spec fn seals_bytes(format: Format, rows: Int, field_count: Int) -> Int {
  if format.has_checksums { checksums.bytes_for(rows, field_count) } else { 0 }
}

// Whether the parts are in order, and each has room for what the header says is in it.
pub spec fn Sections.suit(self, header: Header) -> Bool {
  @slot.at == header.encoded_bytes() + header.fields.sum(field => table_size(field.text_summary))
    and @slot.at + @slot.size == @seals_at
    and @seals_at + seals_bytes(header.format, header.rows, header.fields.size) == @side_at
    and @side_at + @side_entries * @entry.size() <= @rows_at
    and @rows_at + header.rows * @row.size <= @end
    and @row.has_room_for(header.widths())
    and @entry.size() == side_table.entry_bytes(header.rows * header.fields.size)
}
