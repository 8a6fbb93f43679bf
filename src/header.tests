fn sample_header() -> Header {
  prices = Encoding.range(Range { width: :two, base: -5, step: 5 })
  stores = Encoding.listed(CodeTable.new(:one, [7, 1 << 40]))
  fields: List<Field> = [
    Field { name: "price", notation: :number(2), encoding: prices, exceptions: 3 },
    Field { name: "größe", notation: :number(0), encoding: stores, exceptions: 0 },
    Field { name: "", notation: :date, encoding: :plain, exceptions: 1 },
  ]

  Header { format: :numbers, fields, rows: 100, plain_bytes: 3000, fingerprint: 7 }
}

fn decode_file(bytes: [u8], file_size: Size) -> Header {
  size = size_from_prefix(bytes.first_items(prefix_bytes), file_size)
  decode(bytes.slice(0, size) else fail cut_short(), file_size)
}

fn text_header() -> Header {
  var fields = sample_header().fields.map(field => {
    Field {
      ..field,
      text_summary: TextSummary { least_places: 1, count: 67, rare: 2, text_bytes: 300 },
    }
  })

  range = Range { width: :two, base: -5, step: 5 }
  fields[0] = Field { ..fields[0], encoding: :mixed(Mixed { range, text_count: 65 }) }
  Header { ..sample_header(), format: :text, fields }
}

test "the fields' texts come between the header and the slot" {
  written = text_header()
  start = written.encode().size
  expect written.sections().text_tables.map(each => each.at - start) == [0, 332, 664]
  expect written.sections().slot.at == start + 996
  expect sample_header().sections().text_tables.is_empty()
}

test "a header reads back, unless its file is too short" {
  written = each(sample_header(), text_header())
  end = written.sections().end
  expect decode_file(written.encode(), end) == written
  expect decode_file(written.encode(), end - 1) fails Damaged { .. }
}

type DrawnEncoding = plain | range(Range) | listed(encoding.TableWidth, Set<Int>)

data DrawnField {
  name: Text,
  notation: Notation,
  drawn: DrawnEncoding,
  exceptions: u32,
  text_count: u16,
}

fn DrawnField.field(self, format: Format) -> Field {
  stored_as: Encoding = match @drawn {
    :plain => :plain
    :range(range) => :range(range)
    :listed(width, values) => {
      :listed(CodeTable.new(width, copy values.keys().first_items(capacity(width))))
    }
  }

  summary = TextSummary {
    least_places: 0,
    count: @text_count,
    rare: 0,
    text_bytes: 5 * Int(@text_count),
  }

  Field {
    name: @name,
    notation: @notation,
    encoding: stored_as,
    exceptions: @exceptions,
    text_summary: if format.keeps_text { summary } else { none },
  }
}

test "any header reads back" (
  first: DrawnField,
  more: List<DrawnField>,
  spare_rows: u32,
  plain_bytes: Size,
  format: Format,
  given: u64,
) {
  fields = ([first] + more).map(drawn => drawn.field(format))
  rows = (fields.map(field => field.exceptions).max() else 0) + spare_rows
  written = Header {
    format,
    fields,
    rows,
    plain_bytes,
    fingerprint: if format.has_fingerprint { given } else { none },
  }

  expect decode_file(written.encode(), written.sections().end) == written
}

test "a header with a full code table reads back" {
  width = each(Width.one, Width.two)
  var written = sample_header()
  written.fields[1].encoding =
    :listed(CodeTable.new(width, List.filled_by(capacity(width), i => -i)))
  expect decode_file(written.encode(), written.sections().end) == written
}

test "the rows start at a multiple of 8, after the side table" (exceptions: u8) {
  var written = sample_header()
  written.fields[0].exceptions = exceptions
  sections = written.sections()
  expect sections.rows_at % 8 == 0
  expect sections.side_at + (Int(exceptions) + 1) * 10 <= sections.rows_at
  expect sections.rows_at + 100 * 16 <= sections.end
}

test "a header with any byte changed is refused" {
  written = each(sample_header(), text_header())
  for at in 0..written.encode().size {
    var bytes = written.encode()
    bytes[at] ^= 0x10
    expect decode_file(bytes, 10_000) fails Damaged { .. }
  }
}

test "a changed magic number can't turn the checksums off" {
  var bytes = each(sample_header(), text_header()).encode()
  bytes[..mark_bytes].copy_from(Format.unchecked.mark)
  expect decode_file(bytes, 10_000) fails Damaged { .. }
}

test "a forged header with a good checksum doesn't cause a panic" (changes: List<(u8, u8)>) {
  var bytes = each(sample_header(), text_header()).encode()
  crc_at = bytes.size - 4
  for (at, byte) in changes.first_items(3) { bytes[Int(at) % crc_at] = byte }
  bytes.store_le32(crc_at, crc.crc32(0, bytes[..crc_at]))
  decoded = decode_file(bytes, 10_000) catch _ { return }
  expect decoded.sections().end <= 10_000
}
