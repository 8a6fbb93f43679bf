import ./encoding { Range }
import ./header { Field }

fn header_of(rows: Size, field_count: Size) -> Header {
  fields = List.filled_by(field_count, index => Field {
    name: "{index}",
    notation: :number(0),
    encoding: :range(Range { width: :one, base: 0, step: 1 }),
    exceptions: 1,
  })

  Header { format: :numbers, fields, rows, plain_bytes: 0, fingerprint: 7 }
}

test "patches, worked by hand" {
  file_header = header_of(3, 5)
  sections = file_header.sections()
  target = Target { header: file_header, sections, row: 2, file_size: sections.end + 9 }
  patches = target.patches([
    Assignment { field: 4, cell: 7, entry_at: sections.end },
    Assignment { field: 0, cell: 256, entry_at: none },
    Assignment { field: 1, cell: 257, entry_at: sections.side_at },
    Assignment { field: 2, cell: 258, entry_at: none },
    Assignment { field: 3, cell: none, entry_at: none },
  ])

  row_at = sections.rows_at + 10
  expect patches == [
    Patch { at: row_at + 4, bytes: [7] },
    Patch { at: row_at, bytes: [0xff] },
    Patch { at: sections.end + 9, bytes: [10, 0, 1, 0, 0, 0, 0, 0, 0] },
    Patch { at: row_at + 1, bytes: [0xff] },
    Patch { at: sections.side_at, bytes: [11, 1, 1, 0, 0, 0, 0, 0, 0] },
    Patch { at: row_at + 2, bytes: [0xff] },
    Patch { at: sections.end + 18, bytes: [12, 2, 1, 0, 0, 0, 0, 0, 0] },
    Patch { at: row_at + 3, bytes: [0xfe] },
  ]
}

test "the last cell of a hundred million rows of 43 fields is updated in its own place" {
  file_header = header_of(100_000_000, 43)
  sections = file_header.sections()
  target = Target { header: file_header, sections, row: 99_999_999, file_size: sections.end }
  expect target.patches([Assignment { field: 42, cell: 256, entry_at: none }]) == [
    Patch { at: sections.rows_at + 4_299_999_999, bytes: [0xff] },
    Patch { at: sections.end, bytes: [0xff, 0xca, 0x4c, 0x00, 0x01, 0, 1, 0, 0, 0, 0, 0, 0] },
  ]
}
