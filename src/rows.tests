import ./encoding { CodeTable, Range }

fn field_of(encoding: Encoding) -> Field {
  Field { name: "", notation: :number(0), encoding, exceptions: 0 }
}

test "rows, worked by hand" {
  fields = [
    field_of(:listed(CodeTable.new(:one, [70, 80]))),
    field_of(:range(Range { width: :two, base: 100, step: 2 })),
  ]

  batch = Batch { rows: 3, columns: [[80, none, 255], [99, 616, none]] }
  encoded = pack(batch, fields, RowLayout.new([:one, :two]))
  expect encoded.bytes == [0xff, 0xff, 1, 0, 2, 1, 0xfe, 0, 0xfe, 0xff, 0xff, 0]
  expect encoded.entries == [Entry { cell: 1, value: 99 }, Entry { cell: 4, value: 255 }]
}

data Column { range: Range?, cells: [Int?; 4] }

test "unpacking undoes packing, however badly the encodings suit the cells" (columns: [Column; 3]) {
  fields = columns.map(column => {
    field_of(if column.range is some(range) { :range(range) } else { :plain })
  })

  batch = Batch { rows: 4, columns: columns.map(column => copy column.cells[..]) }
  expect round_trip(batch, fields) == batch
}

test "a code that stands for nothing is damage, and not a value" {
  stores = field_of(:listed(CodeTable.new(:one, [70, 1 << 40])))
  row = RowLayout.new([:one])
  elsewhere = Entry { cell: 1, value: 5 }
  expect unpack(
    BatchRows { bytes: [each(u8(2), 0xff)], entries: [elsewhere] },
    [stores],
    row,
  ) fails Damaged { .. }
  expect unpack(
    BatchRows { bytes: [1], entries: [] },
    [Field { ..stores, notation: :date }],
    row,
  ) fails Damaged { .. }
}
