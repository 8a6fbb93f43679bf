import ./encoding { CodeTable, Encoding, Range }

fn field_of(encoding: Encoding) -> Field {
  Field { name: "", notation: :number(0), encoding, exceptions: 0 }
}

test "rows, worked by hand" {
  fields = [
    field_of(:listed(CodeTable.new(:one, [70, 80]))),
    field_of(:range(Range { width: :two, base: 100, step: 2 })),
  ]

  batch = Batch { rows: 3, columns: [[80, none, 255], [99, 616, none]] }
  packed = pack(batch, fields, RowLayout.new([:one, :two]))
  expect packed.bytes == [0xff, 0xff, 1, 0, 2, 1, 0xfe, 0, 0xfe, 0xff, 0xff, 0]
  expect packed.exceptions == [Entry { cell: 1, value: 99 }, Entry { cell: 4, value: 255 }]
}
