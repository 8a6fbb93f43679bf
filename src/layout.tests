fn or_plain(narrow: [Cost]) -> Costs { [Cost { width: :eight, side_bytes: 0 }] + narrow }

fn free(width: Width) -> Cost { Cost { width, side_bytes: 0 } }

expect RowLayout.new([:one, :four, :two, :four])
  == RowLayout { offsets: [10, 0, 8, 4], size: 12, padding: 1 }

test "fields are aligned, and don't overlap or leave the row" (widths: List<Width>) {
  row = RowLayout.new(widths)
  var is_used = List.filled(row.size, false)
  for field, width in widths {
    expect row.offsets[field] % width.bytes == 0 and row.size % width.bytes == 0
    for at in row.offsets[field]..row.offsets[field] + width.bytes {
      expect not is_used[at]
      is_used[at] = true
    }
  }

  expect is_used.count(used => not used) == row.padding
}

test "a field is narrowed only while its exceptions cost less than that saves" {
  expect choose([or_plain([Cost { width: :one, side_bytes: 699 }])], 100) == [1]
  expect choose([or_plain([Cost { width: :one, side_bytes: 700 }])], 100) == [0]
  expect choose([or_plain([Cost { width: :one, side_bytes: 701 }])], 100) == [0]
}

test "the plain layout is kept if padding would eat the saving" {
  expect choose([or_plain([]), or_plain([free(:one)])], 100) == [0, 0]
  expect choose([or_plain([]), or_plain([free(:four)]), or_plain([free(:four)])], 100) == [0, 1, 1]
}

test "space that would be padding is used to avoid exceptions" {
  counts = or_plain([Cost { width: :one, side_bytes: 10 }, free(:four)])
  expect choose([or_plain([free(:four)]), counts], 100) == [1, 2]
}

test "exceptions that cost more than their own field saves can still pay by removing padding" {
  costly = or_plain([Cost { width: :one, side_bytes: 900 }])
  expect choose([costly, or_plain([free(:one)])], 100) == [1, 1]
}

expect choose([or_plain([free(:one)])], 0) == [0]

type Few<T> = List<T> where it.size <= 4

// Tries every combination.
fn smallest_total(fields: [Costs], rows: Int, picked: [Cost]) -> Int {
  if picked.size < fields.size {
    totals = fields[picked.size].map(cost => smallest_total(fields, rows, picked + [cost]))
    return totals.min() else panic("a field has a cost")
  }

  var size = picked.sum(cost => cost.width.bytes)
  while picked.any(cost => size % cost.width.bytes != 0) { size += 1 }
  rows * size + picked.sum(cost => cost.side_bytes)
}

test "no combination is smaller than the one chosen" (drawn: Few<Few<(Width, u8)>>, rows: u8) {
  fields = drawn.map(costs => {
    or_plain(costs.map(((width, side_bytes)) => Cost { width, side_bytes }))
  })

  expect total_bytes(fields, choose(fields, rows), rows) == smallest_total(fields, rows, [])
}
