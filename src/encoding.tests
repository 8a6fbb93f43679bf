test "a range subtracts its base and divides by its step" {
  prices = Encoding.range(Range { width: :one, base: 100, step: 5 })
  expect prices.encode(100) == 0 and prices.encode(115) == 3 and prices.encode(1365) == 253
  expect prices.encode(none) == 0xfe
  expect count_exceptions([prices], [95, 101, 100, none]) == [2]
}

test "the values whose codes would be the reserved ones are exceptions" {
  width = each(Width.one, Width.two, Width.four)
  counts = Encoding.range(Range { width, base: 0, step: 1 })
  expect counts.decode(counts.encode(capacity(width) - 1)) == :value(capacity(width) - 1)
  expect counts.encode(Int(width.missing)) == width.marker
  expect counts.encode(Int(width.marker)) == width.marker
}

test "a plain field holds every number but the two that look like its reserved codes" {
  for value in [0, -1, -2, Int.min_value(), Int.max_value()] {
    expect Encoding.plain.decode(Encoding.plain.encode(value)) == :value(value)
  }

  reserved = each(Width.eight.missing, Width.eight.marker)
  expect Encoding.plain.decode(Encoding.plain.encode(Int.wrap(reserved))) == :exception
}

test "a range may reach from one end of Int to the other" {
  wide = Encoding.range(Range { width: :one, base: Int.min_value(), step: Int.max_value() })
  expect wide.encode(Int.max_value() - 1) == 2
  expect wide.decode(2) == :value(Int.max_value() - 1)
  expect wide.decode(3) == :unused
}

test "a range holds every value on its steps" (range: Range, code: u32) {
  if code < capacity(range.width) and Int.of(range.base + i128(code) * range.step) is some(value) {
    expect Encoding.range(range).encode(value) == code
  }
}

test "a range with texts gives them its last codes" {
  mixed = Encoding.mixed(Mixed { range: Range { width: :one, base: 10, step: 2 }, text_count: 3 })
  cells: List<Int?> = [10, 510, 512, first_packed, first_packed + 2, first_packed + 3, none]
  expect cells.map(cell => mixed.encode(cell)) == [0, 250, 0xff, 251, 253, 0xff, 0xfe]
  expect mixed.decode(250) == :value(510) and mixed.decode(251) == :value(first_packed)
  expect count_exceptions([mixed], cells) == [2]
}

test "a code table holds just its own values" (values: Set<Int>, other: Int) {
  codes = Encoding.listed(CodeTable.new(:two, values.keys()))
  for position, value in values.keys() { expect codes.encode(value) == u64(position) }
  expect (codes.encode(other) == 0xffff) == not values.has(other)
  expect codes.decode(u64(values.size)) == :unused
}

test "a search for a value goes round the end of the hash slots" {
  slot_count = CodeTable.new(:one, []).slots.size
  at_the_end = List
    .filled_by(100_000, value => value)
    .filter(value => first_slot(value, slot_count) == slot_count - 1)

  codes = Encoding.listed(CodeTable.new(:one, copy at_the_end[..3]))
  expect at_the_end[..4].map(value => codes.encode(value)) == [0, 1, 2, 0xff]
}

test "a full code table stops short of the reserved codes" {
  width = each(Width.one, Width.two)
  values = List.filled_by(capacity(width), i => i << 40)
  codes = Encoding.listed(CodeTable.new(width, values))
  expect values.all(value => codes.decode(codes.encode(value)) == :value(value))
  expect codes.encode(values.size << 40) == width.marker
}

// Its claim would also allow a shortcut that always gave up.
test "counting takes its shortcut when a range holds both ends" {
  range = Range { width: :one, base: 10, step: 1 }
  expect range.holds_all(10, 263)
  expect not range.holds_all(9, 263) and not range.holds_all(10, 264)
}

test "counting agrees with encoding each cell" (range: Range, listed: Set<Int>, drawn: List<Int?>) {
  encodings = [Encoding.plain, :range(range), :listed(CodeTable.new(:two, listed.keys()))]
  extra: Int? = each(none, some(Int.wrap(Width.eight.missing)), some(Int.wrap(Width.eight.marker)))
  cells = drawn + [extra]
  for pick, count in count_exceptions(encodings, cells) {
    tried = encodings[pick]
    expect count == cells.count(cell => tried.decode(tried.encode(cell)) is :exception)
  }
}
