fn range_for(width: NarrowWidth, sample: [Int]) -> Range {
  for proposed in encodings_for(sample) {
    if proposed is :range(range) and range.width == width { return range }
  }

  panic("every width has a range")
}

fn exceptions(range: Range, sample: [Int]) -> Int {
  encoding.count_exceptions([:range(range)], sample.map(value => some(value)))[0]
}

fn tables_for(sample: [Int]) -> List<CodeTable> {
  encodings_for(sample).filter_map(each => if each is :listed(codes) { codes } else { none })
}

test "small numbers are stored as they are" {
  expect range_for(:one, [3, 9, 200]) == Range { width: :one, base: 0, step: 1 }
  expect range_for(:one, []) == Range { width: :one, base: 0, step: 1 }
  expect tables_for([3, 9, 200]).is_empty()
}

test "the base ignores outliers on both sides" {
  sample = [Int.min_value(), -5] + List.filled_by(254, i => 9000 + i) + [Int.max_value()]
  expect range_for(:one, sample) == Range { width: :one, base: 9000, step: 1 }
}

test "the step is found among many different strays" {
  sample = List.filled_by(5000, i => if i % 20 == 0 { 61 * i + 1 } else { 7 + 500 * (i % 251) })
  expect range_for(:one, sample) == Range { width: :one, base: 7, step: 500 }
}

test "the step is found when nearly every value is the same" {
  sample = List.filled(5000, 0) + List.filled_by(100, i => 1000 * i) + [12_345]
  expect range_for(:one, sample) == Range { width: :one, base: 0, step: 1000 }
}

test "a code table lists the commonest values, and a wider one comes only if it holds more" {
  few = List.filled_by(200, i => i.pow(8))
  expect tables_for(few).map(codes => codes.values) == [few]

  rare = List.filled_by(60, i => -(i + 1).pow(9))
  [short, long] = tables_for(rare + few + few) else panic("expected two tables")
  expect short.values[..200] == few and long.values.size == 260
}

test "values on one grid that a width can span have no exceptions" (range: Range, codes: [u32]) {
  sample = codes.filter_map(code => {
    Int.of(range.base + i128(Int(code) % capacity(range.width)) * range.step)
  })

  // Such a gap can't be a step, and its factors aren't searched for.
  if Set.of(sample).keys().sorted() is [low, high] and i128(high) - low > Int.max_value() {
    expect_short_table(low, high, sample)
    return
  }

  expect exceptions(range_for(range.width, sample), sample) == 0
}

fn expect_short_table(low: Int, high: Int, sample: [Int]) {
  expect tables_for(sample).map(codes => (codes.width, codes.values.sorted()))
    == [(:one, [low, high])]
}

test "two values that are further apart than any step get a code table" {
  expect_short_table(-2, Int.max_value(), [-2, Int.max_value()])
}

test "no base with a step of 1 holds more than the range that's proposed" (sample: List<Int>) {
  width = each(Width.one, Width.two, Width.four)
  fewest = exceptions(range_for(width, sample), sample)
  for base in sample {
    expect fewest <= exceptions(Range { width, base, step: 1 }, sample)
  }
}

test "numbers keep their range beside texts, even those that the sample missed" {
  numbers = List.filled_by(251, i => 9000 + 5 * i)
  sample = numbers + List.filled(500, texts.first_packed + 1)
  range = Range { width: :one, base: 9000, step: 5 }
  expect encodings_for(sample, 3).has(:mixed(Mixed { range, text_count: 3 }))

  widths = encodings_for(sample, 254).filter(each => each is :mixed(_)).map(each => each.width())
  expect widths == [:two, :four]
}

test "no encoding has a code for a text that isn't a usual one" (drawn: List<u8>, step: u8) {
  sample = drawn.map(number => texts.first_number + Int(number) * Int(step)) + [texts.first_packed]
  for proposed in encodings_for(sample, 1) {
    for value in [texts.first_packed + 1, texts.first_number - max(Int(step), 1)] {
      expect proposed is :plain or proposed.encode(value) == proposed.width().marker
    }
  }
}
