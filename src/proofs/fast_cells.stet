// Ties the arithmetic on words to the digits that they were loaded from.
part of fast_cells

spec fn byte_of(word: u64, k: Int) -> Int { Int((word >> (8 * k)) & 0xff) }

// The number whose digits are the word's bytes, from the lowest.
spec fn value_of_word(word: u64) -> Int {
  10_000_000 * byte_of(word, 0)
    + 1_000_000 * byte_of(word, 1)
    + 100_000 * byte_of(word, 2)
    + 10_000 * byte_of(word, 3)
    + 1000 * byte_of(word, 4)
    + 100 * byte_of(word, 5)
    + 10 * byte_of(word, 6)
    + byte_of(word, 7)
}

proof fn word_of_digits(text: [u8], at: Size, count: Int) {
  require at + 8 <= text.size, 1 <= count <= 8

  spec word = text.load_le64(at) ^ 0x3030_3030_3030_3030
  spec shifted = word <<% (64 - 8 * count)

  require every k in 0..8 {
    if k < count { byte_of(word, k) <= 9 }
  }

  claim notation.are_digits(text[at..at + count])
  claim every k in 0..8 { byte_of(shifted, k) <= 9 }
  claim value_of_word(shifted) == value_of_digits(text[at..at + count], 10)

  prove every k in 0..8 {
    if k < count { text[at + k] == '0' + byte_of(word, k) }
  }

  prove every k in 0..8 {
    byte_of(shifted, k) == if k < 8 - count { 0 } else { byte_of(word, k - (8 - count)) }
  }
}

proof fn fits_in_a_word(digits: [u8]) {
  require notation.are_digits(digits)
  claim if digits.size <= max_digits { value_of_digits(digits, 10) < 10_000_000_000_000_000_000 }
}

// The text has any sign before `start`, digits up to `point`, and then any fraction up to `end`.
proof fn number_was_read(
  text: [u8],
  at: Size,
  start: Size,
  point: Size,
  end: Size,
  places: Places,
  size: Int,
) {
  require at <= start < point <= end <= text.size, size <= Int.max_value()
  require start == at or (start == at + 1 and text[at] == '-' and size > 0)
  require end == point or (text[point] == '.' and point + 1 < end <= point + 1 + places)

  spec whole = text[start..point]
  spec fraction = text[min(point + 1, end)..end]

  require notation.are_digits(whole),
    notation.are_digits(fraction),
    whole.size == 1 or whole[0] != '0'
  require size
    == value_of_digits(whole, 10) * pow10(places)
      + value_of_digits(fraction, 10) * pow10(places - fraction.size)

  claim Notation.number(places).prints_like(if start == at { size } else { -size }, text[at..end])

  spec unscaled = value_of_digits(whole + fraction, 10)
  spec signed = if start == at { unscaled } else { -unscaled }
  notation.digits_join(whole, fraction)
  pow10_of_sum(fraction.size, places - fraction.size)
  notation.digits_spell(whole, fraction, signed)

  // The text spells the number at its own places, and the field may have more.
  prove notation.number_text(signed, fraction.size) == text[at..end]
  if fraction.size < places { notation.more_places(signed, fraction.size, places) }
}
