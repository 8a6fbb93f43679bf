// Reads the usual cells of a CSV line eight bytes at a time. It gives up on anything else,
// including every mistake, and leaves that to the plain parser in notation.stet.
part proofs/fast_cells

import time
import ./notation { Notation, Places, powers_of_ten }

// This many bytes from the start of a cell may be looked at, even if it's shorter.
pub const lookahead = 64

// Any number with this many digits fits in a u64.
const max_digits = 19

// `end` is the offset just past what was read.
pub data Scanned { cell: Int?, end: Size }

// Reads the cell that starts at `at`. The caller has to check that a separator comes next.
pub inline fn scan(text: [u8], at: Size, written_as: Notation?) -> Scanned? {
  require at + lookahead <= text.size

  // It reads just what the plain parser would: text that the cell is printed like.
  claim if result is some(scanned) {
    at <= scanned.end <= text.size
      and notation.is_text_of(scanned.cell, written_as, text[at..scanned.end])
  }

  if text[at] != '"' { return scan_bare(text, at, written_as) }
  inside = try scan_bare(text, at + 1, written_as)
  if text[inside.end] == '"' { Scanned { ..inside, end: inside.end + 1 } } else { none }
}

pub inline fn scan_bare(text: [u8], at: Size, written_as: Notation?) -> Scanned? {
  claim if result is some(scanned) {
    at <= scanned.end <= text.size
      and notation.is_bare_text_of(scanned.cell, written_as, text[at..scanned.end])
  }

  // Every separator comes before the minus sign in ASCII.
  if text[at] < '-' { return Scanned { cell: none, end: at } }
  match try written_as {
    :number(places) => scan_number(text, at, places)
    :date => scan_date(text, at)
  }
}

inline fn scan_number(text: [u8], at: Size, places: Places) -> Scanned? {
  claim if result is some(scanned) {
    at <= scanned.end <= text.size
      and notation.is_bare_text_of(scanned.cell, some(:number(places)), text[at..scanned.end])
  }

  is_negative = text[at] == '-'
  start = at + Int(is_negative)
  (whole, digits) = scan_digits(text, start)
  if digits == 0 or digits + places > max_digits or ((text[start] == '0') & (digits > 1)) {
    return none
  }

  proof notation.is_power_of_ten(places)
  var size = whole, end = start + digits
  if places > 0 {
    size *= u64(powers_of_ten[places])
    if text[end] == '.' {
      (fraction, given) = scan_digits(text, end + 1)
      if given == 0 or given > places { return none }
      size += fraction * u64(powers_of_ten[places - given])
      end += 1 + given
    }
  }

  value = try Int.of(size)
  if is_negative & (value == 0) { return none }
  proof number_was_read(text, at, start, start + digits, end, places, value)
  Scanned { cell: if is_negative { -value } else { value }, end }
}

// Returns the value of a run of digits, and its length. It stops after 24, and the value of more
// than `max_digits` has wrapped.
inline fn scan_digits(text: [u8], at: Size) -> (u64, Size) {
  require at <= text.size
  claim at + result.1 <= text.size and notation.are_digits(text[at..at + result.1])
  claim if result.1 <= max_digits { result.0 == value_of_digits(text[at..at + result.1], 10) }

  var value = u64(0), count = 0
  for _ in 0..3 {
    // What has been counted is all digits, and `value` is their number until it wraps.
    invariant at + count <= text.size and notation.are_digits(text[at..at + count])
    invariant if count <= max_digits { value == value_of_digits(text[at..at + count], 10) }

    word = text.load_le64(at + count) ^ 0x3030_3030_3030_3030
    found = non_digits(word).trailing_zeros() / 8
    if found == 0 { break }
    proof word_of_digits(text, at + count, found)
    proof notation.is_power_of_ten(found)
    proof notation.digits_join(text[at..at + count], text[at + count..at + count + found])
    prove text[at..at + count + found]
      == text[at..at + count] + text[at + count..at + count + found]
    proof fits_in_a_word(text[at..at + count + found])
    value = value *% u64(powers_of_ten[found]) +% eight_digits(word <<% (64 - 8 * found))
    count += found
    if found < 8 { break }
  }

  (value, count)
}

// Sets the top bit of the first byte that's above 9, and of none before it.
inline fn non_digits(word: u64) -> u64 {
  claim every k in 0..8 {
    if k < result.trailing_zeros() / 8 { byte_of(word, k) <= 9 }
  } by bits

  ((word +% 0x7676_7676_7676_7676) | word) & 0x8080_8080_8080_8080
}

// Each byte is a digit from 0 to 9, and the lowest is the most significant.
inline fn eight_digits(word: u64) -> u64 {
  claim if every k in 0..8 { byte_of(word, k) <= 9 } { result == value_of_word(word) }

  pairs = ((word *% 10) +% (word >> 8)) & 0x00ff_00ff_00ff_00ff
  fours = ((pairs *% 100) +% (pairs >> 16)) & 0x0000_ffff_0000_ffff
  ((fours *% 10_000) +% (fours >> 32)) & 0xffff_ffff
}

inline fn scan_date(text: [u8], at: Size) -> Scanned? {
  claim if result is some(scanned) {
    at <= scanned.end <= text.size
      and notation.is_bare_text_of(scanned.cell, some(:date), text[at..scanned.end])
  }

  if text[at + 4] != '-' or text[at + 7] != '-' { return none }
  digits = u64(text.load_le32(at))
    | (u64(text.load_le16(at + 5)) << 32)
    | (u64(text.load_le16(at + 8)) << 48)

  word = digits ^ 0x3030_3030_3030_3030
  if non_digits(word) != 0 { return none }
  pairs = (word *% 10) +% (word >> 8)
  year = 100 * Int(u8.wrap(pairs)) + Int(u8.wrap(pairs >> 16))
  date = try time.Date.of(year, Int(u8.wrap(pairs >> 32)), Int(u8.wrap(pairs >> 48)))
  prove every k in 0..8 { byte_of(word, k) <= 9 }
  prove every k in 0..4 { text[at + k] == '0' + byte_of(word, k) }
  prove text[at + 5] == '0' + byte_of(word, 4) and text[at + 6] == '0' + byte_of(word, 5)
  prove text[at + 8] == '0' + byte_of(word, 6) and text[at + 9] == '0' + byte_of(word, 7)
  prove every k in 0..4 {
    byte_of(pairs, 2 * k) == 10 * byte_of(word, 2 * k) + byte_of(word, 2 * k + 1)
  } by bits

  prove time.parsed_date(text[at..at + 10]) == date
  proof time.date_text_round_trip(date, text[at..at + 10])
  Scanned { cell: date.day_number(), end: at + 10 }
}
