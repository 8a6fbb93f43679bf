// Facts about decimal digits, for the claims on `parse` and `write`.
part of notation

pub proof fn is_power_of_ten(places: Places) { claim powers_of_ten[places] == pow10(places) }

pub spec fn are_digits(text: [u8]) -> Bool {
  every byte in text { '0' <= byte <= '9' }
}

pub proof fn digits_join(high: [u8], low: [u8]) {
  claim value_of_digits(high + low, 10)
    == value_of_digits(high, 10) * pow10(low.size) + value_of_digits(low, 10)

  if low.size > 0 { digits_join(high, low[..low.size - 1]) }
}

pub proof fn digits_are_below(digits: [u8]) {
  require are_digits(digits)
  claim value_of_digits(digits, 10) < pow10(digits.size)
}

// Padding a number to the length of its digits gives those digits back.
proof fn digits_are_padded(digits: [u8]) {
  require are_digits(digits), digits.size > 0
  claim zero_padded(value_of_digits(digits, 10), digits.size) == digits

  if digits.size > 1 and digits[0] == '0' {
    digits_are_padded(digits[1..])
    digits_join(digits[..1], digits[1..])
  }
}

// The digits of a number with no leading zero, and with or without a fraction, are how it's
// written.
pub proof fn digits_spell(whole: [u8], fraction: [u8], value: Int) {
  require are_digits(whole),
    are_digits(fraction),
    whole.size == 1 or (whole.size > 1 and whole[0] != '0')
  require (if value < 0 { -value } else { value }) == value_of_digits(whole + fraction, 10)
  claim number_text(value, fraction.size)
    == (if value < 0 { "-".bytes } else { "".bytes })
      + whole
      + (if fraction.size == 0 { "".bytes } else { ".".bytes + fraction })

  one_decimal(whole)
  digits_join(whole, fraction)
  digits_are_below(fraction)
  if fraction.size > 0 { digits_are_padded(fraction) }
}

proof fn unit_keeps_zeros(fraction: Int, places: Int) {
  require places > 0, 0 <= fraction < pow10(places)
  decreases places
  claim decimal(pow10(places) + fraction) == ['1'] + zero_padded(fraction, places)

  if places > 1 { unit_keeps_zeros(fraction / 10, places - 1) }
}

proof fn one_more_place(value: Int, places: Int) {
  require places >= 0
  claim number_text(10 * value, places + 1)
    == number_text(value, places) + zeros_between(places, places + 1)

  spec size = if value < 0 { -value } else { value }
  prove 10 * size / pow10(places + 1) == size / pow10(places)
}

pub proof fn more_places(value: Int, given: Int, places: Int) {
  require 0 <= given < places
  decreases places
  claim number_text(value * pow10(places - given), places)
    == number_text(value, given) + zeros_between(given, places)

  one_more_place(value * pow10(places - 1 - given), places - 1)
  if given < places - 1 { more_places(value, given, places - 1) }
}

// What `parse` finds in a number that was written.
proof fn parts_of_number(value: Int, places: Places) {
  require Int.min_value() <= value <= Int.max_value()

  spec size = if value < 0 { -value } else { value }
  spec whole = decimal(size / pow10(places))
  spec fraction = if places == 0 { "".bytes } else { zero_padded(size % pow10(places), places) }
  spec text = number_text(value, places)
  claim are_digits(whole) and are_digits(fraction) and fraction.size == places
  claim whole.size == 1 or (whole.size > 1 and whole[0] != '0')
  claim value_of_digits(whole + fraction, 10) == size
  claim text.size > 0 and (text[0] == '-') == (value < 0) and text[0] != '+'
  claim text[Int(value < 0)..].cut('.').0 == whole
  claim if places == 0 {
    text[Int(value < 0)..].cut('.').1 is none
  } else {
    text[Int(value < 0)..].cut('.').1 is some(after) and after == fraction
  }

  claim time.parsed_date(text) is none

  decimal_back(size / pow10(places))
  digits_join(whole, fraction)
  if places > 0 { number_reads_back(size % pow10(places), places) }
}
