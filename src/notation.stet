// How a field's values are written as text. Each is held as an Int, which for a decimal is a count
// of its last place, and for a date is a count of days from 1970-01-01.
part proofs/notation

import time

// An Int can hold 10^18, and no higher power.
pub const max_places = 18

pub type Places = Int where 0 <= it <= max_places
pub type Notation = number(Places) | date

// Why a cell's text can't be stored exactly.
pub table Misfit  | message: Str {
  unreadable      | "isn't a number or a date"
  respelled       | "wouldn't read back with its plus sign, minus zero or leading zero"
  too_large       | "doesn't fit in 64 bits at this field's number of decimal places"
  too_many_places | "has more decimal places than this field can keep"
  not_a_number    | "is a date, in a field of numbers"
  not_a_date      | "is a number, in a field of dates"
}

pub const powers_of_ten = List.filled_by(max_places + 1, places => 10.pow(places))

// The one way that a value is written.
pub spec fn Notation.spelling(self, value: Int) -> [u8] {
  match self {
    :date => time.date_text(time.date_of_epoch_day(value))
    :number(places) => number_text(value, places)
  }
}

pub spec fn number_text(value: Int, places: Int) -> [u8] {
  size = if value < 0 { -value } else { value }
  sign: [u8] = if value < 0 { ['-'] } else { [] }
  if places <= 0 { return sign + decimal(size) }
  sign + decimal(size / pow10(places)) + ['.'] + zero_padded(size % pow10(places), places)
}

// Whether the value is printed as this text, or as this text with zeros in the places that it
// lacks.
pub spec fn Notation.prints_like(self, value: Int, text: [u8]) -> Bool {
  @can_write(value)
    and (@spelling(value) == text
      or (self is :number(places)
        and any given in 0..places { @spelling(value) == text + zeros_between(given, places) }))
}

// Whether this is the text of the cell, with or without quotes. A missing value's is empty.
pub spec fn is_text_of(cell: Int?, written_as: Notation?, text: [u8]) -> Bool {
  is_bare_text_of(cell, written_as, text)
    or (text.size >= 2
      and text[0] == '"'
      and text[text.size - 1] == '"'
      and is_bare_text_of(cell, written_as, text[1..text.size - 1]))
}

pub spec fn is_bare_text_of(cell: Int?, written_as: Notation?, text: [u8]) -> Bool {
  value = cell else return text.size == 0
  written_as is some(known) and known.prints_like(value, text)
}

pub spec fn zeros_between(given: Int, places: Int) -> [u8] {
  zeros = repeated_byte('0', places - given)
  if given == 0 { ['.'] + zeros } else { zeros }
}

// Returns the notation that the text is in, and its value in that notation.
pub fn parse(text: [u8]) -> (Notation, Int) {
  // Text is accepted only if it's just what its value is printed as.
  claim if succeeds {
    result.0.can_write(result.1) and text == result.0.spelling(result.1)
  }

  // Whatever is printed is accepted, as the same value.
  claim every written_as: Notation {
    every value: Int {
      if written_as.can_write(value) and text == written_as.spelling(value) {
        succeeds and result == (written_as, value)
      }
    }
  } by {
    if written_as is :number(places) {
      parts_of_number(value, places)
    } else {
      time.date_round_trip_from_day(value)
      time.date_text_round_trip(time.date_of_epoch_day(value), text)
    }
  }

  if text.size == 10 and time.Date.parse(text) is some(date) {
    proof time.epoch_day_round_trip(date)
    return (:date, date.day_number())
  }

  is_negative = text.starts_with("-")
  has_plus = text.starts_with("+")
  (whole, after_point) = text[Int(is_negative or has_plus)..].cut('.')
  fraction = after_point else []
  if not is_digits(whole) or (after_point is not none and not is_digits(fraction)) {
    fail Misfit.unreadable
  }

  if has_plus or (whole.size > 1 and whole[0] == '0') { fail Misfit.respelled }
  places = Places.of(fraction.size) else fail Misfit.too_many_places
  size = concat([whole, fraction]).parse_digits_u64(10) else fail Misfit.too_large
  if is_negative and size == 0 { fail Misfit.respelled }
  value = Int.of(if is_negative { -i128(size) } else { i128(size) }) else fail Misfit.too_large
  prove text
    == (if is_negative { "-".bytes } else { "".bytes })
      + whole
      + (if places == 0 { "".bytes } else { ".".bytes + fraction })
  proof digits_spell(whole, fraction, value)
  (:number(places), value)
}

fn is_digits(text: [u8]) -> Bool { not text.is_empty() and text.all(byte => byte.is_digit()) }

// Returns the text's value in this notation. It may have fewer decimal places, but not more.
pub fn Notation.read(self, text: [u8]) -> Int {
  claim if succeeds { @prints_like(result, text) }
  claim every value: Int {
    if @can_write(value) and text == @spelling(value) { succeeds and result == value }
  }

  (written, value) = parse(text)
  match (self, written) {
    (:date, :date) => value
    (:date, :number(_)) => fail Misfit.not_a_date
    (:number(_), :date) => fail Misfit.not_a_number
    (:number(places), :number(given)) => {
      if given > places { fail Misfit.too_many_places }
      proof is_power_of_ten(places - given)
      proof if given < places { more_places(value, given, places) }
      value.checked_mul(powers_of_ten[places - given]) else fail Misfit.too_large
    }
  }
}

// Returns the notation that a field needs once it has a value in `next`. Dates and numbers don't
// mix, so the earlier one stays, and refuses the other when it's read.
pub fn widen(so_far: Notation?, next: Notation) -> Notation {
  match (so_far else next, next) {
    (:number(places), :number(more)) => :number(max(places, more))
    (earlier, _) => earlier
  }
}

pub fn Notation.can_write(self, value: Int) -> Bool {
  self is :number(_) or time.DayNumber.of(value) is not none
}

pub fn Notation.write(self, value: Int, edit out: List<u8>) {
  require @can_write(value)
  claim out == old out + @spelling(value)

  match self {
    :date => out.extend("{time.Date.from_day_number(value)}")
    :number(0) => out.extend_number(value, 10)
    :number(places) => {
      unit = powers_of_ten[places]
      proof is_power_of_ten(places)
      proof unit_keeps_zeros((value % unit).abs(), places)
      if value < 0 { out.push('-') }
      out.extend_number((value / unit).abs(), 10)

      // Adding a unit keeps the fraction's leading zeros, and its 1 holds the place of the point.
      point_at = out.size
      out.extend_number(unit + (value % unit).abs(), 10)
      out[point_at] = '.'
    }
  }
}

pub fn Notation.format(self, value: Int) -> Text {
  require @can_write(value)

  var out = List<u8>()
  @write(value, edit out)
  out.into_text_lossy()
}
