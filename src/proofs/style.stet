// Why it's enough to look at where a cell's point is.
part of style

spec fn shows_places(number: [u8], places: Int) -> Bool {
  if places == 0 {
    every byte in number { byte != '.' }
  } else {
    0 < places < number.size and number[number.size - places - 1] == '.'
  }
}

proof fn has_one_point(value: Int, places: Int) {
  require places >= 0

  spec text = notation.number_text(value, places)
  claim text.size > places
  claim every at in 0..text.size {
    (text[at] == '.') == (places > 0 and at == text.size - places - 1)
  }
}

// Both texts are the full one without some of its zeros, and they have as many places.
proof fn is_shortened_text(text: [u8], value: Int, places: Places, digits: Int, left: Places) {
  require Int.min_value() <= value <= Int.max_value()
  require Notation.number(places).prints_like(value, text), shows_places(text, left)
  require 0 < places, left <= places, value == digits * pow10(places - left)
  claim text == notation.number_text(digits, left)

  has_one_point(value, places)
  if left < places { notation.more_places(digits, left, places) }
}
