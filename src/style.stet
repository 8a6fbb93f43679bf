// How a field's numbers or dates are written, where cells are kept as written. A cell is held as a
// number only if its field's style would print just that text, and any other is held as a text.
part proofs/style

import ./fast_cells { Scanned }
import ./notation { Notation, Places }
import ./texts

// Zeros at the end of a fraction are left out, down to `least_places`. So one style can have 19.99
// along with 19.9 and 20, as R writes them, or with 19.9 and 20.0, or with 19.90 and 20.00.
pub data Style { notation: Notation, least_places: Places }

// The one way that a value is written.
pub spec fn Style.spelling(self, value: Int) -> [u8] {
  :number(places) = @notation else return @notation.spelling(value)
  (digits, left) = shortened(value, places, @least_places)
  notation.number_text(digits, left)
}

spec fn shortened(value: Int, places: Int, least_places: Int) -> (Int, Int) {
  decreases places

  if places > max(least_places, 0) and value % 10 == 0 {
    shortened(value / 10, places - 1, least_places)
  } else {
    (value, places)
  }
}

// Whether a cell is printed as just this text, and can't be taken for one that stands for a text.
pub spec fn Style.prints_as(self, cell: Int?, text: [u8]) -> Bool {
  value = cell else return text.size == 0
  value >= texts.first_number and @notation.can_write(value) and @spelling(value) == text
}

// Returns the same number without the zeros that are left out.
inline fn shorten(value: Int, places: Places, least_places: Places) -> (Int, Places) {
  claim result.0 == shortened(value, places, least_places).0
  claim result.1 == shortened(value, places, least_places).1
  claim result.1 <= places and value == result.0 * pow10(places - result.1)

  var digits = value, left: Places = places
  while left > least_places and digits % 10 == 0 {
    digits /= 10
    left -= 1
  }

  (digits, left)
}

pub inline fn Style.write(self, value: Int, edit out: List<u8>) {
  require @notation.can_write(value)
  claim out == old out + @spelling(value)

  :number(places) = @notation else return @notation.write(value, edit out)
  (digits, left) = shorten(value, places, @least_places)
  Notation.number(left).write(digits, edit out)
}

pub fn Style.format(self, value: Int) -> Text {
  require @notation.can_write(value)

  var out = List<u8>()
  @write(value, edit out)
  out.into_text_lossy()
}

// Reads the cell that starts at `at`, if it's empty or in this style. The caller has to check that
// a separator comes next.
pub inline fn Style.scan(self, text: [u8], at: Size) -> Scanned? {
  require at + fast_cells.lookahead <= text.size

  // A cell is held as a number only if it will be printed as it was written, apart from its quotes.
  claim if result is some(scanned) {
    at <= scanned.end <= text.size
      and if text[at] == '"' {
        at + 2 <= scanned.end
          and text[scanned.end - 1] == '"'
          and @prints_as(scanned.cell, text[at + 1..scanned.end - 1])
      } else {
        @prints_as(scanned.cell, text[at..scanned.end])
      }
  }

  is_quoted = text[at] == '"'
  start = at + Int(is_quoted)
  scanned = try @scan_bare(text, start)
  if is_quoted and text[scanned.end] != '"' { return none }
  Scanned { ..scanned, end: scanned.end + Int(is_quoted) }
}

inline fn Style.scan_bare(self, text: [u8], at: Size) -> Scanned? {
  claim if result is some(scanned) {
    at <= scanned.end <= text.size and @prints_as(scanned.cell, text[at..scanned.end])
  }

  scanned = try fast_cells.scan_bare(text, at, @notation)
  value = scanned.cell else return scanned
  if value < texts.first_number { return none }
  if @notation is :number(places) and places > 0 {
    (_, left) = shorten(value, places, @least_places)
    if not has_places(text[at..scanned.end], left) { return none }
    proof is_shortened_text(
      text[at..scanned.end],
      value,
      places,
      shorten(value, places, @least_places).0,
      left,
    )
  }

  scanned
}

inline fn has_places(number: [u8], places: Places) -> Bool {
  claim result == shows_places(number, places)

  if places == 0 { not number.has('.') } else { number.get(number.size - places - 1) == '.' }
}

// Returns the number or date that's printed as just this text.
pub fn Style.read(self, text: [u8]) -> Int? {
  claim if result is not none { @prints_as(result, text) }

  scanned = try @scan_bare(concat([text, [u8(0); fast_cells.lookahead]]), 0)
  if scanned.end == text.size { scanned.cell } else { none }
}

// All that decides which styles a number is in.
data Shape { whole_digits: Size, places: Places, ends_in_zero: Bool }

fn Shape.is_in(self, places: Places, least_places: Places) -> Bool {
  has_room = @places == places or (@places < places and @whole_digits + places <= 18)
  has_room and (@places == least_places or (@places > least_places and not @ends_in_zero))
}

// Finds the style that most of a field's cells are in. A poor one costs only space.
pub type Poll { dates: Size = 0, numbers: Map<Shape, Int> = Map() }

pub fn Poll.new() -> Poll { Poll {} }

pub fn Poll.add(edit self, text: [u8]) {
  (written_as, _) = notation.parse(text) catch _ { return }
  match written_as {
    :date => @dates += 1
    :number(places) => {
      whole_digits = text.count(byte => byte.is_digit()) - places
      @numbers.increment(Shape { whole_digits, places, ends_in_zero: text.ends_with("0") })
    }
  }
}

// A tie goes to the fewest places.
pub fn Poll.winner(self) -> Style {
  var best = Style { notation: :number(0), least_places: 0 }, most = 0
  shapes = @numbers.entry_list()
  seen = Set.of(shapes.map(shape => shape.key.places)).keys().sorted()
  for count, places in seen {
    for least_places in seen[..=count] {
      votes =
        shapes.sum(shape => if shape.key.is_in(places, least_places) { shape.value } else { 0 })
      if votes > most {
        (best, most) = (Style { notation: :number(places), least_places }, votes)
      }
    }
  }

  if @dates > most { Style { notation: :date, least_places: 0 } } else { best }
}
