// The ways to store one field's values as codes of a fixed width.
//
// Every width sets two codes aside: one for a missing value, and the exception marker, which says
// that the value is in the side table. So any encoding can stand for any value, and a poor choice
// costs only space.
import splitmix
import ./texts { first_packed }

// A plain field uses all 64 bits, so its two reserved codes are also the bits of two numbers, which
// have to go to the side table. They're arbitrary, because real data often holds -1 and Int's ends.
pub table Width | bytes: Int | missing: u64          | marker: u64 {
  one           | 1          | 0xfe                  | 0xff
  two           | 2          | 0xfffe                | 0xffff
  four          | 4          | 0xffff_fffe           | 0xffff_ffff
  eight         | 8          | 0x80a5_a5a5_a5a5_a5a4 | 0x80a5_a5a5_a5a5_a5a5
}

pub type NarrowWidth = Width where it is not :eight
pub type Step = Int where it >= 1

// Returns how many ordinary values a narrow field can tell apart. Their codes start at 0.
pub fn capacity(width: NarrowWidth) -> Int { Int(width.missing) }

// Stores `base + code * step`.
pub data Range { width: NarrowWidth, base: Int, step: Step }

// Whether the value is a whole number of steps above the base, and few enough for the width.
spec fn Range.fits(self, value: Int) -> Bool {
  value >= @base and (value - @base) % @step == 0 and (value - @base) / @step < capacity(@width)
}

inline fn Range.code_of(self, value: Int) -> u64? {
  claim (result is not none) == @fits(value)
  claim if result is some(code) { code < @width.missing and @base + code * @step == value }

  if value < @base { return none }
  distance = u64(i128(value) - @base)
  if @step == 1 {
    return if distance < @width.missing { distance } else { none }
  }

  code = distance / u64(@step)
  if code < @width.missing and distance % u64(@step) == 0 { code } else { none }
}

fn Range.holds_all(self, low: Int, high: Int) -> Bool {
  claim every value: Int {
    if result and low <= value <= high { @fits(value) }
  }

  @step == 1 and @code_of(low) is not none and @code_of(high) is not none
}

fn Range.value_of(self, code: u64) -> Int? {
  if code < @width.missing { Int.of(i128(@base) + i128(code) * @step) } else { none }
}

// A range that gives up its last codes to its field's usual texts, one each.
pub data Mixed { range: Range, text_count: Size } where text_count < capacity(range.width)

// How many codes are left for numbers.
fn Mixed.room(self) -> Size { capacity(@range.width) - @text_count }

spec fn Mixed.fits(self, value: Int) -> Bool {
  first_packed <= value < first_packed + @text_count
    or (@range.fits(value) and (value - @range.base) / @range.step < @room())
}

inline fn Mixed.code_of(self, value: Int) -> u64? {
  claim (result is not none) == @fits(value)
  claim if result is some(code) { code < @range.width.missing and @value_of(code) == value }

  if value < first_packed + @text_count { return u64(@room() + (value - first_packed)) }
  code = try @range.code_of(value)
  if code < @room() { code } else { none }
}

fn Mixed.value_of(self, code: u64) -> Int? {
  if code < @room() { return @range.value_of(code) }
  if code < @range.width.missing { first_packed + (Int(code) - @room()) } else { none }
}

// A table for four bytes wouldn't be short.
pub type TableWidth = Width where it is :one | :two

// Stores a value's position in a list. `slots` is a hash table of the positions, with linear
// probing. It's mostly empty, so that a search nearly always ends at its first slot.
pub type CodeTable {
  pub readonly width: TableWidth,
  pub readonly values: List<Int>,
  slots: List<u16>,
} where values.size <= capacity(width)
  claim is_index(@slots, @values)

const empty_slot: u16 = 0xffff
const slots_per_value = 8

// Each slot is empty or has a position, and a search for each value gets to its position.
spec fn is_index(slots: [u16], values: [Int]) -> Bool {
  0 < slots.size <= Size.max_items()
    and (every slot in slots { slot == empty_slot or slot < values.size })
    and every position, value in values {
      any home in 0..slots.size {
        slots[home] == position and is_full_between(slots, first_slot(value, slots.size), home)
      }
    }
}

// Whether no slot is empty from `from` to just before `to`, going round the end if need be.
spec fn is_full_between(slots: [u16], from: Int, to: Int) -> Bool {
  every at in 0..slots.size {
    is_passed = if from <= to { from <= at < to } else { from <= at or at < to }
    if is_passed { slots[at] != empty_slot }
  }
}

pub fn CodeTable.new(width: TableWidth, take values: List<Int>) -> CodeTable {
  require values.size <= capacity(width)
  claim result.width == width and result.values == values

  var slots = List.filled(max(slots_per_value * values.size, 8192), empty_slot)
  for position, value in values {
    // Filling an empty slot can't cut short the search for an earlier value.
    invariant is_index(slots, values[..position])

    var at = first_slot(value, slots.size)
    while slots[at] != empty_slot {
      invariant is_full_between(slots, first_slot(value, slots.size), at)

      at = next_slot(at, slots.size)
    }

    slots[at] = u16(position)
  }

  CodeTable { width, values, slots }
}

inline fn first_slot(value: Int, slot_count: Size) -> Size {
  Int(splitmix.mix(u64.wrap(value)).mul_high(u64(slot_count)))
}

inline fn next_slot(at: Size, slot_count: Size) -> Size {
  if at + 1 < slot_count { at + 1 } else { 0 }
}

inline fn CodeTable.code_of(self, value: Int) -> u64? {
  claim if result is some(code) { code < @values.size and @values[Int(code)] == value }
  claim (result is not none) == @values.has(value)

  var at = first_slot(value, @slots.size)
  loop {
    invariant every home in 0..@slots.size {
      if @values.get(@slots[home]) == value
          and is_full_between(@slots, first_slot(value, @slots.size), home) {
        is_full_between(@slots, at, home)
      }
    }

    position = @slots[at]

    // An empty slot's number is past the end of any table.
    if (try @values.get(position)) == value { return u64(position) }
    at = next_slot(at, @slots.size)
  }
}

fn CodeTable.value_of(self, code: u64) -> Int? { @values.get(try Int.of(code)) }

pub type Encoding = plain | range(Range) | mixed(Mixed) | listed(CodeTable)

// What a code stands for. Only a damaged file has one that's `unused`.
pub type Meaning = value(Int) | missing | exception | unused

pub fn Encoding.width(self) -> Width {
  match self {
    :plain => :eight
    :range(range) => range.width
    :mixed(mixed) => mixed.range.width
    :listed(codes) => codes.width
  }
}

// Returns the space that the code table takes in a file.
pub fn Encoding.table_bytes(self) -> Int {
  if self is :listed(codes) { 8 * codes.values.size } else { 0 }
}

// Whether the value has a code of its own, and so stays out of the side table.
pub spec fn Encoding.fits(self, value: Int) -> Bool {
  match self {
    :plain => value != Int.wrap(Width.eight.missing) and value != Int.wrap(Width.eight.marker)
    :range(range) => range.fits(value)
    :mixed(mixed) => mixed.fits(value)
    :listed(codes) => codes.values.has(value)
  }
}

// Returns the code for a cell, which is the marker if its value has to go to the side table.
pub inline fn Encoding.encode(self, cell: Int?) -> u64 {
  // A code never stands for anything but the cell that it was made from.
  claim match @decode(result) {
    :value(value) => cell == value
    :missing => cell is none
    :exception => cell is not none
    :unused => false
  }

  // Only a value that doesn't fit goes to the side table.
  claim (result == @width().marker) == (cell is some(value) and not @fits(value))

  // A value that some code stands for never goes there.
  claim every code: u64 {
    if @decode(code) is :value(value) and cell == value { result != @width().marker }
  }

  // No bits are lost when the code is cut to its field's width.
  claim result < 1 << (8 * @width().bytes)

  width = @width()
  value = cell else return width.missing
  match self {
    :plain => if u64.wrap(value) == width.missing { width.marker } else { u64.wrap(value) }
    :range(range) => range.code_of(value) else width.marker
    :mixed(mixed) => mixed.code_of(value) else width.marker
    :listed(codes) => codes.code_of(value) else width.marker
  }
}

pub inline fn Encoding.decode(self, code: u64) -> Meaning {
  // The writer tests for the marker, and the reader for this case, so they have to agree.
  claim (result is :exception) == (code == @width().marker)

  if code == @width().marker { return :exception }
  if code == @width().missing { return :missing }
  found = match self {
    :plain => some(Int.wrap(code))
    :range(range) => range.value_of(code)
    :mixed(mixed) => mixed.value_of(code)
    :listed(codes) => codes.value_of(code)
  }

  if found is some(value) { :value(value) } else { :unused }
}

// How many of the cells have a value that doesn't fit. Those are the ones that get the marker.
pub spec fn Encoding.misfits(self, cells: [Int?]) -> Int {
  cells.count(cell => cell is some(value) and not @fits(value))
}

// Returns, for each encoding, how many of the cells would go to the side table.
pub fn count_exceptions(encodings: [Encoding], cells: [Int?]) -> List<Size> {
  claim result.size == encodings.size
  claim every pick, each in encodings { result[pick] == each.misfits(cells) }

  values = present_values(cells)
  var low = Int.max_value(), high = Int.min_value()
  for at, value in values {
    invariant every earlier in values[..at] { low <= earlier <= high }

    (low, high) = (min(low, value), max(high, value))
  }

  encodings.map(each => each.count_misfits(values, low, high))
}

fn present_values(cells: [Int?]) -> List<Int> {
  claim every each: Encoding {
    result.count(value => not each.fits(value)) == each.misfits(cells)
  }

  var values = List.filled(cells.size, 0), present = 0
  for cell in cells {
    // Missing values come at random, so this is written to need no branch.
    values[present] = cell else 0
    present += Int(cell is not none)
  }

  values.truncate(present)
  values
}

// Most of a field's encodings hold everything from its lowest value to its highest.
fn Encoding.count_misfits(self, values: [Int], low: Int, high: Int) -> Size {
  claim if every value in values { low <= value <= high } {
    result == values.count(value => not @fits(value))
  }

  match self {
    :plain if low > Int.wrap(Width.eight.marker) => 0
    :plain => values.count(value => @encode(value) == Width.eight.marker)
    :range(range) if range.holds_all(low, high) => 0
    :range(range) => values.count(value => range.code_of(value) is none)
    :mixed(mixed) => values.count(value => mixed.code_of(value) is none)
    :listed(codes) => values.count(value => codes.code_of(value) is none)
  }
}
