// The ways to store one field's values as codes of a fixed width.
//
// Every width sets two codes aside: one for a missing value, and the exception marker, which says
// that the value is in the side table. So any encoding can stand for any value, and a poor choice
// costs only space.

// A plain field uses all 64 bits, so its two reserved codes are also the bits of two numbers, which
// have to go to the side table. They're arbitrary, because real data often holds -1 and Int's ends.
pub table Width | bytes: Int | missing: u64          | marker: u64 {
  one           | 1          | 0xfe                  | 0xff
  two           | 2          | 0xfffe                | 0xffff
  four          | 4          | 0xffff_fffe           | 0xffff_ffff
  eight         | 8          | 0x80a5_a5a5_a5a5_a5a4 | 0x80a5_a5a5_a5a5_a5a5
}

pub type NarrowWidth = Width where it is not :eight
pub type Step = Int where it >= 1

// Returns how many ordinary values a narrow field can tell apart. Their codes start at 0.
pub fn capacity(width: NarrowWidth) -> Int { Int(width.missing) }

// Stores `base + code * step`.
pub data Range { width: NarrowWidth, base: Int, step: Step }

fn Range.code_of(self, value: Int) -> u64? {
  claim if result is some(code) { code < @width.missing and @base + code * @step == value }

  if value < @base { return none }
  distance = u64(i128(value) - @base)
  code = distance / u64(@step)
  if code < @width.missing and distance % u64(@step) == 0 { code } else { none }
}

fn Range.value_of(self, code: u64) -> Int? {
  if code < @width.missing { Int.of(i128(@base) + i128(code) * @step) } else { none }
}

// Stores a value's position in a list.
pub type CodeTable {
  pub readonly width: NarrowWidth,
  pub readonly values: List<Int>,
  positions: Map<Int, Size>,
} where values.size <= capacity(width)

pub fn CodeTable.new(width: NarrowWidth, take values: List<Int>) -> CodeTable {
  require values.size <= capacity(width)

  var positions = Map<Int, Size>()
  for position, value in values { positions[value] = position }
  CodeTable { width, values, positions }
}

fn CodeTable.code_of(self, value: Int) -> u64? {
  claim if result is some(code) { code < @values.size and @values[Int(code)] == value }

  position = try @positions.get(value)
  if @values[position] == value { u64(position) } else { none }
}

fn CodeTable.value_of(self, code: u64) -> Int? { @values.get(try Int.of(code)) }

pub type Encoding = plain | range(Range) | listed(CodeTable)

// What a code stands for. Only a damaged file has one that's `unused`.
pub type Meaning = value(Int) | missing | exception | unused

pub fn Encoding.width(self) -> Width {
  match self {
    :plain => :eight
    :range(range) => range.width
    :listed(codes) => codes.width
  }
}

// Returns the space that the code table takes in a file.
pub fn Encoding.table_bytes(self) -> Int {
  if self is :listed(codes) { 8 * codes.values.size } else { 0 }
}

// Returns the code for a cell, which is the marker if its value has to go to the side table.
pub fn Encoding.encode(self, cell: Int?) -> u64 {
  // A code never stands for anything but the cell that it was made from.
  claim match @decode(result) {
    :value(value) => cell == value
    :missing => cell is none
    :exception => cell is not none
    :unused => false
  }

  // No bits are lost when the code is cut to its field's width.
  claim result < 1 << (8 * @width().bytes)

  width = @width()
  value = cell else return width.missing
  match self {
    :plain => if u64.wrap(value) == width.missing { width.marker } else { u64.wrap(value) }
    :range(range) => range.code_of(value) else width.marker
    :listed(codes) => codes.code_of(value) else width.marker
  }
}

pub fn Encoding.decode(self, code: u64) -> Meaning {
  // The writer tests for the marker, and the reader for this case, so they have to agree.
  claim (result is :exception) == (code == @width().marker)

  if code == @width().marker { return :exception }
  if code == @width().missing { return :missing }
  found = match self {
    :plain => some(Int.wrap(code))
    :range(range) => range.value_of(code)
    :listed(codes) => codes.value_of(code)
  }

  if found is some(value) { :value(value) } else { :unused }
}

// Returns how many of the cells would go to the side table.
pub fn Encoding.count_exceptions(self, cells: [Int?]) -> Size {
  marker = @width().marker
  cells.count(cell => @encode(cell) == marker)
}
