// A field's different texts, each with a position. They're kept end to end, since there may be
// millions.
import parallel
import xxh

// `slots` is a hash table of the positions, with linear probing. It's at least half empty.
pub type Dictionary { bytes: List<u8>, ends: List<Size>, slots: List<u32> }

const empty_slot: u32 = 0xffff_ffff

pub fn Dictionary.new() -> Dictionary { Dictionary { bytes: [], ends: [], slots: [empty_slot] } }

pub fn Dictionary.count(self) -> Size { @ends.size }

pub fn Dictionary.text_bytes(self) -> Size { @bytes.size }

pub inline fn Dictionary.text(self, position: Size) -> [u8] {
  @bytes[if position == 0 { 0 } else { @ends[position - 1] }..@ends[position]]
}

pub fn Dictionary.find(self, text: [u8]) -> Size? {
  // A text is never taken for another.
  claim if result is some(position) { position < @count() and @text(position) == text }

  var at = @first_slot(text)
  loop {
    position = @slots[at]
    if position == empty_slot { return none }
    if @text(position) == text { return Int(position) }
    at = @next_slot(at)
  }
}

// Returns false if the text was there already.
pub fn Dictionary.add(edit self, text: [u8]) -> Bool {
  if @find(text) is not none { return false }
  @push(text)
  if 2 * @count() > @slots.size { @index(4 * @count()) } else { @place(@count() - 1) }
  true
}

pub fn Dictionary.add_all(edit self, more: Dictionary) {
  for position in 0..more.count() { _ = @add(more.text(position)) }
}

// Returns the same texts, with their positions in the order of their bytes.
pub fn Dictionary.sorted(take self) -> Dictionary {
  @slots = []
  var order = List.filled_by(@count(), position => u32(position))
  parallel.sort_with(edit order, (a, b) => @text(a) < @text(b))

  var in_order = Dictionary.new()
  in_order.bytes.reserve(@bytes.size)
  in_order.ends.reserve(order.size)
  for position in order { in_order.push(@text(position)) }
  in_order.index(2 * in_order.count() + 1)
  in_order
}

fn Dictionary.push(edit self, text: [u8]) {
  @bytes.extend(text)
  @ends.push(@bytes.size)
}

fn Dictionary.index(edit self, slot_count: Size) {
  @slots = List.filled(slot_count, empty_slot)
  for position in 0..@count() { @place(position) }
}

fn Dictionary.place(edit self, position: Size) {
  require position < empty_slot

  var at = @first_slot(@text(position))
  while @slots[at] != empty_slot { at = @next_slot(at) }
  @slots[at] = u32(position)
}

inline fn Dictionary.first_slot(self, text: [u8]) -> Size {
  Int(xxh.xxh64(text).mul_high(u64(@slots.size)))
}

inline fn Dictionary.next_slot(self, at: Size) -> Size {
  if at + 1 < @slots.size { at + 1 } else { 0 }
}
