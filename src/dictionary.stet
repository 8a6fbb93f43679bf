// A field's different texts, each with a position. They're kept end to end, since there may be
// millions.
import parallel
import splitmix
import xxh

// `slots` is a hash table of the positions, with linear probing. It's at least half empty.
pub type Dictionary { bytes: List<u8>, ends: List<Size>, slots: List<u32> }

const empty_slot: u32 = 0xffff_ffff

pub fn Dictionary.new() -> Dictionary { Dictionary { bytes: [], ends: [], slots: [empty_slot] } }

pub fn Dictionary.count(self) -> Size { @ends.size }

pub fn Dictionary.text_bytes(self) -> Size { @bytes.size }

pub inline fn Dictionary.text(self, position: Size) -> [u8] {
  @bytes[if position == 0 { 0 } else { @ends[position - 1] }..@ends[position]]
}

pub inline fn Dictionary.find(self, text: [u8]) -> Size? {
  // A text is never taken for another.
  claim if result is some(position) { position < @count() and @text(position) == text }

  var at = @first_slot(text)
  loop {
    position = @slots[at]
    if position == empty_slot { return none }
    if @text(position) == text { return Int(position) }
    at = @next_slot(at)
  }
}

// Returns false if the text was there already.
pub fn Dictionary.add(edit self, text: [u8]) -> Bool {
  if @find(text) is not none { return false }
  @push(text)
  if slots_for(@count()) > @slots.size {
    @index(2 * slots_for(@count()))
  } else {
    @place(@count() - 1)
  }

  true
}

pub fn Dictionary.add_all(edit self, more: Dictionary) {
  for position in 0..more.count() { _ = @add(more.text(position)) }
}

// Returns the same texts, with their positions in the order of their bytes.
pub fn Dictionary.sorted(take self) -> Dictionary {
  @slots = []
  var order = List.filled_by(@count(), position => u32(position))
  parallel.sort_with(edit order, (a, b) => @text(a) < @text(b))

  var in_order = Dictionary.new()
  in_order.bytes.reserve(@bytes.size)
  in_order.ends.reserve(order.size)
  for position in order { in_order.push(@text(position)) }
  in_order.index(slots_for(in_order.count()))
  in_order
}

fn Dictionary.push(edit self, text: [u8]) {
  @bytes.extend(text)
  @ends.push(@bytes.size)
}

fn Dictionary.index(edit self, slot_count: Size) {
  @slots = List.filled(slot_count, empty_slot)
  for position in 0..@count() { @place(position) }
}

fn Dictionary.place(edit self, position: Size) {
  require position < empty_slot

  var at = @first_slot(@text(position))
  while @slots[at] != empty_slot { at = @next_slot(at) }
  @slots[at] = u32(position)
}

inline fn Dictionary.first_slot(self, text: [u8]) -> Size {
  Int(hash(text).mul_high(u64(@slots.size)))
}

// Most labels are short, and their sizes come at random, so those take few branches here.
inline fn hash(text: [u8]) -> u64 {
  size = text.size
  if not (1 <= size <= 16) { return xxh.xxh64(text) }
  if size < 4 {
    return splitmix.mix(
      (u64(text[0]) << 24) | (u64(text[size / 2]) << 16) | (u64(text[size - 1]) << 8) | u64(size)
    )
  }

  inner = size / 8 * 4
  front = (u64(text.load_le32(0)) << 32) | u64(text.load_le32(inner))
  back = (u64(text.load_le32(size - 4)) << 32) | u64(text.load_le32(size - 4 - inner))
  splitmix.mix(splitmix.mix(front +% u64(size)) ^ back)
}

// A small table is mostly empty, so that a search nearly always ends at its first slot.
fn slots_for(count: Size) -> Size { max(2 * count + 1, min(16 * count, 1 << 16)) }

inline fn Dictionary.next_slot(self, at: Size) -> Size {
  if at + 1 < @slots.size { at + 1 } else { 0 }
}
