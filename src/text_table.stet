// The texts that a field was packed with, which never change. They're in two runs, the usual ones
// and then the rare ones that the sample missed. Each run is sorted by its bytes, so that an update
// can find a text without reading them all. A text comes after its size, in LEB128. Then there's a
// seal for each block of 64:
//
//   4 bytes  a CRC-32 of the seal's own offset in the file, as 8 bytes, and then of the block. It
//            starts from the file's seed (header.stet)
//   4 bytes  the block's size
//   8 bytes  how many bytes come before the block in the table
//
// The offset is in the checksum so that a seal in the wrong place can't give another block's texts.
import crc
import cursor
import leb128
import ./dictionary { Dictionary }
import ./journal { JournaledFile }

pub const block_texts = 64
const seal_bytes = 16

// `count` includes the rare texts, and `text_bytes` leaves out the seals.
pub data TextTable { at: Size, count: Size, rare: Size, text_bytes: Size, seed: u32 }
  where rare <= count

// A block doesn't match its seal.
pub data DamagedBlock {}

pub fn size_for(count: Size, text_bytes: Size) -> Int {
  text_bytes + seal_bytes * count.ceil_div(block_texts)
}

pub fn text_bytes_for(texts: Dictionary) -> Size {
  var total = 0, stored = List<u8>()
  for position in 0..texts.count() {
    stored.clear()
    leb128.put(edit stored, u64(texts.text(position).size))
    total += stored.size + texts.text(position).size
  }

  total
}

pub fn TextTable.block_count(self) -> Size { @count.ceil_div(block_texts) }

fn TextTable.seal_at(self, block: Size) -> Size { @at + @text_bytes + block * seal_bytes }

fn TextTable.checksum(self, block: Size, bytes: [u8]) -> u32 {
  crc.crc32(crc.crc32(@seed, u64(@seal_at(block)).le_bytes()), bytes)
}

pub fn TextTable.write<E>(self, texts: Dictionary, add: fn([u8]) fails E) {
  var seals = List<u8>(), before = 0
  for block in 0..@block_count() {
    var bytes = List<u8>()
    for position in block * block_texts..min((block + 1) * block_texts, @count) {
      cursor.put_length_prefixed(edit bytes, texts.text(position))
    }

    add(bytes)
    seals.put_le32(@checksum(block, bytes))
    seals.put_le32(u32(bytes.size))
    seals.put_le_i64(before)
    before += bytes.size
  }

  add(seals)
}

// Texts that matched their checksum, end to end.
pub type Block { bytes: List<u8>, bounds: List<u32> }

pub inline fn Block.text(self, index: Size) -> [u8] { @bytes[@bounds[index]..@bounds[index + 1]] }

// Returns none if the block is damaged.
pub fn TextTable.read_block(self, file: JournaledFile, number: Size) -> Block? {
  seal = file.read(@seal_at(number), seal_bytes)
  size = Int(seal.load_le32(4))
  before = try Size.of(Int.wrap(seal.load_le64(8)))
  if before + size > @text_bytes { return none }
  bytes = file.read(@at + before, size)
  if @checksum(number, bytes) != seal.load_le32(0) { return none }
  split(bytes, min(block_texts, @count - number * block_texts)) catch cursor.Error(_) { none }
}

fn split(bytes: [u8], count: Size) -> Block? {
  var input = cursor.new(bytes), block = Block { bytes: [], bounds: [0] }
  block.bytes.reserve(bytes.size)
  block.bounds.reserve(count)
  for _ in 0..count {
    block.bytes.extend(input.length_prefixed())
    block.bounds.push(u32(block.bytes.size))
  }

  if input.is_at_end() { block } else { none }
}

// Returns the text's position, if the table has it.
pub fn TextTable.find(self, file: JournaledFile, text: [u8]) -> Size? {
  for (from, to) in [(0, @count - @rare), (@count - @rare, @count)] {
    position = from + (to - from).partition_point(index => @read(file, from + index) < text)
    if position < to and @read(file, position) == text { return position }
  }

  none
}

fn TextTable.read(self, file: JournaledFile, position: Size) -> List<u8> {
  block = @read_block(file, position / block_texts) else fail DamagedBlock {}
  copy block.text(position % block_texts)
}
