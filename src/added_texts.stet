// The texts that updates have added, which are among the additions and never change. Each is its
// size in 2 bytes and then its own bytes, cut into pieces the size of an entry and padded with
// zeros. A piece ends with a tag, where an entry has the top byte of its value. So damage to one
// can't hide where the next begins.
//
// The Int for such a text has the position of its first piece, and then its CRC-32. If the checksum
// were beside the text, then after a file had lost its end, a later text could take its place.
import crc
import ./header { Sections }
import ./journal { JournaledFile }
import ./side_table { Entry }
import ./texts { first_added, first_number, piece_tag }

// The additions are so many that an Int has no room for the next position.
pub data TooManyAdditions { most: Size }

const positions = (first_number - first_added) >> 32

pub fn is_piece(entry: Entry) -> Bool { u8(u64.wrap(entry.value) >> 56) == piece_tag }

fn pieces_of(text: [u8], piece_size: Size) -> List<u8> {
  var pieces = List<u8>()
  for part in concat([u16(text.size).le_bytes(), text]).chunks(piece_size - 1) {
    pieces.extend(part)
    pieces.grow_by(piece_size - 1 - part.size, 0)
    pieces.push(piece_tag)
  }

  pieces
}

// Returns the Int for a text, and puts it at the end of the additions unless they have it.
pub fn find_or_add(text: [u8], edit additions: List<u8>, piece_size: Size) -> Int {
  claim (old additions).is_prefix_of(additions)
  claim if succeeds { first_added <= result < first_number }

  pieces = pieces_of(text, piece_size)
  var at = 0
  while at < additions.size and not additions[at..].starts_with(pieces) { at += piece_size }
  if at / piece_size >= positions { fail TooManyAdditions { most: positions } }
  if at == additions.size { additions.extend(pieces) }
  first_added + ((at / piece_size) << 32) + crc.crc32(0, text)
}

// Returns none if the text is damaged or lost.
pub fn read(file: JournaledFile, sections: Sections, value: Int) -> List<u8>? {
  require first_added <= value < first_number

  piece_size = sections.entry.size()
  at = sections.end + ((value - first_added) >> 32) * piece_size
  if at >= file.size { return none }
  longest = (2 + texts.max_bytes).ceil_div(piece_size - 1) * piece_size
  var joined = List<u8>()
  for piece in file.read(at, min(longest, file.size - at)).chunks(piece_size) {
    joined.extend(piece.first_items(piece_size - 1))
  }

  text = try joined.slice(2, 2 + Int(try joined.le16(0)))
  if crc.crc32(0, text) == u32.wrap(value) { copy text } else { none }
}
