// In a file that keeps text, each cell is still held as an Int. The lowest thirty-second of the
// Ints stand for texts, so a number that's among them is kept as a text too. By their top byte:
//
//   80        a position in the field's table of packed texts (text_table.stet)
//   81        never a cell's. It marks the pieces of a text among the additions
//   82 to 87  a text that an update added (added_texts.stet)

pub const max_bytes = 1000

pub const first_packed = Int.min_value()
pub const piece_tag: u8 = 0x81
pub const first_added = Int.min_value() + (2 << 56)
pub const first_number = Int.min_value() + (8 << 56)

// Why a cell or a value is refused.
pub table Flaw | message: Str {
  too_long     | "the value is longer than 1,000 bytes"
  not_utf8     | "the value isn't UTF-8"
  line_break   | "the value contains a CR or an LF"
  bare_quote   | "an unquoted cell contains a quote"
  after_quote  | "there's text after the closing quote"
  open_quote   | "the quote isn't closed on its line"
}

const line_breaks = ascii_set("\r\n")

pub fn check(value: [u8]) {
  if value.size > max_bytes { fail Flaw.too_long }
  if value.utf8() is none { fail Flaw.not_utf8 }
  if value.find_in(line_breaks) is not none { fail Flaw.line_break }
}
