// The word that's printed for a missing value.

pub const max_bytes = 32

// It can be printed as a cell without quotes.
pub type MissingWord { pub readonly bytes: List<u8> }
  claim every byte in @bytes { byte is not ',' | '"' | '\r' | '\n' }

pub const empty = MissingWord { bytes: [] }

pub fn parse(typed: [u8]) -> MissingWord? {
  claim if result is some(word) { word.bytes == typed }
  claim (result is not none)
    == (typed.size <= 32
      and typed.utf8() is not none
      and not (typed.has(',') or typed.has('"') or typed.has('\r') or typed.has('\n')))

  if typed.size > max_bytes or typed.utf8() is none { return none }
  if typed.any(byte => byte is ',' | '"' | '\r' | '\n') { return none }
  MissingWord { bytes: typed }
}

// A value has just been written from `start` on. If it looks like a missing one, this quotes it.
pub inline fn MissingWord.quote_lookalike(self, start: Size, edit out: List<u8>) {
  require start <= out.size
  spec value = old out[start..]
  claim out == if value == @bytes { old out[..start] + ['"'] + value + ['"'] } else { old out }

  // No value is left looking like a missing one.
  claim out[start..] != @bytes

  if out[start..] == @bytes {
    out.insert(start, '"')
    out.push('"')
  }
}
