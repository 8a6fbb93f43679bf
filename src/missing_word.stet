// The word that's printed for a missing value.

pub const max_bytes = 32

// It can be printed as a cell without quotes.
pub type MissingWord { pub readonly bytes: List<u8> }

pub const empty = MissingWord { bytes: [] }

pub fn parse(typed: [u8]) -> MissingWord? {
  if typed.size > max_bytes or typed.utf8() is none { return none }
  if typed.any(byte => byte is ',' | '"' | '\r' | '\n') { return none }
  MissingWord { bytes: typed }
}

// A value has just been written from `start` on. If it looks like a missing one, this quotes it.
pub inline fn MissingWord.quote_lookalike(self, start: Size, edit out: List<u8>) {
  if out[start..] == @bytes {
    out.insert(start, '"')
    out.push('"')
  }
}
