test "a word may have any ASCII but a comma, a double quote, CR or LF, and no stray byte" {
  for byte in 0..256 {
    typed = [u8('N'), u8(byte), u8('A')]
    if byte < 128 and not [44, 34, 13, 10].has(byte) {
      expect parse(typed)?.bytes == typed[..]
    } else {
      expect parse(typed) is none
    }
  }
}

test "a word's length is counted in bytes" {
  longest = each("x".repeat(32), "é".repeat(16))
  expect parse(longest)?.bytes == longest.bytes
  expect parse(longest + "x") is none
}
