test "a value is any UTF-8 of up to 1,000 bytes, without CR or LF" {
  check(each("é".repeat(500), "", "\u{0}\t\",\u{feff}\u{2028}"))
  expect check("é".repeat(500) + "x") fails :too_long
  expect check(each("a\r", "\na")) fails :line_break
  expect check("é".bytes[..1]) fails :not_utf8
}
