test "a number reads back in every base" (number: u64) {
  expect parse_number("{number}") == number
  expect parse_number("0x{number.hex(1)}") == number
  expect parse_number("0o{number.to_radix(8, 1)}") == number
  expect parse_number("0b{number.to_radix(2, 1)}") == number
}

test "a number has at most 64 bits, and a call number 32" {
  expect parse_number("18446744073709551615") == u64.max_value()
  expect parse_number("18446744073709551616") is none
  expect parse_number("0x10000000000000000") is none
  expect parse_call_number("4294967295") == u32.max_value()
  expect parse_call_number("4294967296") is none
}

test "what's not plainly a number is refused" {
  expect parse_number(each("", "0x", "0644", "-1", "+1", "1a", "0b2", "0o8", "1_0")) is none
}

test "words end at blanks and at a comment" {
  var words = Words("\t a  bc#d e")
  expect not words.eat("bc") and words.eat("a") and not words.eat("b") and words.eat("bc")
  expect words.is_done()
}
