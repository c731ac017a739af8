test "arguments and the count may be left out" {
  expect parse_seen("7") == Seen { call: Call { number: 7 } }
  expect parse_seen("7 0x10 x25 # a note")
    == Seen { call: Call { number: 7, args: [16, 0, 0, 0, 0, 0] }, count: 25 }
  expect parse_seen("  # only a note") is none
}

test "any call reads back" (seen: Seen) {
  args = seen.call.args.map(arg => "{arg}").join(" ")
  expect parse_seen("{seen.call.number} {args} x{seen.count}") == seen
}

test "a damaged line is refused" {
  line =
    each("read", "x5", "1 -1", "1 x0", "1 x", "1 x2 3", "1 1 2 3 4 5 6 7", "1 x0x8000000000000000")
  expect parse_seen(line) fails _
}
