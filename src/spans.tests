import ./calls { max_number }

test "spans agree with a plain list of ranges" (drawn: List<(u8, u8)>, first: u8, size: u8) {
  ranges = drawn.map(((start, length)) => (u32(start), u32(start) + u32(length % 8))).sorted()
  var spans = Spans()
  for (low, high) in ranges { spans.add(low, high) }

  last = u32(first) + u32(size % 8)
  expect spans.has_any(first, last) == ranges.any(((low, high)) => low <= last and first <= high)
}

test "ranges that touch are kept as one, up to the highest number" {
  var spans = Spans()
  for (first, last) in [(0, 3), (5, 5), (6, max_number), (6, max_number)] {
    spans.add(u32(first), u32(last))
  }

  expect spans.list == [Span { first: 0, last: 3 }, Span { first: 5, last: max_number }]
  expect spans.has_any(max_number, max_number) and not spans.has_any(4, 4)
}
