test "a memo keeps answers until they get too heavy, and always keeps the newest" {
  var memo = Memo<Int, Text>()
  memo.put(1, "one", max_weight - 1)
  memo.put(2, "two", 1)
  expect memo.answers.keys() == [1, 2]

  memo.put(3, "three", 1)
  memo.put(4, "four", 1)
  expect memo.answers.keys() == [3, 4]

  memo.put(5, "five", max_weight + 1)
  expect memo.answers.keys() == [5]
}
