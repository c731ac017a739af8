test "each kind of event is read" {
  expect parse_event("start web-1") == Event { process: "web-1", action: :start }
  expect parse_event("attach 42 base.v2") == Event { process: "42", action: :attach("base.v2") }
  expect parse_event("replace a v1 v2") == Event { process: "a", action: :replace("v1", "v2") }
  expect parse_event("fork a b_c") == Event { process: "a", action: :fork("b_c") }
  expect parse_event("call a 9 0 0x10")
    == Event { process: "a", action: :call(Call { number: 9, args: [0, 16, 0, 0, 0, 0] }) }
  expect parse_event("exit a  # done") == Event { process: "a", action: :exit }
  expect parse_event("# nothing") is none
}

test "a damaged line is refused" {
  line =
    each("detach a p", "start", "start a b", "attach a ../p", "fork a", "call a", "call a 1 x2")
  expect parse_event(line) fails _
}

test "a replacement needs exactly two policies' names" {
  line = each("replace a", "replace a p", "replace a p q r", "replace a ../p q", "replace a p ../q")
  expect parse_event(line) fails _
}
