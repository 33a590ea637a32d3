test "an entry that fits isn't cut, even to the last unit" {
  expect cut_of("a".repeat(24), 3, 3, "🇫🇷") is none
  expect cut_of("a".repeat(28), 3, 5, "🙂") is none
  expect cut_of("a".repeat(30), 30, 30, "") is none
}

test "an entry keeps the whole characters that fit, and none after the first that doesn't" {
  (entry, kept) = each(("abcd", "abc"), ("a🇫🇷b", "a"), ("👍🏽", ""), ("abe\u{301}", "ab"))
  tail = "z".repeat(24)
  expect cut_of("<-{tail}", 1, 2, entry) == Cut { head: "<{kept}", tail }
}

test "a line break counts as a space, unless it is at the end" {
  tail = "z".repeat(24)
  expect cut_of(tail, 0, 0, "a\r\nbc\r\n\n") is none
  expect cut_of(tail, 0, 0, "a\rb\nc") == Cut { head: "a b ", tail }
}

test "a caret inside an emoji leaves it whole" {
  caret = each(1..5)
  expect cut_of("I😀 serial consoles and UART", caret, caret, "x")
    == Cut { head: "I", tail: "😀 serial consoles and UART" }
}

test "an entry is refused if none of it fits, unless it replaces something" {
  full = "z".repeat(28)
  expect judge(full, 0, 1, "a", false) == :fits
  expect judge(full, 0, 0, "🙂", false) == :refused
  expect judge(full, 0, 1, "🙂", false) == :due(Cut { head: "", tail: full[1..] })
}

test "an input method's word is cut once, when the message is back within the limit" {
  tail = "z".repeat(27)
  var fit = judge(tail, 0, 0, "你好", true)
  expect fit.finish("你好{tail}") is none
  expect not fit.loses_text()
  expect fit.finish("你{tail}") == Cut { head: "你", tail }
  expect fit.loses_text() and fit.pending() is none
}
