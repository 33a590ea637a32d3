test "an entry that fits isn't cut, even to the last unit" {
  expect cut_of("a".repeat(24), 3, 3, "🇫🇷") is none
  expect cut_of("a".repeat(28), 3, 5, "🙂") is none
  expect cut_of("a".repeat(30), 30, 30, "") is none
}

test "an entry keeps the whole characters that fit, and none after the first that doesn't" {
  (entry, kept) = each(("abcd", "abc"), ("a🇫🇷b", "a"), ("👍🏽", ""), ("abe\u{301}", "ab"))
  tail = "z".repeat(24)
  expect cut_of("<-{tail}", 1, 2, entry) == Cut { head: "<{kept}", tail }
}

test "a line break counts as a space, unless it is at the end" {
  tail = "z".repeat(24)
  expect cut_of(tail, 0, 0, "a\r\nbc\r\n\n") is none
  expect cut_of(tail, 0, 0, "a\rb\nc") == Cut { head: "a b ", tail }
}

test "a caret inside an emoji leaves it whole" {
  caret = each(1..5)
  expect cut_of("I😀 serial consoles and UART", caret, caret, "x")
    == Cut { head: "I", tail: "😀 serial consoles and UART" }
}
