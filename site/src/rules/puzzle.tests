fn answers_for(text: Str, culprit: Settings, flags: Flags = :shown) -> List<Text> {
  Puzzle(text.bytes, culprit, Settings {}).answers(flags).map(answer => answer.label())
}

test "every setting that fits is an answer" {
  expect answers_for("login:", Settings { baud: 4800 }) == ["4800 8N1"]
  expect answers_for("Hi", Settings { baud: 4800 }) == ["4800 8N1", "4800 8O1"]
  expect answers_for("out", Settings { baud: 19_200 }) == ["19200 8N1", "38400 8E1", "38400 8O1"]
}

test "the same letters with different flags are a different output" {
  expect answers_for("login:", Settings { parity: :even }) == ["9600 8E1"]
}

test "with the flags hidden, every setting that gives the same bytes is an answer" {
  expect answers_for("login:", Settings { parity: :even }, flags: :hidden)
    == ["9600 8N1", "9600 8E1", "9600 8O1"]
  expect answers_for("login:", Settings { baud: 4800 }, flags: :hidden) == ["4800 8N1"]
}

test "any message makes some puzzles, and each has an answer" (first: u8, rest: List<u8>) {
  puzzles = all_for([first] + rest[..min(rest.size, 4)], Settings {})
  expect puzzles.size >= 2 and puzzles.all(made => not made.answers(:shown).is_empty())
}

test "so do the longest messages, even of one character over and over" {
  text = each("語".repeat(28), " ".repeat(28), "U".repeat(28), "0123456789 abcdefghij ~!@#$%")
  puzzles = all_for(text.bytes, Settings {})
  expect puzzles.size >= 2
  for made in puzzles {
    expect made.shown.size > 0 and bytes_of(made.shown) != text.bytes
    expect not made.answers(:shown).is_empty()
  }
}

test "a sender whose bytes all arrive makes no puzzle, even if they are flagged" {
  answers = all_for("panic".bytes, Settings {}).flat_map(made => made.answers(:shown))
  expect Set.of(answers) == Set.of(offered.filter(guess => guess.baud != 9600))
}
