test "a character has all the bytes that it takes to write it" {
  (text, size) = each(("c", 1), ("é", 2), ("e\u{301}", 3), ("🙂", 4), ("❤\u{fe0f}", 6), ("🇫🇷", 8))
  expect characters_of("a{text}")
    == [Character { label: "a", from: 0, to: 1 }, Character { label: text, from: 1, to: 1 + size }]
}

test "a character that can't be seen goes by its number" {
  expect characters_of("\u{a0}\u{202e}\u{3164}").map(character => character.label)
    == ["U+00A0", "U+202E", "U+3164"]
}

test "each byte is in exactly one character, whose label is its text or its number" (text: Text) {
  var covered = Text("")
  for character in characters_of(text) {
    own = text[character.from..character.to]
    expect character.label == own or character.label.starts_with("U+")
    covered.add(own)
  }

  expect covered == text
}
