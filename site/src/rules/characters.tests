test "a character has all the bytes that it takes to write it" {
  (text, size) = each(("c", 1), ("é", 2), ("e\u{301}", 3), ("🙂", 4), ("❤\u{fe0f}", 6), ("🇫🇷", 8))
  expect characters_of("a{text}")
    == [Character { label: "a", from: 0, to: 1 }, Character { label: text, from: 1, to: 1 + size }]
}

test "a character that isn't drawn goes by its number" {
  expect characters_of("\u{a0}\u{202e}\u{3164}").map(character => character.label)
    == ["U+00A0", "U+202E", "U+3164"]
}

test "each byte is in exactly one character, whose label is its text or its number" (text: Text) {
  var covered = Text("")
  for character in characters_of(text) {
    own = text[character.from..character.to]
    expect character.label == own or character.label.starts_with("U+")
    covered.add(own)
  }

  expect covered == text
}

// Unicode's own lists of what isn't drawn, and the symbols whose picture is blank.
fn inkless_characters() -> List<Char> {
  var codes: List<Int> = [0x2800, 0xfffc, 0x13441, 0x13442, 0x16fe4, 0x1d159]
  for name in ["Default_Ignorable_Code_Point", "Cf", "Cc"] {
    ranges = unicode.property_ranges(name) else panic("there is no such property")
    for range in ranges.chunks(2) {
      for code in range[0]..=range[1] { codes.push(code) }
    }
  }

  codes.map(code => Char(code))
}

test "whatever leaves no ink goes by its number, wherever it is in a refused item" {
  (before, after) = each(("", "1C"), ("1C", ""), ("1", "C"), ("e\u{301}", ""), ("👨", "👩"))
  for inkless in inkless_characters() {
    number = Int(inkless).hex(4).upper_ascii()
    expect spell_out("{before}{inkless}{after}") == "{before}U+{number}{after}"
  }
}

test "spelling out puts spaces only between the parts of a character that has nothing drawn" {
  (text, spelled) = each(
    ("\u{200d}\u{fe0f}1C", "U+200D U+FE0F1C"),
    ("1C\u{200d}\u{fe0f}", "1CU+200DU+FE0F"),
    ("\u{2800}\u{200d}", "U+2800U+200D"),
    ("\u{200b}\u{200b}", "U+200BU+200B"),
  )
  expect spell_out(text) == spelled
}

test "a blank symbol is its own label, and goes by its number only when it's spelled out" {
  expect characters_of("\u{2800}")[0].label == "\u{2800}" and spell_out("\u{2800}") == "U+2800"
}
