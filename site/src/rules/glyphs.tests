fn shown(bytes: [u8]) -> Text { glyphs_of(bytes).map(glyph => glyph.text).join("") }

test "text in any script shows as it was typed" {
  text = each("", "Hello, world!", "naïve café", "你好 🙂", "a\tb\u{200f}")
  expect shown(text.bytes) == text
}

test "broken UTF-8 gets pictures" { expect shown(['A', 0xe4, 0xbd, 'B', 0xff]) == "AΣ╜B▯" }

test "control bytes and those outside ASCII have pictures for labels" {
  bytes: List<u8> = [0, 10, 'A', 0x7f, 0xe2, 0x80, 0xae]
  expect bytes.map(label).join("") == "∅◙A⌂ΓÇ«"
}

test "no two bytes have the same label" {
  expect Set.of(List.filled_by(256, byte => label(u8(byte)))).size == 256
}

test "each byte is in exactly one glyph" (bytes: List<u8>) {
  var covered = List<u8>()
  for glyph in glyphs_of(bytes) { covered.extend(bytes[glyph.from..glyph.to]) }

  expect covered == bytes
}
