fn shown(bytes: [u8]) -> Text { glyphs_of(bytes).map(glyph => glyph.text).join("") }

test "text in any script shows as it was typed" {
  text = each("", "Hello, world!", "naïve café", "你好 🙂")
  expect shown(text.bytes) == text
}

test "control bytes, broken UTF-8 and marks that reverse text get pictures" {
  expect shown([0, 10, 'A', 0x7f, 0xe4, 0xbd, 'B', 0xff]) == "∅◙A⌂Σ╜B▯"
  expect shown([0xe2, 0x80, 0xae]) == "ΓÇ«"
}

test "no two bytes have the same label" {
  expect Set.of(List.filled_by(256, byte => label(u8(byte)))).size == 256
}

test "each byte is in exactly one glyph" (bytes: List<u8>) {
  var covered = List<u8>()
  for glyph in glyphs_of(bytes) { covered.extend(bytes[glyph.from..glyph.to]) }

  expect covered == bytes
}
