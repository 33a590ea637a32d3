// How a console shows bytes. Valid UTF-8 shows as itself, and any other byte gets its label, which
// is a picture of its own.

// These are the IBM PC's pictures, except that its blanks for 00 and FF are ∅ and ▯.
const low_pictures = "∅☺☻♥♦♣♠•◘○◙♂♀♪♫☼►◄↕‼¶§▬↨↑↓→←∟↔▲▼".chars.list()

const high_pictures = (
  "⌂ÇüéâäàåçêëèïîìÄÅÉæÆôöòûùÿÖÜ¢£¥₧ƒáíóúñÑªº¿⌐¬½¼¡«»░▒▓│┤╡╢╖╕╣║╗╝╜╛┐"
    + "└┴┬├─┼╞╟╚╔╩╦╠═╬╧╨╤╥╙╘╒╓╫╪┘┌█▄▌▐▀αßΓπΣσµτΦΘΩδ∞φε∩≡±≥≤⌠⌡÷≈°∙·√ⁿ²■▯"
).chars.list()

const longest_character = 4

// One character on the screen, and the bytes from `from` up to `to` that it stands for.
pub data Glyph { text: Text, from: Int, to: Int }

pub spec fn starts_with_character(bytes: [u8]) -> Bool {
  bytes.first() is some(lead)
    and utf8_width(lead) <= bytes.size
    and is_utf8(bytes[..utf8_width(lead)])
}

// A glyph is the character that starts at its place, or else the label of one byte.
pub spec fn stands_for(glyph: Glyph, bytes: [u8]) -> Bool {
  if not (0 <= glyph.from < glyph.to <= bytes.size) { return false }
  own = bytes[glyph.from..glyph.to]
  if starts_with_character(bytes[glyph.from..]) {
    own.size == utf8_width(own[0]) and glyph.text.bytes == own
  } else {
    own.size == 1 and glyph.text == label(own[0])
  }
}

pub fn glyphs_of(bytes: [u8]) -> List<Glyph> {
  // Each byte is in just one glyph, and they are in order.
  claim every i, glyph in result {
    glyph.from == if i == 0 { 0 } else { result[i - 1].to }
  }

  claim (result.last()?.to else 0) == bytes.size
  claim every glyph in result { stands_for(glyph, bytes) }

  claim if is_utf8(bytes) {
    every glyph in result { glyph.text.bytes == bytes[glyph.from..glyph.to] }
  }

  var found = List<Glyph>(), from = 0
  while from < bytes.size {
    invariant 0 <= from <= bytes.size and from == (found.last()?.to else 0)
    invariant if is_utf8(bytes) { is_utf8(bytes[from..]) }

    // Each glyph has at least one byte.
    decreases bytes.size - from

    glyph = if first_character(bytes[from..]) is some(text) {
      Glyph { text, from, to: from + text.size }
    } else {
      Glyph { text: label(bytes[from]), from, to: from + 1 }
    }

    from = glyph.to
    found.push(glyph)
  }

  found
}

fn first_character(bytes: [u8]) -> Text? {
  require bytes.size > 0
  spec width = utf8_width(bytes[0])
  claim (result is not none) == starts_with_character(bytes)
  claim if result is some(text) { text.bytes == bytes[..width] }
  claim if is_utf8(bytes) { result is not none and is_utf8(bytes[width..]) }

  for size in 1..=min(longest_character, bytes.size) {
    if bytes[..size].utf8() is some(text) { return text }
  }

  none
}

// A byte by itself, as a diagram labels it.
pub fn label(byte: u8) -> Text {
  match byte {
    0..=0x1f => "{low_pictures[byte]}"
    ' ' => "␣"
    0x21..=0x7e => "{Char(byte)}"
    else => "{high_pictures[byte - 0x7f]}"
  }
}

pub fn hex(byte: u8) -> Text { byte.hex(2).upper_ascii() }
