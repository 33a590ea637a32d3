// How a console shows bytes. Valid UTF-8 shows as itself, and any other byte gets a picture of its
// own, so that no byte is invisible.

// These are the IBM PC's pictures, except that its blanks for 00 and FF are ∅ and ▯.
const low_pictures = "∅☺☻♥♦♣♠•◘○◙♂♀♪♫☼►◄↕‼¶§▬↨↑↓→←∟↔▲▼".chars.list()

const high_pictures = (
  "⌂ÇüéâäàåçêëèïîìÄÅÉæÆôöòûùÿÖÜ¢£¥₧ƒáíóúñÑªº¿⌐¬½¼¡«»░▒▓│┤╡╢╖╕╣║╗╝╜╛┐"
    + "└┴┬├─┼╞╟╚╔╩╦╠═╬╧╨╤╥╙╘╒╓╫╪┘┌█▄▌▐▀αßΓπΣσµτΦΘΩδ∞φε∩≡±≥≤⌠⌡÷≈°∙·√ⁿ²■▯"
).chars.list()

const longest_character = 4

// One character on the screen, and the bytes from `from` up to `to` that it stands for.
pub data Glyph { text: Text, from: Int, to: Int }

pub fn glyphs_of(bytes: [u8]) -> List<Glyph> {
  var found = List<Glyph>(), from = 0
  while from < bytes.size {
    glyph = if first_character(bytes[from..]) is some(text) {
      Glyph { text, from, to: from + text.size }
    } else {
      Glyph { text: label(bytes[from]), from, to: from + 1 }
    }

    from = glyph.to
    found.push(glyph)
  }

  found
}

fn first_character(bytes: [u8]) -> Text? {
  for size in 1..=min(longest_character, bytes.size) {
    text = bytes[..size].utf8() else continue
    return if text.chars.list().any(char => char.is_unsafe_to_print()) { none } else { text }
  }

  none
}

// A byte by itself, as a diagram labels it.
pub fn label(byte: u8) -> Text {
  match byte {
    0..=0x1f => "{low_pictures[byte]}"
    ' ' => "␣"
    0x21..=0x7e => "{Char(byte)}"
    else => "{high_pictures[byte - 0x7f]}"
  }
}

pub fn hex(byte: u8) -> Text { byte.hex(2).upper_ascii() }
