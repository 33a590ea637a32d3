// The message's characters as the reader sees them, so a flag or a letter with an accent is just
// one.
import unicode

// It is sent as the message's bytes from `from` up to `to`.
pub data Character { label: Text, from: Int, to: Int }

pub fn Character.size(self) -> Int { @to - @from }

pub fn characters_of(text: Str) -> List<Character> {
  var found = List<Character>(), from = 0
  for grapheme in unicode.graphemes(text) {
    found.push(Character { label: label(grapheme), from, to: from + grapheme.size })
    from += grapheme.size
  }

  found
}

// One that can't be seen goes by its number. So a mark of direction can't turn a sentence around.
fn label(grapheme: Str) -> Text {
  codes = grapheme.chars.list()
  if codes.any(is_drawn) { grapheme } else { codes.map(number_of).join(" ") }
}

// Fonts do draw these, but with no ink. The first is Braille's blank.
const blanks = "\u{2800}\u{fffc}\u{13441}\u{13442}\u{16fe4}\u{1d159}".chars.list()

// This goes further than a label, and names even the invisible parts of a visible character.
pub fn spell_out(text: Str) -> Text {
  characters_of(text)
    .flat_map(character => character.label.chars.list())
    .map(code => if is_drawn(code) and not blanks.has(code) { "{code}" } else { number_of(code) })
    .join("")
}

fn is_drawn(code: Char) -> Bool {
  unicode.is_printable(code) and not unicode.is_default_ignorable(code)
}

fn number_of(code: Char) -> Text { "U+{Int(code).hex(4).upper_ascii()}" }
