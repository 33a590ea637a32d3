// The message's characters as the reader sees them, so a flag or a letter with an accent is just
// one.
import unicode

// It is sent as the message's bytes from `from` up to `to`.
pub data Character { label: Text, from: Int, to: Int }

pub fn Character.size(self) -> Int { @to - @from }

pub fn characters_of(text: Str) -> List<Character> {
  var found = List<Character>(), from = 0
  for grapheme in unicode.graphemes(text) {
    found.push(Character { label: label(grapheme), from, to: from + grapheme.size })
    from += grapheme.size
  }

  found
}

// One that can't be seen goes by its number. So a mark of direction can't turn a sentence around.
fn label(grapheme: Str) -> Text {
  codes = grapheme.chars.list()
  if codes.any(code => unicode.is_printable(code) and not unicode.is_default_ignorable(code)) {
    return grapheme
  }

  codes.map(code => "U+{Int(code).hex(4).upper_ascii()}").join(" ")
}
