// The message's characters as the reader sees them, so a flag or a letter with an accent is just
// one.
import unicode

// It is sent as the message's bytes from `from` up to `to`.
pub data Character { label: Text, from: Int, to: Int }

pub fn Character.size(self) -> Int { @to - @from }

pub fn characters_of(text: Str) -> List<Character> {
  var found = List<Character>(), from = 0
  for grapheme in unicode.graphemes(text) {
    found.push(Character { label: label(grapheme), from, to: from + grapheme.size })
    from += grapheme.size
  }

  found
}

// One with nothing drawn goes by its numbers. So a mark of direction can't turn a sentence around.
fn label(grapheme: Str) -> Text { numbers_if_undrawn(grapheme) else grapheme }

// This goes further than a label. It names each part that leaves no ink, even in a visible
// character.
pub fn spell_out(text: Str) -> Text {
  var spelled = Text("")
  for grapheme in unicode.graphemes(text) {
    spelled.add(numbers_if_undrawn(grapheme) else grapheme.chars.list().map(spell_part).join(""))
  }

  spelled
}

fn spell_part(code: Char) -> Text {
  if leaves_ink(code) { "{code}" } else { number_of(code) }
}

fn numbers_if_undrawn(grapheme: Str) -> Text? {
  codes = grapheme.chars.list()
  if codes.any(is_drawn) { none } else { codes.map(number_of).join(" ") }
}

// Whether fonts have a picture for it, which may be a blank one.
fn is_drawn(code: Char) -> Bool {
  unicode.is_printable(code) and not unicode.is_default_ignorable(code)
}

// The symbols whose picture is blank. The first is Braille's.
const blanks = "\u{2800}\u{fffc}\u{13441}\u{13442}\u{16fe4}\u{1d159}".chars.list()

fn leaves_ink(code: Char) -> Bool { is_drawn(code) and not blanks.has(code) }

fn number_of(code: Char) -> Text { "U+{Int(code).hex(4).upper_ascii()}" }
