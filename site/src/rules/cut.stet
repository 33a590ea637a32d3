// What is left of an entry that doesn't all fit in a message.
import unicode

must only panic explicitly

// The browser counts this in UTF-16 units, so an emoji takes two or more.
pub const limit = 28

// The message on each side of the caret, once the entry has been cut.
pub data Cut { head: Text, tail: Text }

pub fn Cut.size(self) -> Int { @head.utf16_size() + @tail.utf16_size() }

// This is none if it all fits. The entry replaces the message's bytes from `from` up to `to`, which
// come from the browser, and so may be inside a character.
pub fn cut_of(message: Str, from: Int, to: Int, entry: Str) -> Cut? {
  var head: Text = message.first_bytes(from)
  tail = message[message.first_bytes(to).size..]
  for character in unicode.graphemes(one_line(entry)) {
    if head.utf16_size() + character.utf16_size() + tail.utf16_size() > limit {
      return Cut { head, tail }
    }

    head.add(character)
  }

  none
}

// A field drops the line breaks at the end of an entry, and turns the others into spaces.
fn one_line(entry: Str) -> Text {
  (lines, _) = unicode.split_suffix_where(entry, code => code is '\r' | '\n')
  lines.replace("\r\n", " ").replace("\r", " ").replace("\n", " ")
}
