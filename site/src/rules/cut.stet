// What is left of an entry that doesn't all fit in a message.
import unicode

must only panic explicitly

// The browser counts this in UTF-16 units, so an emoji takes two or more.
pub const limit = 28

// The message on each side of the caret, once the entry has been cut.
pub data Cut { head: Text, tail: Text }

pub fn Cut.size(self) -> Int { @head.utf16_size() + @tail.utf16_size() }

// How the latest entry fares. `judge` decides before the browser edits the message, and
// `Fit.finish` follows each edit. So `composing` and `due` lead on to `cut`, and the others are
// final.
pub type Fit = fits | refused | composing(Cut) | due(Cut) | cut

// An entry is refused if cutting it would leave the message as it is.
pub fn judge(message: Str, from: Int, to: Int, entry: Str, is_composing: Bool) -> Fit {
  left = cut_of(message, from, to, entry) else return :fits
  if is_composing { return :composing(left) }
  if from == to and left.size() == message.utf16_size() { :refused } else { :due(left) }
}

// The cut that is still to be made, if any.
pub fn Fit.pending(self) -> Cut? {
  if self is :composing(left) | :due(left) { left } else { none }
}

// Returns the cut that this edit has made. An input method may run over the limit, and then its cut
// is still to come.
pub fn Fit.finish(edit self, edited: Str) -> Cut? {
  if edited.utf16_size() > limit { return none }
  made = try @pending()
  self = :cut
  made
}

// An input method's word may yet get shorter, so nothing of it is lost until it's done.
pub fn Fit.loses_text(self) -> Bool { self is :refused | :due(_) | :cut }

// This is none if it all fits. The entry replaces the message's bytes from `from` up to `to`, which
// come from the browser, and so may be inside a character.
fn cut_of(message: Str, from: Int, to: Int, entry: Str) -> Cut? {
  var head: Text = message.first_bytes(from)
  tail = message[message.first_bytes(to).size..]
  for character in unicode.graphemes(one_line(entry)) {
    if head.utf16_size() + character.utf16_size() + tail.utf16_size() > limit {
      return Cut { head, tail }
    }

    head.add(character)
  }

  none
}

// A field drops the line breaks at the end of an entry, and turns the others into spaces.
fn one_line(entry: Str) -> Text {
  (lines, _) = unicode.split_suffix_where(entry, code => code is '\r' | '\n')
  lines.replace("\r\n", " ").replace("\r", " ").replace("\n", " ")
}
