// A field for a message, which says how much of its limit is used.
import unicode
import ../rules/cut { Cut, Fit, judge, limit }

// A message, which several fields may share. `edits` has how often each has edited it, by its id.
pub data Draft { text: Text, latest: Fit = :fits, edits: Map<Text, Int> = Map() }

fn Draft.count_edit(edit self, field: Str) { @edits.get_or_insert(field, 0) += 1 }

fn Draft.edits_outside(self, field: Str) -> Int {
  @edits.values().sum() - (@edits.get(field) else 0)
}

// The browser cuts an entry to `maxlength`, even in the middle of a flag or of a joined emoji. So
// before each edit the field lowers that to where the cut should fall. It never rewrites the text,
// since that would scramble what the browser can undo.
pub view DraftField(id: HtmlName, label: Str, edit draft: Draft, on.revise: Text) {
  live used = @draft.text.utf16_size()

  // When another field edits the draft, this one starts afresh, with nothing stale left to undo.
  live undo_key = @draft.edits_outside(id)

  // All that was offered is still known here.
  fn before_edit(message: Str, event: TextEvent) {
    (from, to) = event.selection else (0, 0)
    @draft.latest = judge(message, from, to, event.text, event.is_composing)

    // With nothing to change, the browser would move the caret and send no input event.
    if @draft.latest == :refused { event.prevent_default() }
  }

  fn after_edit(message: Str, event: TextEvent) {
    @draft.count_edit(id)
    made = @draft.latest.finish(message)
    mend_caret(id, message, made, event)
    on.revise(message)
  }

  <div class="message">
    <label>
      <span class="caption">{label}</span>
      <input
        key={@undo_key}
        id={id}
        value={edit @draft.text}
        maxlength={@draft.latest.pending()?.size() else limit}
        placeholder="Type a message"
        autocomplete="off"
        spellcheck="false"
        on.paste={before_edit(value, event)}
        on.beforeinput={before_edit(value, event)}
        on.input={after_edit(value, event)}
      />
    </label>
    <p class="room">
      <span class="used">"{@used} of {limit}"</span>
      <span class="notice" role="status">
        // An emoji that doesn't fit is dropped whole, so a cut can leave the text short of the
        // limit.
        if @used >= limit or @draft.latest.loses_text() { "Anything more is cut off." }
      </span>
    </p>
  </div>
}

// The browser can leave the caret inside an emoji, which the next edit would split.
fn mend_caret(id: HtmlName, message: Str, made: Cut?, event: TextEvent) {
  // After a cut, it moves the caret as if everything had gone in.
  if made is some(left) { Window.place_caret(id, left.head) }

  // Undoing an input method's word can leave either end of the selection inside a character.
  if event.input_type is "historyUndo" | "historyRedo" and event.selection is some((from, to)) {
    (start, end) = (unicode.grapheme_start(message, from), unicode.grapheme_start(message, to))
    if (start, end) != (from, to) { Window.place_caret(id, message.first_bytes(start)) }
  }
}
