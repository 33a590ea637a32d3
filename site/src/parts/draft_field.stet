// A field for a message, which says how much of its limit is used.
import unicode
import ../rules/cut { Cut, cut_of, limit }

// An emoji that doesn't fit is dropped whole, so a cut can leave the text short of the limit.
pub data Draft { text: Text, was_cut: Bool = false, edits: Int = 0 }

// The browser cuts an entry to `maxlength`, even in the middle of a flag or of a joined emoji. It
// also moves the caret as if everything had gone in, perhaps into an emoji, which the next edit
// could split. So the field says where each cut falls, and puts the caret there. It never rewrites
// the text, since that would scramble what the browser can undo.
pub view DraftField(id: HtmlName, label: Str, edit draft: Draft, on.revise: Text) {
  var coming: Cut? = none
  var own_edits = 0
  live used = @draft.text.utf16_size()

  // When another field edits the draft, this one starts afresh, with nothing stale left to undo.
  live other_edits = @draft.edits - @own_edits

  // This runs before an edit, while all that was offered is still known.
  fn foresee_cut(before: Str, event: TextEvent) {
    (from, to) = event.selection else (0, 0)
    @coming = cut_of(before, from, to, event.text)
    @draft.was_cut = @coming is not none and not event.is_composing

    // With nothing to change, the browser would move the caret and send no input event.
    if @draft.was_cut and from == to and @coming?.size() == before.utf16_size() {
      @coming = none
      event.prevent_default()
    }
  }

  fn mend_caret(after: Str, event: TextEvent) {
    // An input method may run over the limit, and then its cut is still to come.
    if after.utf16_size() <= limit and @coming.take() is some(cut) {
      @draft.was_cut = true
      Window.place_caret(id, cut.head)
    }

    // Undoing an input method's word can leave either end of the selection inside a character.
    if event.input_type is "historyUndo" | "historyRedo" and event.selection is some((from, to)) {
      (start, end) = (unicode.grapheme_start(after, from), unicode.grapheme_start(after, to))
      if (start, end) != (from, to) { Window.place_caret(id, after.first_bytes(start)) }
    }
  }

  <div class="message">
    <label>
      <span class="caption">{label}</span>
      <input
        key={@other_edits}
        id={id}
        value={edit @draft.text}
        maxlength={@coming?.size() else limit}
        placeholder="Type a message"
        autocomplete="off"
        spellcheck="false"
        on.paste={foresee_cut(value, event)}
        on.beforeinput={foresee_cut(value, event)}
        on.input={
          @draft.edits += 1
          @own_edits += 1
          mend_caret(value, event)
          on.revise(value)
        }
      />
    </label>
    <p class="room">
      <span class="used">"{@used} of {limit}"</span>
      <span class="notice" role="status">
        if @used >= limit or @draft.was_cut { "Anything more is cut off." }
      </span>
    </p>
  </div>
}
