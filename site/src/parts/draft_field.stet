// A field for a message, which says how much of its limit is used.

// The browser counts this in UTF-16 units, so an emoji takes two or more.
const limit = 28

// An emoji that doesn't fit is dropped whole, so a cut can leave the text one short of the limit.
pub data Draft { text: Text, was_cut: Bool = false }

pub view DraftField(label: Str, edit draft: Draft) {
  live used = @draft.text.utf16_size()

  // This runs before an edit, while all that was offered is still known.
  fn notice_cut(before: Str, event: TextEvent) {
    (from, to) = event.selection else (0, 0)
    wanted = before.utf16_size() - before[from..to].utf16_size() + event.text.utf16_size()
    @draft.was_cut = wanted > limit and not event.is_composing
  }

  <div class="message">
    <label>
      <span class="caption">{label}</span>
      <input
        value={edit @draft.text}
        maxlength={limit}
        placeholder="Type a message"
        autocomplete="off"
        spellcheck="false"
        on.paste={notice_cut(value, event)}
        on.beforeinput={notice_cut(value, event)}
      />
    </label>
    <p class="room">
      <span class="used">"{@used} of {limit}"</span>
      <span class="notice" role="status">
        if @used >= limit or @draft.was_cut { "Anything more is cut off." }
      </span>
    </p>
  </div>
}
