// The reader's message, which every figure but the puzzle sends.
import ./rules/glyphs

var text = "Hello, world!"
var picked = 0

// This changes with every pick, even of the same letter, so that a close-up can start over.
pub var pick_count = 0

pub live bytes: List<u8> = @text.bytes
live shown = if @picked < @bytes.size { @picked } else { 0 }
pub live letter: u8 = @bytes.get(@shown) else 'A'

fn pick(index: Int) {
  @picked = index
  @pick_count += 1
}

pub view MessageField(label: Str) {
  <label>
    <span class="caption">{label}</span>
    <input
      value={edit @text}
      maxlength="28"
      placeholder="Type a message"
      autocomplete="off"
      spellcheck="false"
    />
  </label>
}

// The close-ups all show the same byte of the message.
pub view LetterPicker() {
  <div class="picker" role="group" aria-label="Letter to look at">
    <span class="caption">"Look at"</span>
    for index, byte in @bytes key index {
      <button type="button" class="plain" aria-pressed={index == @shown} on.click={pick(index)}>
        {glyphs.label(byte)}
      </button>
    }
    if @bytes.is_empty() { <span>"Your message is empty, so here is an A."</span> }
  </div>
}
