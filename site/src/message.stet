// The reader's message, which every figure but the puzzle sends.
import ./rules/characters { characters_of }
import ./rules/glyphs

// The browser counts this in UTF-16 units, so an emoji takes two or more.
const limit = 28

var text = "Hello, world!"
var picked = 0

// An emoji that doesn't fit is dropped whole, so a cut can leave the message one short of the
// limit.
var was_cut = false

// This changes with every pick, even of the same letter, so that a close-up can start over.
pub var pick_count = 0

live used = @text.utf16_size()
pub live bytes: List<u8> = @text.bytes
live shown = if @picked < @bytes.size { @picked } else { 0 }
live characters = characters_of(@text)
pub live letter: u8 = @bytes.get(@shown) else 'A'

fn pick(index: Int) {
  @picked = index
  @pick_count += 1
}

// This runs before an edit, while all that was offered is still known.
fn notice_cut(before: Str, event: TextEvent) {
  (from, to) = event.selection else (0, 0)
  wanted = before.utf16_size() - before[from..to].utf16_size() + event.text.utf16_size()
  @was_cut = wanted > limit and not event.is_composing
}

pub view MessageField(label: Str) {
  <div class="message">
    <label>
      <span class="caption">{label}</span>
      <input
        value={edit @text}
        maxlength={limit}
        placeholder="Type a message"
        autocomplete="off"
        spellcheck="false"
        on.paste={notice_cut(value, event)}
        on.beforeinput={notice_cut(value, event)}
      />
    </label>
    <p class="room">
      <span class="used">"{@used} of {limit}"</span>
      <span class="notice" role="status">
        if @used >= limit or @was_cut { "Anything more is cut off." }
      </span>
    </p>
  </div>
}

// The close-ups all show the same byte of the message.
pub view LetterPicker() {
  <div class="picker" role="group" aria-label="Letter to look at">
    <span class="caption">"Look at"</span>
    for character in @characters key character.from {
      if character.size() == 1 {
        <ByteButton index={character.from} byte={@bytes[character.from]}/>
      } else {
        <div class="character" role="group" aria-label={character.label}>
          <span class="whole">{character.label}</span>
          <div class="parts">
            for index in character.from..character.to {
              <ByteButton index={index} byte={@bytes[index]}/>
            }
          </div>
        </div>
      }
    }
    if @bytes.is_empty() { <span>"Your message is empty, so here is an A."</span> }
  </div>

  // The line keeps its room from pick to pick, so that nothing jumps.
  if @characters.any(character => character.size() > 1) {
    <p class="which">
      if @characters.first_where(character => @shown < character.to) is some(whole)
          and whole.size() > 1 {
        "You’ve picked byte {@shown - whole.from + 1} of {whole.size()} of “{whole.label}”."
      }
    </p>
  }
}

view ByteButton(index: Int, byte: u8) {
  <button type="button" class="plain" aria-pressed={index == @shown} on.click={pick(index)}>
    {glyphs.label(byte)}
  </button>
}
