// The reader's message, which every figure before the puzzle sends.
import ./parts/draft_field { Draft, DraftField }
import ./rules/characters { characters_of }
import ./rules/glyphs

var draft = Draft { text: "Hello, world!" }
var picked = 0

// This changes with every pick, even of the same letter, so that a close-up can start over.
pub var pick_count = 0

pub live bytes: List<u8> = @draft.text.bytes
live shown = if @picked < @bytes.size { @picked } else { 0 }
live characters = characters_of(@draft.text)
pub live letter: u8 = @bytes.get(@shown) else 'A'

fn pick(index: Int) {
  @picked = index
  @pick_count += 1
}

pub view MessageField(id: HtmlName, label: Str) {
  <DraftField id={id} label={label} draft={edit @draft}/>
}

// The close-ups all show the same byte of the message.
pub view LetterPicker() {
  <div class="picker" role="group" aria-label="Letter to look at">
    <span class="caption">"Look at"</span>
    for character in @characters key character.from {
      if character.size() == 1 {
        <ByteButton index={character.from} byte={@bytes[character.from]}/>
      } else {
        <div class="character" role="group" aria-label={character.label}>
          <span class="whole">{character.label}</span>
          <div class="parts">
            for index in character.from..character.to {
              <ByteButton index={index} byte={@bytes[index]}/>
            }
          </div>
        </div>
      }
    }
    if @bytes.is_empty() { <span>"Your message is empty, so here is an A."</span> }
  </div>

  // The line keeps its room from pick to pick, so that nothing jumps.
  if @characters.any(character => character.size() > 1) {
    <p class="which">
      if @characters.first_where(character => @shown < character.to) is some(whole)
          and whole.size() > 1 {
        "You’ve picked byte {@shown - whole.from + 1} of {whole.size()} of “{whole.label}”."
      }
    </p>
  }
}

view ByteButton(index: Int, byte: u8) {
  <button type="button" class="plain" aria-pressed={index == @shown} on.click={pick(index)}>
    {glyphs.label(byte)}
  </button>
}
