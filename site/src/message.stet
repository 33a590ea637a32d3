// The reader's message, which every figure but the puzzle sends.

var text = "Hello, world!"

pub live bytes: List<u8> = @text.bytes

pub view MessageField(label: Str) {
  <label>
    <span class="caption">{label}</span>
    <input
      value={edit @text}
      maxlength="28"
      placeholder="Type a message"
      autocomplete="off"
      spellcheck="false"
    />
  </label>
}
