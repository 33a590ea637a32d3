import ../rules/frame { Received }
import ../rules/glyphs

// A console's output, with all that tells one output from another: each byte's value and its flags.
// Bytes are marked where they differ from `expected`, and `children` shows if there are none.
pub view ByteRow(output: [Received], expected: [Received], children: view(), ...ol) {
  <ol ...>
    for index, received in output key index {
      <li class="byte" class.differs={expected.get(index) != received}>
        <b>{glyphs.label(received.byte)}</b>
        <span class="hex">{glyphs.hex(received.byte)}</span>
        if received.has_parity_error { <span class="flag">"⚑ parity"</span> }
        if received.has_framing_error { <span class="flag">"⚑ framing"</span> }
      </li>
    }
    if output.is_empty() { <li class="nothing">children()</li> }
  </ol>
}
