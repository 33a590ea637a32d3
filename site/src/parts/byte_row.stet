import ../rules/edits { Column }
import ../rules/frame { Received }
import ../rules/glyphs

// A console's output, with all that tells one output from another: each byte's value and its flags.
// Bytes are marked where they differ from `expected`, and `children` shows if there are none.
pub view ByteRow(output: [Received], expected: [Received], children: view(), ...ol) {
  <ol ...>
    for index, received in output key index {
      <li class="byte" class.differs={expected.get(index) != received}>
        <Face byte={received.byte}/>
        if received.has_parity_error { <span class="flag">"⚑ parity"</span> }
        if received.has_framing_error { <span class="flag">"⚑ framing"</span> }
      </li>
    }
    if output.is_empty() { <li class="nothing">children()</li> }
  </ol>
}

// One of two outputs that are lined up, with no flags. It has a gap where only the other has a
// byte.
pub view LinedUpRow(columns: [Column], is_wanted: Bool, ...ol) {
  <ol class="lined-up" ...>
    for index, column in columns key index {
      own = if is_wanted { column.wanted } else { column.output }
      if own is some(byte) {
        <li class="byte" class.differs={column.is_edit()}>
          <Face byte={byte}/>
          if column.is_edit() { <span class="sr-only">"differs"</span> }
        </li>
      } else {
        <li class="gap" aria-hidden="true"></li>
      }
    }
  </ol>
}

view Face(byte: u8) {
  <b>{glyphs.label(byte)}</b>
  <span class="hex">{glyphs.hex(byte)}</span>
}
