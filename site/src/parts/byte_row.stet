import ../rules/edits { Column }
import ../rules/frame { Flags, Received }
import ../rules/glyphs

// A console's output, with all that tells one output from another: each byte's value, and its flags
// unless they're hidden. Bytes are marked where they can be seen to differ from `expected`, and
// `children` shows if there are none.
pub view ByteRow(output: [Received], expected: [Received], flags: Flags, children: view(), ...ol) {
  <ol ...>
    for index, received in output key index {
      seen = received.as_seen(flags)
      <li class="byte" class.differs={expected.get(index)?.as_seen(flags) != seen}>
        <Face byte={seen.byte}/>
        if seen.has_parity_error { <span class="flag">"⚑ parity"</span> }
        if seen.has_framing_error { <span class="flag">"⚑ framing"</span> }
      </li>
    }
    if output.is_empty() { <li class="nothing">children()</li> }
  </ol>
}

// One of two outputs that are lined up, with no flags. It has a gap where only the other has a
// byte.
pub view LinedUpRow(columns: [Column], is_wanted: Bool, ...ol) {
  <ol class="lined-up" ...>
    for index, column in columns key index {
      own = if is_wanted { column.wanted } else { column.output }
      if own is some(byte) {
        <li class="byte" class.differs={column.is_edit()}>
          <Face byte={byte}/>
          if column.is_edit() { <span class="sr-only">"differs"</span> }
        </li>
      } else {
        <li class="gap" aria-hidden="true"></li>
      }
    }
  </ol>
}

view Face(byte: u8) {
  <b>{glyphs.label(byte)}</b>
  <span class="hex">{glyphs.hex(byte)}</span>
}
