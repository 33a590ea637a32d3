import ../message { LetterPicker }
import ../parts/panel { Panel }
import ../rules/capture { Capture }
import ../rules/frame
import ../rules/glyphs
import ../rules/sender { Transmission }
import ../rules/settings { Settings }
import ../scope/axis { Axis }
import ../scope/scope { Screen, Strip }
import ../scope/signal { Signal }
import ../wording

pub view Framing() {
  <div class="prose">
    <h2>"One letter, ten bits"</h2>
    <p>
      "Everything the board says goes down a single wire, and the wire can only be high or low. High "
      "is a 1 and low is a 0. A plain letter is one byte, so it takes eight of those, each held for "
      "the same length of time. (An accented letter or an emoji is several bytes in a row.)"
    </p>
    <p>
      "When there’s nothing to say, the wire rests high. So each byte is announced by a low "
      <strong>"start bit"</strong>", and followed by a high "<strong>"stop bit"</strong>", which "
      "leaves the wire ready to drop again. The ten bits together are a "<strong>"frame"</strong>"."
    </p>
  </div>
  <Panel id="framing">
    <LetterPicker/>
    <Anatomy key={(message.letter, message.pick_count)} letter={message.letter}/>
    view caption() {
      <strong>"Pick a letter, or flip its bits."</strong>
      " The threads cross because the lowest bit goes first. On the wire, a byte reads backward."
    }
  </Panel>
}

view Anatomy(letter: u8) {
  var byte = letter
  live heard = Capture(Transmission { bytes: [@byte], settings: Settings {} }, Settings {})

  // One idle bit shows at each end, which makes the twelve columns that framing.css lays out.
  live close_up = Axis {
    sending: Settings {},
    from: 1,
    to: 13,
    bit_width: scope.close_up_bit_width(12),
  }

  <Screen>
    <p class="equation"><b>{glyphs.label(@byte)}</b>" is byte {@byte}, which in binary is"</p>
    <div class="bits">
      for number in reverse 0..8 {
        <button
          type="button"
          class="plain"
          aria-label="Bit {number}"
          aria-pressed={frame.bit_of(@byte, number)}
          on.click={@byte ^= u8(1) << number}
        >
          {wording.digit(frame.bit_of(@byte, number))}
        </button>
      }
    </div>
    <Threads byte={@byte}/>
    <Strip
      axis={@close_up}
      height={132}
      zoom={scope.close_up_zoom}
      role="img"
      aria-label="The byte’s frame on the wire"
    >
      <Signal capture={@heard} axis={@close_up}/>
    </Strip>
  </Screen>
}

// A thread runs from where each bit is written to where it is sent. The units are columns.
view Threads(byte: u8) {
  <svg viewBox="0 0 12 1" preserveAspectRatio="none" aria-hidden="true">
    for number in 0..8 {
      (written, sent) = (9.5 - F64(number), 2.5 + F64(number))
      <path
        class.one={frame.bit_of(byte, number)}
        d="M {written} 0 C {written} 0.7 {sent} 0.3 {sent} 1"
      />
    }
  </svg>
}
