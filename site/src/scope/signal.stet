// The sender's half of a strip: its letters, its bits, and the trace of the wire.
import ./axis { Axis }
import ../rules/capture { Capture }
import ../rules/frame { Role }
import ../rules/glyphs
import ../rules/sender { Transmission }
import ../wording

// A bit has to be this wide to hold a digit, or a word.
pub const digit_width = 9.0
const word_width = 44.0

pub view Signal(capture: Capture, axis: Axis) {
  sent = capture.sent

  for bit in axis.from..axis.to { <SentBit sent={sent} bit={bit} axis={axis}/> }
  for index, byte in sent.bytes key index {
    span = axis.span_of_bits(sent.frame_start(index), sent.settings.parity.frame_size) else continue
    <g class="sent-letter">
      <rect x={span.left + 1.0} y="10" width={span.width - 2.0} height="24" rx="4"/>
      <text x={span.middle()} y="27">{glyphs.label(byte)}</text>
    </g>
  }
  <polyline class="trace" points={axis.trace(capture.wire)}/>
}

view SentBit(sent: Transmission, bit: Int, axis: Axis) {
  :frame(_, role) = sent.place_of(bit) else return
  span = axis.span_of_bits(bit, 1) else return

  <g class="sent-bit" class.framing={role is not :data(_)}>
    <rect x={span.left + 0.5} y="36" width={span.width - 1.0} height="84"/>
    if span.width >= digit_width {
      <text x={span.middle()} y="51">{bit_label(role, sent.intended_level(bit), span.width)}</text>
    }
  </g>
}

// A data bit is labeled with its value, and the others with their jobs.
fn bit_label(role: Role, is_high: Bool, width: F64) -> Str {
  has_room = width >= word_width
  match role {
    :data(_) => wording.digit(is_high)
    :start => if has_room { "start" } else { "▸" }
    :parity => if has_room { "parity" } else { "P" }
    :stop => if has_room { "stop" } else { "▪" }
  }
}
