// The sentences that the figures say about what they show.
import ./rules/capture { Capture }
import ./rules/frame { Received }

pub fn digit(is_high: Bool) -> Str {
  if is_high { "1" } else { "0" }
}

pub fn errors(received: Received) -> Text? {
  match (received.has_parity_error, received.has_framing_error) {
    (false, false) => none
    (true, false) => "parity error"
    (false, true) => "framing error"
    (true, true) => "parity and framing error"
  }
}

// How a receiver's speed compares with its sender's.
pub fn mismatch(baud: Int, sender_baud: Int) -> Text {
  if baud == sender_baud { return "matched" }
  percent = F64((baud - sender_baud).abs()) * 100.0 / F64(sender_baud)
  "{percent.to_fixed(1)}% {if baud < sender_baud { "slow" } else { "fast" }}"
}

pub fn verdict(capture: Capture) -> Text {
  sent = capture.sent.bytes.size
  output = capture.output()
  flagged = output.count(received => received.is_flagged())
  outcome = if not capture.has_same_bytes() {
    "{sent.with_noun("byte", "bytes")} sent, {output.size} received, {capture.intact_count()} intact."
  } else if sent == 0 {
    "Nothing is sent, so the wire idles."
  } else {
    "Every byte arrived intact."
  }

  if flagged == 0 { outcome } else { "{outcome} The receiver flagged {flagged}." }
}

expect mismatch(9600, 9600) == "matched"
expect mismatch(9552, 9600) == "0.5% slow"
expect mismatch(9600, 4800) == "100.0% fast"
