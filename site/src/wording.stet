// The words that several figures share. A figure's own sentences are in its chapter.
import ./rules/frame { Received }

pub fn digit(is_high: Bool) -> Str {
  if is_high { "1" } else { "0" }
}

pub fn errors(received: Received) -> Text? {
  match (received.has_parity_error, received.has_framing_error) {
    (false, false) => none
    (true, false) => "parity error"
    (false, true) => "framing error"
    (true, true) => "parity and framing error"
  }
}

// How a receiver's speed compares with its sender's.
pub fn mismatch(baud: Int, sender_baud: Int) -> Text {
  if baud == sender_baud { return "matched" }
  percent = F64((baud - sender_baud).abs()) * 100.0 / F64(sender_baud)
  "{percent.to_fixed(1)}% {if baud < sender_baud { "slow" } else { "fast" }}"
}

expect mismatch(9600, 9600) == "matched"
expect mismatch(9552, 9600) == "0.5% slow"
expect mismatch(9600, 4800) == "100.0% fast"
