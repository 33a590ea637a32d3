// Wraps a long signal into rows, as music wraps into staves.
import ./axis { Axis }
import ../rules/capture { Capture }
import ../rules/frame { Parity }
import ../rules/sender { idle_bits }

const comfortable_bit_width = 16.0

// Rows break between the sender's frames. Each has room for the idle bits at both of its ends.
pub fn wrap(capture: Capture, width: F64) -> List<Axis> {
  sending = capture.sent.settings

  // The count goes by the longest frame, so that parity moves no letter to another row.
  bits_that_fit = (width / comfortable_bit_width).to_int_clamped(0, 1000) - 2 * idle_bits
  row_bits = max(bits_that_fit / Parity.even.frame_size, 2) * sending.parity.frame_size
  bit_width = width / F64(row_bits + 2 * idle_bits)

  var rows = List<Axis>(), from = 0, to = idle_bits + row_bits
  while to + idle_bits < capture.bit_count() {
    rows.push(Axis { sending, from, to, bit_width })
    (from, to) = (to, to + row_bits)
  }

  rows.push(Axis { sending, from, to: capture.bit_count(), bit_width })
  rows
}
