// Wraps a long signal into rows, as music wraps into staves.
import ./axis { Axis }
import ./samples { dot_spacing }
import ../rules/capture { Capture }
import ../rules/frame { Parity }
import ../rules/sender { idle_bits }
import ../rules/settings { Settings }

const comfortable_bit_width = 16.0

// Rows break between the sender's frames. Each has room for the idle bits at both of its ends.
pub fn wrap(capture: Capture, width: F64) -> List<Axis> {
  // The rows follow on from one another, from the first bit to the last.
  claim result.size > 0
    and result[0].from == 0
    and result[result.size - 1].to == capture.bit_count()
  claim every i in 1..result.size { result[i].from == result[i - 1].to }
  claim every row in result { row.sending == capture.sent.settings }

  // So no dot is lost between two rows or after the last, and none is drawn twice.
  claim every reading in capture.readings {
    every sample in reading.samples { result.count(row => row.shows(sample.time)) == 1 }
  } by {
    one_row_has_each_bit(result, capture.sent.settings)
  }

  sending = capture.sent.settings

  // A fast receiver has several dots to a bit, so a row may have to hold fewer frames.
  dots_per_bit = F64(capture.listening.baud) / F64(sending.baud)
  frames = min(
    max(frames_that_fit(width, comfortable_bit_width), 2),
    max(frames_that_fit(width, dot_spacing * dots_per_bit), 1),
  )
  row_bits = frames * sending.parity.frame_size
  bit_width = width / F64(row_bits + 2 * idle_bits)

  var rows = List<Axis>(), from = 0, to = idle_bits + row_bits
  while to + idle_bits < capture.bit_count() {
    rows.push(Axis { sending, from, to, bit_width })
    (from, to) = (to, to + row_bits)
  }

  rows.push(Axis { sending, from, to: capture.bit_count(), bit_width })
  rows
}

// The count goes by the longest frame, so that parity moves no letter to another row.
fn frames_that_fit(width: F64, bit_width: F64) -> Int {
  ((width / bit_width).to_int_clamped(0, 1000) - 2 * idle_bits) / Parity.even.frame_size
}

proof fn one_row_has_each_bit(rows: [Axis], sending: Settings) {
  require rows.size > 0 and rows[0].from == 0
  require every i in 1..rows.size { rows[i].from == rows[i - 1].to }
  require every row in rows { row.sending == sending }
  claim every time: Int {
    rows.count(row => row.shows(time))
      == if 0 <= time / sending.bit_time() < rows[rows.size - 1].to { 1 } else { 0 }
  }

  if rows.size > 1 { one_row_has_each_bit(rows[..rows.size - 1], sending) }
}
