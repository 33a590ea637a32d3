// Where times and levels go in a drawing. The trace and the samples share these, and so line up.
import ../rules/settings { Settings, slices_per_bit }
import ../rules/wire { Wire }

// It shows the sender's bits from `from` up to `to`, each of them `bit_width` wide.
pub data Axis { sending: Settings, from: Int, to: Int, bit_width: F64 } where from < to

// A stretch of the drawing, from left to right.
pub data Span { left: F64, width: F64 }

pub fn Span.middle(self) -> F64 { @left + @width / 2.0 }

pub fn y_of(is_high: Bool) -> F64 {
  if is_high { 62.0 } else { 110.0 }
}

pub fn Axis.width(self) -> F64 { F64(@to - @from) * @bit_width }

pub fn Axis.width_of(self, duration: Int) -> F64 {
  F64(duration) / F64(@sending.bit_time()) * @bit_width
}

pub fn Axis.x_of(self, time: Int) -> F64 { @width_of(time - @from * @sending.bit_time()) }

pub fn Axis.shows(self, time: Int) -> Bool { @from <= time / @sending.bit_time() < @to }

// The slice that is this fraction of the way across.
pub fn Axis.slice_at(self, fraction: F64) -> Int {
  count = (@to - @from) * slices_per_bit
  @from * slices_per_bit + (fraction * F64(count)).floor().to_int_clamped(0, count - 1)
}

// The part of a stretch of time that is in view, if any is.
pub fn Axis.span(self, start: Int, end: Int) -> Span? {
  left = max(@x_of(start), 0.0)
  right = min(@x_of(end), @width())
  if left < right { Span { left, width: right - left } } else { none }
}

pub fn Axis.span_of_bits(self, first: Int, count: Int) -> Span? {
  @span(first * @sending.bit_time(), (first + count) * @sending.bit_time())
}

// The corners of the signal, as a polyline's points.
pub fn Axis.trace(self, wire: Wire) -> Text {
  // It starts at the level just before, so that an edge at the very left is drawn.
  var points: List<Text> = ["0,{y_of(wire.slice_level(@from * slices_per_bit - 1))}"]
  for run in wire.runs(@from * slices_per_bit, @to * slices_per_bit) {
    for slice in [run.from, run.to] {
      points.push("{@x_of(slice * wire.slice_time)},{y_of(run.is_high)}")
    }
  }

  points.join(" ")
}
