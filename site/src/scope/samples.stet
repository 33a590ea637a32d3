// The receiver's half of a strip: where it samples, what it reads, and the letters that makes.
import ./axis { Axis, Span, y_of }
import ./signal { digit_width }
import ../rules/capture { Capture }
import ../rules/frame { Flags }
import ../rules/glyphs
import ../rules/receiver { Reading }
import ../wording

// Samples have to be this far apart for their dots to be over 6 pixels across, with a gap between.
pub const dot_spacing = 8.0

// During playback, what comes after the time `until` is hidden.
pub view Samples(capture: Capture, axis: Axis, until: Int? = none, flags: Flags = :shown) {
  now = until else Int.max_value()

  <g class="readings">
    for index, reading in capture.readings key index {
      // The next frame can begin in the second half of this one's last bit, and so cut it short.
      due = reading.edge + reading.samples.size * capture.listening.bit_time()
      end = min(due, capture.readings.get(index + 1)?.edge else due)
      span = axis.span(reading.edge, end) else continue
      <g class="reading">
        for position, sample in reading.samples key position {
          if sample.time > now { continue }
          <Sample capture={capture} reading={reading} position={position} end={end} axis={axis}/>
        }
        <g
          class="read-letter"
          class.pending={reading.end() > now}
          class.right={capture.is_intact(reading)}
          class.ignored={reading.received is none}
        >
          <rect x={span.left} y="162" width={span.width} height="28" rx="5"/>

          // A frame that is split between rows is labeled in the one that has its middle.
          if axis.shows((reading.edge + end) / 2) {
            <Letter reading={reading} span={span} flags={flags}/>
          }
        </g>
      </g>
    }
  </g>
  if until is some(time) and axis.shows(time) {
    <line class="playhead" x1={axis.x_of(time)} x2={axis.x_of(time)} y1="6" y2="194"/>
  }
}

view Sample(capture: Capture, reading: Reading, position: Int, end: Int, axis: Axis) {
  sample = reading.samples[position]
  bit_time = capture.listening.bit_time()
  start = reading.edge + position * bit_time
  span = axis.span(start, min(start + bit_time, end)) else return
  (x, y) = (axis.x_of(sample.time), y_of(sample.is_high))

  <g
    class="sample"
    class.strayed={capture.has_strayed(reading, position)}
    class.fooled={capture.is_glitched_at(sample.time)}
  >
    <rect x={span.left} y="134" width={span.width} height="24"/>
    if axis.shows(sample.time) {
      <line x1={x} x2={x} y1={y} y2="134"/>
      <circle cx={x} cy={y} r={dot_radius(axis.width_of(bit_time))}/>
      if span.width >= digit_width {
        <text x={span.middle()} y="150">{wording.digit(sample.is_high)}</text>
      }
    }
  </g>
}

fn dot_radius(spacing: F64) -> F64 { (spacing / 4.0).clamp(0.4 * min(spacing, dot_spacing), 5.5) }

view Letter(reading: Reading, span: Span, flags: Flags) {
  <text x={span.middle()} y="181">
    if reading.received is some(received) {
      {glyphs.label(received.byte)}
      if wording.errors(received.as_seen(flags)) is some(errors) {
        has_room = span.width >= F64(errors.size) * digit_width
        <tspan>
          {if has_room { " ⚑ {errors}" } else { " ⚑" }}
        </tspan>
      }
    } else {
      "×"
    }
  </text>
}
