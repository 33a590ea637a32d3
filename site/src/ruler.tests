// Reads a figure of several rows as a person would with scissors and a ruler: the rows are laid end
// to end, and measured in the sender's bits. It uses none of the rules' code.
import test_tabs { BrowserTab, css }
import ./helpers { height_at, number_in }

pub data Dot { at: F64, is_high: Bool, row: Int }

// `thirds` has the trace's level in each third of a bit.
pub data Tape { thirds: List<Bool> = [], dots: List<Dot> = [] }

// It checks that each dot is within its own row and on that row's trace, and that each trace starts
// at the level where the one above it ended.
pub fn read_tape(tab: BrowserTab, figure: Str) -> Tape {
  // The first row begins with two idle bits.
  first_bit = "{figure} .screen svg:nth-child(1) .sent-bit:nth-of-type(1) rect"
  bit_width = (number_in(tab, first_bit, "x") + number_in(tab, first_bit, "width") / 2.0) / 2.5
  high = height_at(trace_of(tab, "{figure} .screen svg:nth-child(1)"), 0.0)

  var tape = Tape {}
  for row in 1..=tab.count(css("{figure} .screen svg")) {
    strip = "{figure} .screen svg:nth-child({row})"
    (points, width) = (trace_of(tab, strip), width_of(tab, strip))
    corners = points.split(' ').list()
    expect (height_at(corners[0], 0.0) == high) == (tape.thirds.last() else true)
    expect is_near(corners[corners.size - 1].cut(',').0.to_float() else 0.0, width)

    bits_above = F64(tape.thirds.size) / 3.0
    for (x, y) in dots_in(tab, strip) {
      expect 0.0 <= x < width and height_at(points, x) == y
      tape.dots.push(Dot { at: bits_above + x / bit_width, is_high: high == y, row })
    }

    for third in 0..(width / bit_width * 3.0).round().to_int_clamped(0, 1000) {
      tape.thirds.push(height_at(points, (F64(third) + 0.5) * bit_width / 3.0) == high)
    }
  }

  tape
}

// The dots of each reading. It checks that they begin half a bit after a fall of the trace, and are
// `spacing` apart, even from one row to the next. A false start has just one dot, which is high.
pub fn Tape.readings(self, size: Int, spacing: F64) -> List<List<Dot>> {
  var readings = List<List<Dot>>(), next = 0
  while @dots.get(next) is some(first) {
    edge = (first.at - spacing / 2.0) * 3.0
    third = edge.round().to_int_clamped(0, @thirds.size - 1)
    expect is_near(edge, F64(third)) and (@thirds.get(third - 1) else true) and not @thirds[third]

    dots = @dots[next..next + if first.is_high { 1 } else { size }]
    for position, dot in dots { expect is_near(dot.at, first.at + F64(position) * spacing) }
    readings.push(dots)
    next += dots.size
  }

  readings
}

pub fn byte_under(frame: [Dot]) -> u8 {
  var value = 0
  for dot in reverse frame[1..9] {
    value = value * 2 + if dot.is_high { 1 } else { 0 }
  }

  u8(value)
}

fn is_near(a: F64, b: F64) -> Bool { (a - b).abs() < 0.001 }

fn trace_of(tab: BrowserTab, strip: Str) -> Text {
  tab.attribute(css("{strip} .trace"), "points") else panic("there is no trace")
}

fn width_of(tab: BrowserTab, strip: Str) -> F64 {
  box = tab.attribute(css(strip), "viewBox") else panic("there is no viewBox")
  box.split(' ').list()[2].to_float() else panic("the width isn't a number")
}

// A sample whose bit is split between two rows is in both, but has its dot in only one.
fn dots_in(tab: BrowserTab, strip: Str) -> List<(F64, F64)> {
  var dots = List<(F64, F64)>()
  for reading in 1..=tab.count(css("{strip} .reading")) {
    samples = "{strip} .reading:nth-child({reading}) .sample"
    for position in 1..=tab.count(css(samples)) {
      dot = "{samples}:nth-child({position}) circle"
      if tab.count(css(dot)) > 0 {
        dots.push((number_in(tab, dot, "cx"), number_in(tab, dot, "cy")))
      }
    }
  }

  dots
}
