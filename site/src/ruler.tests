// Reads a figure's drawing as a person with a ruler would. It uses none of the rules' code.
import test_tabs { BoundingBox, BrowserTab, css }
import ./helpers { number_in }

// The bytes that the heights of a strip's dots spell. It checks that each sample has its dot.
pub fn bytes_under_dots(tab: BrowserTab, strip: Str) -> List<u8> {
  expect tab.count(css("{strip} .sample circle")) == tab.count(css("{strip} .sample"))
  high = height_at(trace_of(tab, strip), 0.0)
  frames = dots_on_trace(tab, strip).filter(dots => dots.size > 1)
  frames.map(dots => byte_of(dots.map(((_, y)) => high == y)))
}

pub data Dot { at: F64, is_high: Bool, row: Int }

// `thirds` has the trace's level in each third of a bit.
pub data Tape { thirds: List<Bool> = [], dots: List<Dot> = [] }

// Lays a figure's rows end to end, and measures them in the sender's bits. It checks that each dot
// is within its own row, and that each trace starts at the level where the one above it ended.
pub fn read_tape(tab: BrowserTab, figure: Str) -> Tape {
  // The first row begins with two idle bits.
  first_bit = "{figure} .screen svg:nth-child(1) .sent-bit:nth-of-type(1) rect"
  bit_width = (number_in(tab, first_bit, "x") + number_in(tab, first_bit, "width") / 2.0) / 2.5
  high = height_at(trace_of(tab, "{figure} .screen svg:nth-child(1)"), 0.0)

  var tape = Tape {}
  for row in 1..=tab.count(css("{figure} .screen svg")) {
    strip = "{figure} .screen svg:nth-child({row})"
    (points, width) = (trace_of(tab, strip), width_of(tab, strip))
    corners = points.split(' ').list()
    expect (height_at(corners[0], 0.0) == high) == (tape.thirds.last() else true)
    expect is_near(corners[corners.size - 1].cut(',').0.to_float() else 0.0, width)

    bits_above = F64(tape.thirds.size) / 3.0
    for (x, y) in dots_on_trace(tab, strip).flat_map(dots => dots) {
      expect 0.0 <= x < width
      tape.dots.push(Dot { at: bits_above + x / bit_width, is_high: high == y, row })
    }

    for third in 0..(width / bit_width * 3.0).round().to_int_clamped(0, 1000) {
      tape.thirds.push(height_at(points, (F64(third) + 0.5) * bit_width / 3.0) == high)
    }
  }

  tape
}

// The dots of each reading. It checks that they begin half a bit after a fall of the trace, and are
// `spacing` apart, even from one row to the next. A false start has just one dot, which is high.
pub fn Tape.readings(self, size: Int, spacing: F64) -> List<List<Dot>> {
  var readings = List<List<Dot>>(), next = 0
  while @dots.get(next) is some(first) {
    edge = (first.at - spacing / 2.0) * 3.0
    third = edge.round().to_int_clamped(0, @thirds.size - 1)
    expect is_near(edge, F64(third)) and (@thirds.get(third - 1) else true) and not @thirds[third]

    dots = @dots[next..next + if first.is_high { 1 } else { size }]
    for position, dot in dots { expect is_near(dot.at, first.at + F64(position) * spacing) }
    readings.push(dots)
    next += dots.size
  }

  readings
}

pub fn byte_under(frame: [Dot]) -> u8 { byte_of(frame.map(dot => dot.is_high)) }

// As they are painted, the dots are this many pixels across, and each is a pixel clear of the next.
// There must be no false start, so that every reading has a whole frame of them.
pub fn expect_clear_dots(tab: BrowserTab, figure: Str, frame_size: Int, least_width: F64) {
  dots = painted_dots(tab, figure)
  expect dots.size == tab.count(css("{figure} .read-letter text")) * frame_size
  for index, dot in dots {
    expect dot.width >= least_width and dot.height >= least_width
    next = dots.get(index + 1) else continue
    is_to_the_right = next.x - (dot.x + dot.width) >= 1.0
    is_on_a_later_row = next.y - dot.y > 100.0

    // A frame can start right after a stop bit's sample, but then it's at the other level.
    is_other_level = (next.y - dot.y).abs() >= dot.height + 1.0
    expect is_to_the_right
      or is_on_a_later_row
      or (is_other_level and (index + 1) % frame_size == 0)
  }
}

// As it's painted, a figure of one strip has this many dots, and each is on the trace.
pub fn expect_painted_on_trace(tab: BrowserTab, figure: Str, count: Int) {
  (dots, strip) = (painted_dots(tab, figure), tab.bounding_box(css("{figure} .screen svg")))
  (points, scale) = (trace_of(tab, figure), strip.height / 200.0)
  expect dots.size == count
  for dot in dots {
    (x, y) = (dot.x + dot.width / 2.0 - strip.x, dot.y + dot.height / 2.0 - strip.y)
    expect height_at(points, x / scale) == (y / scale).round()
  }
}

pub fn painted_dots(tab: BrowserTab, figure: Str) -> List<BoundingBox> {
  tab.bounding_boxes(css("{figure} .sample circle"))
}

// The data bits come after the start bit, lowest first.
fn byte_of(levels: [Bool]) -> u8 {
  var value = 0
  for is_high in reverse levels[1..9] {
    value = value * 2 + if is_high { 1 } else { 0 }
  }

  u8(value)
}

fn is_near(a: F64, b: F64) -> Bool { (a - b).abs() < 0.001 }

pub fn trace_of(tab: BrowserTab, strip: Str) -> Text {
  tab.attribute(css("{strip} .trace"), "points") else panic("there is no trace")
}

// The height of a polyline just to the right of x.
fn height_at(points: Str, x: F64) -> F64? {
  var height: F64? = none
  for point in points.split(' ') {
    (left, right) = point.cut(',')
    if (try left.to_float()) <= x { height = right?.to_float() }
  }

  height
}

fn width_of(tab: BrowserTab, strip: Str) -> F64 {
  box = tab.attribute(css(strip), "viewBox") else panic("there is no viewBox")
  box.split(' ').list()[2].to_float() else panic("the width isn't a number")
}

// The x and y of each reading's dots, which it checks are on the trace. A sample whose bit is split
// between two rows is in both, but has its dot in only one.
fn dots_on_trace(tab: BrowserTab, strip: Str) -> List<List<(F64, F64)>> {
  points = trace_of(tab, strip)
  var readings = List<List<(F64, F64)>>()
  for reading in 1..=tab.count(css("{strip} .reading")) {
    samples = "{strip} .reading:nth-child({reading}) .sample"
    var dots = List<(F64, F64)>()
    for position in 1..=tab.count(css(samples)) {
      dot = "{samples}:nth-child({position}) circle"
      if tab.count(css(dot)) == 0 { continue }
      (x, y) = (number_in(tab, dot, "cx"), number_in(tab, dot, "cy"))
      expect height_at(points, x) == y
      dots.push((x, y))
    }

    readings.push(dots)
  }

  readings
}
