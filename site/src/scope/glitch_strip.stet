// A strip on which the reader adds and removes glitches, by mouse, by finger or by keyboard.
import ./axis { Axis }
import ./samples { Samples }
import ./scope { Strip }
import ./signal { Signal }
import ../rules/capture { Capture }
import ../rules/sender { Transmission }
import ../rules/settings { slices_per_bit }

// `on.toggle` is given the number of a slice of the wire.
pub view GlitchStrip(
  capture: Capture,
  axis: Axis,
  zoom: F64 = 1.0,
  until: Int? = none,
  on.toggle: Int,
  ...svg,
) {
  var cursor: Int? = none
  var is_finger = false

  // A strip can run on past the sender's last idle bit, where there is nothing to glitch.
  live first = axis.from * slices_per_bit
  live end = min(axis.to * slices_per_bit, capture.sent.slice_count())
  live target: Int? = if @cursor is some(slice) and @first <= slice < @end { slice } else { none }

  fn click(event: PointerEvent) {
    slice = axis.slice_at(event.x / event.width)
    if slice < @end {
      on.toggle(if @is_finger { slice_for_finger(capture.sent, slice) } else { slice })
    }
  }

  fn move_cursor(step: Int) {
    if @first >= @end { return }
    @cursor = if @target is some(slice) { (slice + step).clamp(@first, @end - 1) } else { @first }
  }

  // The browser scrolls a long strip with the arrow keys. To keep the cursor in view, it may only
  // scroll right once the cursor has reached the end. Going left, it outruns the cursor.
  fn move_right(event: KeyEvent) {
    if @target != @end - 1 { event.prevent_default() }
    move_cursor(1)
  }

  fn press() {
    if @target is some(slice) { on.toggle(slice) }
  }

  <Strip
    axis={axis}
    zoom={zoom}
    class="glitchable"
    role="application"
    aria-label="The wire. Move along it with the arrow keys, and press Enter to add or remove a glitch."
    tabindex="0"
    on.pointerdown={@is_finger = event.touch}
    on.pointermove={@cursor = axis.slice_at(event.x / event.width)}
    on.pointerleave={@cursor = none}
    on.blur={@cursor = none}
    on.click={click(event)}
    on.keydown.left={move_cursor(-1)}
    on.keydown.right={move_right(event)}
    on.keydown.enter={press()}
    on.keydown.space.prevent={press()}
    ...
  >
    for slice in @first..@end {
      if capture.sent.is_glitched(slice) { <Mark class="glitch" slice={slice} axis={axis}/> }
    }
    if @target is some(slice) { <Mark class="cursor" slice={slice} axis={axis}/> }
    <Signal capture={capture} axis={axis}/>
    <Samples capture={capture} axis={axis} until={until}/>
  </Strip>
}

view Mark(slice: Int, axis: Axis, ...rect) {
  slice_time = axis.sending.slice_time()
  <rect
    x={axis.x_of(slice * slice_time)}
    y="55"
    width={axis.width_of(slice_time)}
    height="72"
    rx="2"
    ...
  />
}

// A finger is too blunt to pick a slice. It gets the glitch that its bit has, or else the middle.
fn slice_for_finger(sent: Transmission, touched: Int) -> Int {
  start = touched.round_down(slices_per_bit)
  for slice in start..start + slices_per_bit {
    if sent.is_glitched(slice) { return slice }
  }

  start + slices_per_bit / 2
}
