// A whole capture on one strip, which is as long as it has to be for every bit and dot to show.
import icons { Icon }
import page
import ./axis { Axis }
import ./samples { Samples }
import ./scope { Screen, Strip }
import ./signal { Signal }
import ./viewport
import ../rules/capture { Capture }
import ../rules/frame { Flags }

const narrowest_bit = 10.0

// A jump leaves this much room between what it goes to and the edge of the screen.
const margin = 24.0

// A strip that just fits is the room divided by its bits and multiplied back, which rounding can
// leave a hair too wide. So only one that is more than a pixel over counts as long.
const rounding_allowance = 1.0

const screen_id: Literal = "long-replay"

fn whole_axis(capture: Capture, room: F64) -> Axis {
  (sending, bits) = (capture.sent.settings, capture.bit_count())

  // Whichever end has the shorter bits sets the scale, unless there is room to spare.
  legible = narrowest_bit * max(F64(capture.listening.baud) / F64(sending.baud), 1.0)
  Axis { sending, from: 0, to: bits, bit_width: max(legible, room / F64(bits)) }
}

view WholeStrip(capture: Capture, axis: Axis, label: Str, flags: Flags = :shown, ...svg) {
  <Strip axis={axis} role="img" aria-label={label} ...>
    <Signal capture={capture} axis={axis}/>
    <Samples capture={capture} axis={axis} flags={flags}/>
  </Strip>
}

pub view Replay(capture: Capture, label: Str, flags: Flags) {
  whole = whole_axis(capture, viewport.scope_width)

  <Screen><WholeStrip capture={capture} axis={whole} label={label} flags={flags}/></Screen>
}

type Jump = first | earlier | later | last

// At 1200 against 115200 a strip is hundreds of screens long, and most of them have no dot. So this
// has buttons that go from dot to dot. The page can have only one.
pub view LongReplay(capture: Capture, label: Str) {
  live whole = whole_axis(capture, viewport.scope_width)
  live is_long = @whole.width() > viewport.scope_width + rounding_allowance
  live dots =
    capture.readings.flat_map(reading => reading.samples.map(dot => @whole.x_of(dot.time)))

  // Even the idle bits can fill a screen or more, so each new signal is shown from its first edge.
  task rewind {
    restart on capture

    scroll_to(@whole.x_of(capture.readings.first()?.edge else 0) - margin)
  }

  fn jump(to: Jump) {
    (some(screen), some(strip)) =
      (page.rect("#{screen_id}"), page.rect("#{screen_id} svg")) else return
    on_screen = @dots.map(x => strip.x - screen.x + x * strip.width / @whole.width())
    distance = distance_to(to, on_screen, screen.width) else return
    scroll_to(screen.x - strip.x + distance)
  }

  <Screen id={screen_id} tabindex="0">
    // A strip shrinks with its screen, as when a scroll bar takes some of the window. A long one
    // mustn't, since `rewind` scrolls by the axis's own pixels.
    <WholeStrip
      capture={capture}
      axis={@whole}
      label={label}
      style.min-width="{if @is_long { @whole.width() } else { 0.0 }}px"
    />
  </Screen>
  if @is_long {
    <div class="jumps" role="group" aria-label="Move along the signal">
      <button type="button" class="plain key" on.click={jump(:first)}>"First dot"</button>
      <button type="button" class="plain key" aria-label="Earlier dots" on.click={jump(:earlier)}>
        <Icon name={icons.chevron_left}/>
      </button>
      <button type="button" class="plain key" aria-label="Later dots" on.click={jump(:later)}>
        <Icon name={icons.chevron_right}/>
      </button>
      <button type="button" class="plain key" on.click={jump(:last)}>"Last dot"</button>
    </div>
  }
}

fn scroll_to(left: F64) {
  Window.scroll(screen_id, left.to_int_clamped(0, Int.max_value()), 0)
}

// How far to scroll, if there is a dot to go to. `dots` are measured from the screen's left edge.
fn distance_to(to: Jump, dots: [F64], width: F64) -> F64? {
  match to {
    :first => dots.first().map(x => x - width / 2.0)
    :earlier => dots.last_where(x => x < margin / 2.0).map(x => x - width + margin)
    :later => dots.first_where(x => x > width - margin / 2.0).map(x => x - margin)
    :last => dots.last().map(x => x - width / 2.0)
  }
}
