// A whole capture on one strip, which is as long as it has to be for every bit and dot to show.
import icons { Icon }
import page
import ./axis { Axis }
import ./samples { Samples }
import ./scope { Screen, Strip }
import ./signal { Signal }
import ./viewport
import ../rules/capture { Capture }
import ../rules/frame { Flags }

const narrowest_bit = 10.0

// A jump leaves this much room between what it goes to and the edge of the screen.
const margin = 24.0

fn whole_axis(capture: Capture, room: F64) -> Axis {
  (sending, bits) = (capture.sent.settings, capture.bit_count())

  // Whichever end has the shorter bits sets the scale, unless there is room to spare.
  legible = narrowest_bit * max(F64(capture.listening.baud) / F64(sending.baud), 1.0)
  Axis { sending, from: 0, to: bits, bit_width: max(legible, room / F64(bits)) }
}

pub view Replay(
  capture: Capture,
  label: Str,
  flags: Flags = :shown,
  least_width: F64 = 0.0,
  ...div,
) {
  whole = whole_axis(capture, viewport.scope_width)

  <Screen ...>
    <Strip axis={whole} role="img" aria-label={label} style.min-width="{least_width}px">
      <Signal capture={capture} axis={whole}/>
      <Samples capture={capture} axis={whole} flags={flags}/>
    </Strip>
  </Screen>
}

type Jump = first | earlier | later | last

// At 1200 against 115200 a strip is hundreds of screens long, and most of them have no dot. So this
// has buttons that go from dot to dot. The page can have only one.
pub view LongReplay(capture: Capture, label: Str) {
  live whole = whole_axis(capture, viewport.scope_width)
  live is_long = @whole.width() > viewport.scope_width + 1.0
  live dots =
    capture.readings.flat_map(reading => reading.samples.map(dot => @whole.x_of(dot.time)))

  // Even the idle bits can fill a screen or more, so each new signal is shown from its first edge.
  task rewind {
    restart on capture

    scroll_to(@whole.x_of(capture.readings.first()?.edge else 0) - margin)
  }

  fn jump(to: Jump) {
    (some(screen), some(strip)) =
      (page.rect("#long-replay"), page.rect("#long-replay svg")) else return
    on_screen = @dots.map(x => strip.x - screen.x + x * strip.width / @whole.width())
    distance = distance_to(to, on_screen, screen.width) else return
    scroll_to(screen.x - strip.x + distance)
  }

  // A strip shrinks with its screen, as when a scroll bar takes some of the window. A long one
  // mustn't, since `rewind` scrolls by the axis's own pixels.
  <Replay
    capture={capture}
    label={label}
    least_width={if @is_long { @whole.width() } else { 0.0 }}
    id="long-replay"
    tabindex="0"
  />
  if @is_long {
    <div class="jumps" role="group" aria-label="Move along the signal">
      <button type="button" class="plain key" on.click={jump(:first)}>"First dot"</button>
      <button type="button" class="plain key" aria-label="Earlier dots" on.click={jump(:earlier)}>
        <Icon name={icons.chevron_left}/>
      </button>
      <button type="button" class="plain key" aria-label="Later dots" on.click={jump(:later)}>
        <Icon name={icons.chevron_right}/>
      </button>
      <button type="button" class="plain key" on.click={jump(:last)}>"Last dot"</button>
    </div>
  }
}

fn scroll_to(left: F64) {
  Window.scroll("long-replay", left.to_int_clamped(0, Int.max_value()), 0)
}

// How far to scroll, if there is a dot to go to. `dots` are measured from the screen's left edge.
fn distance_to(to: Jump, dots: [F64], width: F64) -> F64? {
  match to {
    :first => dots.first().map(x => x - width / 2.0)
    :earlier => dots.last_where(x => x < margin / 2.0).map(x => x - width + margin)
    :later => dots.first_where(x => x > width - margin / 2.0).map(x => x - margin)
    :last => dots.last().map(x => x - width / 2.0)
  }
}
