import ../message { LetterPicker }
import ../parts/panel { Panel }
import ../parts/speed_slider { SpeedSlider }
import ../rules/capture { Capture }
import ../rules/glyphs
import ../rules/sender { Transmission }
import ../rules/settings { Baud, Settings }
import ../rules/stops { within_15_percent }
import ../scope/axis { Axis }
import ../scope/samples { Samples }
import ../scope/scope { Screen, Strip }
import ../scope/signal { Signal }

const board = Settings {}
const bits_in_view = 14

pub view Stretching() {
  <div class="prose">
    <h2>"The receiver brings its own clock"</h2>
    <p>
      "Look for the boundary between two zeros in a row. There isn’t one. The wire just stays low, and "
      "only a clock can say for how many bits. No wire carries that clock, so both ends are told the "
      "speed beforehand: say 9600 bits a second, or 9600 "<strong>"baud"</strong>"."
    </p>
    <p>
      "The receiver waits for the wire to fall, counts off half a bit, and looks. Then it looks again "
      "after each whole bit, by its own reckoning. Those ten glances, or "<strong>"samples"</strong>
      ", are all that it ever knows of the letter."
    </p>
  </div>
  <Stretcher/>
  <div class="prose">
    <p>
      "The error adds up. A clock that’s 2% off puts the first sample only a hundredth of a bit from "
      "the middle, but the last about a fifth of a bit. The last is always the first to fall off."
    </p>
    <p>
      "That sample is also the receiver’s one clue. A stop bit has to be high, so a low one is flagged "
      "as a "<strong>"framing error"</strong>". Many consoles print the byte anyway. This one does "
      "too, with a dotted underline."
    </p>
  </div>
}

// The pointer that holds the clock, and where it and the speed were when it took hold.
data Grip { pointer: Int, x: F64, baud: Baud }

// The speed at which the end of the receiver's frame has moved as far as the pointer has.
fn Grip.speed_at(self, x: F64, strip_width: F64) -> Baud {
  speed_times_length = F64(board.baud * board.parity.frame_size)
  length = speed_times_length / F64(@baud) + (x - @x) / strip_width * F64(bits_in_view)
  within_15_percent.nearest(speed_times_length / max(length, 1.0))
}

view Stretcher() {
  var baud: Baud = board.baud
  var grip: Grip? = none
  live heard =
    Capture(Transmission { bytes: [message.letter], settings: board }, Settings { baud: @baud })
  live close_up = Axis {
    sending: board,
    from: 1,
    to: 1 + bits_in_view,
    bit_width: scope.close_up_bit_width(bits_in_view),
  }

  fn take_hold(event: PointerEvent) {
    if event.button == 0 { @grip = Grip { pointer: event.id, x: event.x, baud: @baud } }
  }

  fn pull(event: PointerEvent) {
    if @grip is some(grip) and grip.pointer == event.id {
      @baud = grip.speed_at(event.x, event.width)
    }
  }

  // The browser has taken the touch, most likely to scroll, so the reader didn't mean to stretch.
  fn spring_back() {
    if @grip.take() is some(grip) { @baud = grip.baud }
  }

  <Panel id="stretching">
    <LetterPicker/>
    <Screen>
      <Strip
        axis={@close_up}
        zoom={scope.close_up_zoom}
        class="elastic"
        role="img"
        aria-label="One frame, with the receiver’s clock laid against it"
        on.pointerdown={take_hold(event)}
        on.pointermove={pull(event)}
        on.pointerup={@grip = none}
        on.pointercancel={spring_back()}
      >
        <Signal capture={@heard} axis={@close_up}/>
        <Samples capture={@heard} axis={@close_up}/>
        frame_time = board.parity.frame_size * @heard.listening.bit_time()
        <Handle x={@close_up.x_of(@heard.readings[0].edge + frame_time)}/>
      </Strip>
    </Screen>
    <SpeedSlider baud={edit @baud} parity={@heard.listening.parity} sending={board}/>
    <p class="commentary" role="status">{describe_drift(@heard)}</p>
    view caption() {
      <strong>"Pull the blue handle to stretch the receiver’s clock."</strong>
      " A sample turns red once it has drifted out of the bit that it was meant for."
    }
  </Panel>
}

view Handle(x: F64) {
  <g class="handle">
    <rect x={x} y="132" width="28" height="28" rx="7"/>
    <text x={x + 14.0} y="152">"↔"</text>
  </g>
}

fn describe_drift(capture: Capture) -> Text {
  reading = capture.readings[0]
  var strayed = 0
  for position in 0..reading.samples.size {
    if capture.has_strayed(reading, position) { strayed += 1 }
  }

  sent = glyphs.label(capture.sent.bytes[0])
  if strayed == 0 {
    return "Every sample lands in its own bit, so “{sent}” is read as “{sent}”."
  }

  // The last sample is always the first to stray.
  if strayed == 1 {
    return "Only the stop bit’s sample has drifted out of place, so “{sent}” is still read as “{sent}”."
  }

  drift = "{strayed} samples have drifted out of place"
  if capture.has_same_bytes() {
    return "{drift}. By luck, the eight data bits still spell “{sent}”."
  }

  "{drift}, and “{sent}” is read as “{glyphs.label(capture.output()[0].byte)}”."
}
