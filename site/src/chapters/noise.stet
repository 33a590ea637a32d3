import ../message { LetterPicker }
import ../parts/choice { Choice, ParityChoice }
import ../parts/panel { Panel }
import ../rules/capture { Capture }
import ../rules/frame { Parity, Role }
import ../rules/glyphs
import ../rules/sender { Glitch, Transmission }
import ../rules/settings { Settings }
import ../scope/axis { Axis }
import ../scope/glitch_strip { GlitchStrip }
import ../scope/scope { Screen }
import ../wording

const bits_in_view = 15

pub view Noise() {
  <div class="prose">
    <h2>"A glitch, and a bit to catch it"</h2>
    <p>
      "Even with perfect clocks, a motor starts or a loose jumper twitches, and for an instant the wire "
      "lies. Whether that matters is a question of timing. Between two samples, the receiver isn’t "
      "looking. Right on one, it takes the lie for the truth."
    </p>
    <p>
      "The cheapest defense is one more bit. With "
      <strong>"even parity"</strong>
      ", the sender picks "
      "that bit so that it and the byte have an even number of ones between them. If the receiver "
      "counts an odd number, something has flipped. Odd parity is the same the other way around."
    </p>
  </div>
  <Glitcher/>
  <div class="prose">
    <p>
      "Parity catches any one flipped bit of the byte, though it can’t say which. Flip two and they "
      "cancel, so the wrong letter passes the check."
    </p>
    <p>
      "Now you can read the incantation in a terminal’s settings. "
      <code>"9600 8N1"</code>
      " is 9600 "
      "baud, 8 data bits, No parity and 1 stop bit. "<code>"8E1"</code>" has even parity, and "
      <code>"8O1"</code>" has odd."
    </p>
  </div>
}

table Experiment | label: Str {
  clean          | "Nowhere"
  between        | "Between samples"
  one_bit        | "On one bit"
  two_bits       | "On two bits"
  stop_bit       | "On the stop bit"
  idle           | "Before the start"
}

fn Experiment.glitches(self) -> List<Glitch> {
  match self {
    :clean => []
    :between => [Glitch { place: :frame(0, :data(1)), slice: 2 }]
    :one_bit => [on_sample(:data(1))]
    :two_bits => [on_sample(:data(1)), on_sample(:data(4))]
    :stop_bit => [on_sample(:stop)]
    :idle => [Glitch { place: :idle(0), slice: 1 }]
  }
}

fn on_sample(role: Role) -> Glitch { Glitch { place: :frame(0, role), slice: 1 } }

view Glitcher() {
  var glitches = Experiment.one_bit.glitches()
  var parity = Parity.off
  live both = Settings { parity: @parity }
  live heard =
    Capture(Transmission { bytes: [message.letter], settings: @both, glitches: @glitches }, @both)
  live close_up = Axis {
    sending: @both,
    from: 0,
    to: max(bits_in_view, @heard.bit_count()),
    bit_width: scope.close_up_bit_width(bits_in_view),
  }

  live experiment: Experiment? = Experiment.all.first_where(
    one => Transmission { ..@heard.sent, glitches: one.glitches() }.wire() == @heard.wire
  )

  <Panel id="noise">
    <LetterPicker/>
    <Screen>
      <GlitchStrip
        capture={@heard}
        axis={@close_up}
        zoom={scope.close_up_zoom}
        on.toggle={@glitches = @heard.sent.glitches_toggled_at(value)}
      />
    </Screen>
    <div class="controls">
      <div class="for-glitch">
        <Choice
          title="Put a glitch"
          options={Experiment.all}
          chosen={@experiment}
          on.choose={@glitches = value.glitches()}
        >
          view label(option) { {option.label} }
        </Choice>
      </div>
      <ParityChoice title="Parity at both ends" parity={edit @parity}/>
    </div>
    <p class="commentary" role="status">{describe(@heard)}</p>
    view caption() {
      <strong>"Click the wire to add a glitch, and again to remove it."</strong>
      " Then turn parity on. A glitch flips the wire for a third of a bit."
    }
  </Panel>
}

fn describe(capture: Capture) -> Text {
  if capture.readings.all(reading => reading.received is not none) {
    return describe_arrival(capture)
  }

  "The wire falls, but is high again at the first sample, so that’s dismissed as a false start. "
    + describe_arrival(capture)
}

fn describe_arrival(capture: Capture) -> Text {
  sent = "“{glyphs.label(capture.sent.bytes[0])}”"
  output = capture.output()
  if output.is_empty() { return "{sent} never arrives." }
  [received] = output
    else return "An extra fall passes for a start bit, so {sent} turns into {output.size} characters."

  got = "“{glyphs.label(received.byte)}”"
  match (capture.has_same_bytes(), wording.errors(received)) {
    (true, none) => "{sent} arrives intact."
    (true, some(errors)) => "{sent} arrives intact, but the receiver flags a {errors}."
    (false, none) => "{sent} arrives as {got}, and the receiver notices nothing wrong."
    (false, some(errors)) => "{sent} arrives as {got}, and the receiver flags a {errors}."
  }
}
