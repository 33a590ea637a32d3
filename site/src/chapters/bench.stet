import icons { Icon }
import ../message { MessageField }
import ../parts/choice { Choice, ParityChoice }
import ../parts/panel { Panel }
import ../parts/speed_slider { SpeedSlider }
import ../parts/terminal { Terminal }
import ../rules/capture { Capture }
import ../rules/sender { Glitch, Transmission, idle_bits }
import ../rules/settings { Baud, Settings }
import ../rules/stops { Speeds }
import ../scope/glitch_strip { GlitchStrip }
import ../scope/legend { Legend }
import ../scope/playback { playback }
import ../scope/rows
import ../scope/scope { Screen }
import ../scope/viewport

const sender_speeds: List<Baud> = [4800, 9600, 19_200]
const receiver_speeds = Speeds { slowest: 4800, fastest: 19_200 }

pub view Bench() {
  <div class="prose">
    <h2>"The whole bench"</h2>
    <p>
      "Here is all of your message, with every knob. Set the sender to half the receiver’s speed, and "
      "count the characters. Give one end parity and the other none. Or put a single glitch in the "
      "middle of a start bit, marked ▸, and see how many letters it takes the receiver to find its feet."
    </p>
  </div>
  <Workbench/>
}

view Workbench() {
  var sending = Settings {}
  var listening = Settings {}
  var glitches: List<Glitch> = []
  live sent = Transmission { bytes: message.bytes, settings: @sending, glitches: @glitches }
  live heard = Capture(@sent, @listening)
  live player = playback(@heard.bit_count())
  live until = @player.position.map(
    bits => (bits * F64(@sending.bit_time())).to_int_clamped(0, Int.max_value())
  )

  <Panel id="bench">
    <div class="pair">
      <MessageField id="bench-message" label="Your message"/>
      <Terminal capture={@heard} until={@until}/>
      <div class="controls for-sender">
        <Choice
          title="Sender’s speed"
          options={sender_speeds}
          chosen={@sending.baud}
          on.choose={@sending.baud = value}
        >
          view label(baud) { "{baud}" }
        </Choice>
        <ParityChoice title="Sender’s parity" parity={edit @sending.parity}/>
      </div>
      <div class="controls for-receiver">
        <ParityChoice title="Receiver’s parity" parity={edit @listening.parity}/>
        <button
          type="button"
          class="plain key"
          disabled={@listening == @sending}
          on.click={@listening = @sending}
        >
          "Match the sender"
        </button>
      </div>
    </div>
    <SpeedSlider
      baud={edit @listening.baud}
      parity={@listening.parity}
      sending={@sending}
      speeds={receiver_speeds}
    />
    <div class="toolbar">
      <button type="button" class="plain key play" on.click={@player.toggle()}>
        if @until is none {
          <Icon name={icons.play}/>"Play in slow motion"
        } else {
          <Icon name={icons.skip_forward}/>"Skip to the end"
        }
      </button>
      <button
        type="button"
        class="plain key"
        disabled={@glitches.is_empty()}
        on.click={@glitches.clear()}
      >
        "Clear the glitches"
      </button>
      <Legend/>
    </div>
    <Staves
      capture={@heard}
      until={@until}
      on.toggle={@glitches = @sent.glitches_toggled_at(value)}
    />
    view caption() {
      <strong>"Click the wire to add glitches."</strong>
      " The flags are all that a real receiver knows. Red and green are ours, since we can see what was sent."
    }
  </Panel>
}

view Staves(capture: Capture, until: Int?, on.toggle: Int) {
  <Screen>
    for index, row in rows.wrap(capture, viewport.scope_width) key index {
      // Only the first row begins with idle bits, so the others are indented to line up with it.
      indent = if index == 0 { 0.0 } else { F64(idle_bits) * row.bit_width / viewport.scope_width }
      <GlitchStrip
        capture={capture}
        axis={row}
        until={until}
        style.margin-left="{indent * 100.0}%"
        on.toggle={on.toggle(value)}
      />
    }
  </Screen>
}
