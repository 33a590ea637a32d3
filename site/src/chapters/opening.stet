import ../message { MessageField }
import ../parts/panel { Panel }
import ../parts/speed_slider { SpeedSlider }
import ../parts/terminal { Terminal }
import ../rules/capture { Capture }
import ../rules/sender { Transmission }
import ../rules/settings { Baud, Settings }
import ../scope/axis { Axis }
import ../scope/samples { Samples }
import ../scope/scope { Screen, Strip }
import ../scope/signal { Signal }
import ../scope/viewport

pub view Opening() {
  <header>
    <h1>"Why the Console Prints Garbage"</h1>
    <p>"The board is probably fine. Two clocks disagree about how long a bit lasts."</p>
  </header>
  <FirstLook/>
  <div class="prose">
    <p>
      "You wire up a new board, open a serial console and press reset. It should say hello. What you "
      "get looks like a cat walked across a Greek typewriter, and you start to wonder which part you "
      "have fried."
    </p>
    <p>
      "Most likely none. In the figure above, the board is working perfectly, and so is the console. "
      "The yellow signal never changes as you drag. All that changes is "
      <em>"when"</em>
      " the console "
      "looks at it."
    </p>
    <p>
      "None of the garbage on this page is made up. Each character is worked out from the dots on the "
      "line, so you can trace any of them back to its cause. Let’s start with one letter."
    </p>
  </div>
}

view FirstLook() {
  var baud: Baud = 10_272
  live sent = Transmission { bytes: message.bytes, settings: Settings {} }
  live heard = Capture(@sent, Settings { baud: @baud })
  live whole = Axis {
    sending: @sent.settings,
    from: 0,
    to: @heard.bit_count(),
    bit_width: (viewport.scope_width / 45.0).clamp(15.0, 22.0),
  }

  <Panel id="opening">
    <div class="pair">
      <MessageField id="opening-message" label="The board sends"/>
      <Terminal capture={@heard}/>
    </div>
    <Screen>
      <Strip axis={@whole} role="img" aria-label="The message as a signal, and where it is sampled">
        <Signal capture={@heard} axis={@whole}/>
        <Samples capture={@heard} axis={@whole}/>
      </Strip>
    </Screen>
    <SpeedSlider baud={edit @baud} parity={@heard.listening.parity} sending={@sent.settings}/>
    view caption() {
      <strong>"Drag the slider into the green, and type a message of your own."</strong>
      " The yellow line is the voltage on the wire, and each dot is a moment when the console reads it."
    }
  </Panel>
}
