import ../message { MessageField }
import ../parts/panel { Panel }
import ../rules/capture { Capture }
import ../rules/sender { Transmission }
import ../rules/settings { Settings }
import ../scope/axis { Axis }
import ../scope/scope { Screen, Strip }
import ../scope/signal { Signal }

pub view Opening() {
  <header>
    <h1>"Why the Console Prints Garbage"</h1>
    <p>"The board is probably fine. Two clocks disagree about how long a bit lasts."</p>
  </header>
  <FirstLook/>
}

view FirstLook() {
  live heard = Capture(Transmission { bytes: message.bytes, settings: Settings {} }, Settings {})
  live whole = Axis {
    sending: @heard.sent.settings,
    from: 0,
    to: @heard.bit_count(),
    bit_width: 18.0,
  }

  <Panel id="opening" caption="The yellow line is the voltage on the wire.">
    <MessageField label="The board sends"/>
    <Screen>
      <Strip axis={@whole} role="img" aria-label="The message as a signal">
        <Signal capture={@heard} axis={@whole}/>
      </Strip>
    </Screen>
  </Panel>
}
