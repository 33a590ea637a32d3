import ../rules/agreement
import ../rules/frame { Parity }
import ../rules/settings { Baud, Settings }
import ../wording

// This is half a percent of 9600 baud.
const step = 48

pub data Speeds { slowest: Baud, fastest: Baud } where slowest < fastest

pub const within_15_percent = Speeds { slowest: 8160, fastest: 11_040 }

// The slider's stop that is closest to a speed.
pub fn Speeds.nearest(self, baud: F64) -> Baud {
  steps = ((baud - F64(@slowest)) / F64(step)).round()
  @slowest + steps.to_int_clamped(0, (@fastest - @slowest) / step) * step
}

// How far along the slider a speed is, as a percentage.
fn Speeds.percent_at(self, baud: Int) -> F64 {
  (F64(baud - @slowest) * 100.0 / F64(@fastest - @slowest)).clamp(0.0, 100.0)
}

fn Speeds.safe_stops(self, sending: Settings, parity: Parity) -> List<Int> {
  stops = List.filled_by((@fastest - @slowest) / step + 1, index => @slowest + index * step)
  stops.filter(baud => agreement.keeps_up(sending, Settings { baud, parity }))
}

expect within_15_percent.safe_stops(Settings {}, :off).first() == 9168
expect within_15_percent.safe_stops(Settings {}, :off).last() == 10_128

// `baud` and `parity` are the receiver's. The green part of the track has the speeds at which every
// byte arrives with no flag, so there is none if the two ends disagree about parity.
pub view SpeedSlider(
  edit baud: Baud,
  parity: Parity,
  sending: Settings,
  speeds: Speeds = within_15_percent,
) {
  live safe = speeds.safe_stops(sending, parity)
  live reading = "{@baud} baud, {wording.mismatch(@baud, sending.baud)}"

  <div class="speed">
    <div class="heading">
      <span class="caption">"Receiver’s speed"</span>
      <span class="readout">{@reading}</span>
    </div>
    <div class="track">
      <div class="groove">
        if @safe.first() is some(first) and @safe.last() is some(last) {
          <div
            class="safe"
            style.left="{speeds.percent_at(first - step / 2)}%"
            style.right="{100.0 - speeds.percent_at(last + step / 2)}%"
          ></div>
        }
        <div class="notch" style.left="{speeds.percent_at(sending.baud)}%">{sending.baud}</div>
      </div>
      <input
        type="range"
        aria-label="Receiver’s speed"
        aria-valuetext={@reading}
        min={speeds.slowest}
        max={speeds.fastest}
        step={step}
        value={edit @baud}
      />
    </div>
  </div>
}
