import ../rules/frame { Parity }
import ../rules/settings { Baud, Settings }
import ../rules/stops { Speeds, step, within_15_percent }
import ../wording

// `baud` and `parity` are the receiver's. The green part of the track has the speeds at which every
// byte arrives with no flag, so there is none if the two ends disagree about parity.
pub view SpeedSlider(
  edit baud: Baud,
  parity: Parity,
  sending: Settings,
  speeds: Speeds = within_15_percent,
) {
  live safe = speeds.safe_band(sending, parity)
  live reading = "{@baud} baud, {wording.mismatch(@baud, sending.baud)}"

  <div class="speed">
    <div class="heading">
      <span class="caption">"Receiver’s speed"</span>
      <span class="readout">{@reading}</span>
    </div>
    <div class="track">
      <div class="groove">
        if @safe is some((first, last)) {
          <div
            class="safe"
            style.left="{speeds.percent_at(first - step / 2)}%"
            style.right="{100.0 - speeds.percent_at(last + step / 2)}%"
          ></div>
        }
        <div class="notch" style.left="{speeds.percent_at(sending.baud)}%">{sending.baud}</div>
      </div>
      <input
        type="range"
        aria-label="Receiver’s speed"
        aria-valuetext={@reading}
        min={speeds.slowest}
        max={speeds.fastest}
        step={step}
        value={edit @baud}
      />
    </div>
    <div role="status">
      if parity != sending.parity {
        <p class="clash">
          "The sender’s parity is {sending.parity.label} and the receiver’s is {parity.label}. "
          "No speed is safe until they agree."
        </p>
      }
    </div>
  </div>
}
