// The speeds that a slider stops at, and which of them are safe.
import ./agreement
import ./frame { Parity }
import ./settings { Baud, Settings }

// This is half a percent of 9600 baud.
pub const step = 48

pub data Speeds { slowest: Baud, fastest: Baud } where slowest < fastest

pub const within_15_percent = Speeds { slowest: 8160, fastest: 11_040 }

// The slider's stop that is closest to a speed.
pub fn Speeds.nearest(self, baud: F64) -> Baud {
  steps = ((baud - F64(@slowest)) / F64(step)).round()
  @slowest + steps.to_int_clamped(0, (@fastest - @slowest) / step) * step
}

// How far along the slider a speed is, as a percentage.
pub fn Speeds.percent_at(self, baud: Int) -> F64 {
  (F64(baud - @slowest) * 100.0 / F64(@fastest - @slowest)).clamp(0.0, 100.0)
}

// The first and last stops at which a receiver with this parity keeps up.
pub fn Speeds.safe_band(self, sending: Settings, parity: Parity) -> (Baud, Baud)? {
  // Every speed in the band is safe, and no safe stop is left out of it.
  claim if result is some((first, last)) {
    first <= last
      and every baud in first..=last { agreement.keeps_up(sending, Settings { baud, parity }) }
  } by {
    if result is some((first, last)) {
      agreement.safe_speeds_have_no_gap(sending, parity, first, last)
    }
  }

  claim every baud in @slowest..=@fastest by step {
    if agreement.keeps_up(sending, Settings { baud, parity }) {
      result is some((first, last)) and first <= baud <= last
    }
  }

  stops = List.filled_by((@fastest - @slowest) / step + 1, index => @slowest + index * step)
  prove every baud in @slowest..=@fastest by step { stops[(baud - @slowest) / step] == baud }
  slowest = try stops.first_where(baud => agreement.keeps_up(sending, Settings { baud, parity }))
  fastest = try stops.last_where(baud => agreement.keeps_up(sending, Settings { baud, parity }))
  (slowest, fastest)
}

expect within_15_percent.safe_band(Settings {}, :off) is some((9168, 10_128))
