// What the two ends of a serial line have to agree on, and the unit that their clocks count in.
import ./frame { Parity }

// Time is a whole number of ticks. This many make a second, so that at every standard speed a bit,
// its half and its thirds are whole numbers too.
pub const ticks_per_second = 3_456_000_000

// The wire's level is kept for each third of a bit, which is how long a glitch lasts.
pub const slices_per_bit = 3

// The fastest is 115200 on a clock that runs 1% fast.
pub type Baud = Int where 300 <= it <= 116_352

pub data Settings { baud: Baud = 9600, parity: Parity = :off }

// Other speeds round up, so that a sample which is due exactly on an edge never comes before it.
pub fn Settings.slice_time(self) -> Int {
  claim 9901 <= result <= 3_840_000

  ticks_per_second.ceil_div(slices_per_bit * @baud)
}

pub fn Settings.bit_time(self) -> Int { @slice_time() * slices_per_bit }

pub proof fn a_bit_lasts_a_second_over_the_speed(settings: Settings) {
  spec baud = settings.baud
  spec bit_time = settings.bit_time()

  // Rounding adds under three ticks, which is less than a nanosecond.
  claim (bit_time - 3) * baud < ticks_per_second <= bit_time * baud
  claim (bit_time * baud - ticks_per_second) * 1_000_000_000 < ticks_per_second * baud

  // At a standard speed nothing is rounded, and neither is the middle of the bit.
  claim if baud is 300 | 600 | 1200 | 2400 | 4800 | 9600 | 19_200 | 38_400 | 57_600 | 115_200 {
    bit_time * baud == ticks_per_second and bit_time % 2 == 0
  }
}

pub proof fn a_faster_bit_is_no_longer(slow: Settings, fast: Settings) {
  require slow.baud <= fast.baud
  claim fast.bit_time() <= slow.bit_time()
}

// As a terminal program writes it, such as "9600 8N1".
pub fn Settings.label(self) -> Text { "{@baud} {@parity.shorthand}" }

expect Settings { baud: 9600 }.bit_time() * 9600 == ticks_per_second
expect Settings { baud: 4800, parity: :even }.label() == "4800 8E1"
