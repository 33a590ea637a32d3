// What the two ends of a serial line have to agree on, and the unit that their clocks count in.
import ./frame { Parity }

// Time is a whole number of ticks. This many make a second, so that at every standard speed a bit,
// its half and its thirds are whole numbers too.
pub const ticks_per_second = 3_456_000_000

// The wire's level is kept for each third of a bit, which is how long a glitch lasts.
pub const slices_per_bit = 3

pub type Baud = Int where 300 <= it <= 115_200

pub data Settings { baud: Baud = 9600, parity: Parity = :off }

// Other speeds round up, so that a sample which is due exactly on an edge never comes before it.
pub fn Settings.slice_time(self) -> Int {
  claim 10_000 <= result <= 3_840_000

  ticks_per_second.ceil_div(slices_per_bit * @baud)
}

pub fn Settings.bit_time(self) -> Int { @slice_time() * slices_per_bit }

// As a terminal program writes it, such as "9600 8N1".
pub fn Settings.label(self) -> Text { "{@baud} {@parity.shorthand}" }

expect Settings { baud: 9600 }.bit_time() * 9600 == ticks_per_second
expect Settings { baud: 4800, parity: :even }.label() == "4800 8E1"
