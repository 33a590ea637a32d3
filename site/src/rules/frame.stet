// A frame is one byte as it travels: a start bit, eight data bits, perhaps a parity bit, and a stop
// bit. A level is a Bool throughout the rules, where true is high and stands for 1.

pub table Parity | label: Str | shorthand: Str | frame_size: Int {
  off            | "None"     | "8N1"          | 10
  even           | "Even"     | "8E1"          | 11
  odd            | "Odd"      | "8O1"          | 11
}

// Bit 0 is the least significant, and is sent first.
pub type BitNumber = Int where 0 <= it < 8

pub type Role = start | data(BitNumber) | parity | stop

// What a receiver makes of one frame.
pub data Received { byte: u8, has_parity_error: Bool = false, has_framing_error: Bool = false }

pub fn Received.is_flagged(self) -> Bool { @has_parity_error or @has_framing_error }

// Just the bytes of an output, without their flags.
pub fn bytes_of(output: [Received]) -> List<u8> {
  // Both the code and its specs use this, so it's pinned down here.
  claim result.size == output.size and every i, byte in result { byte == output[i].byte }

  output.map(received => received.byte)
}

// Whether a terminal reports parity and framing errors, or just prints the bytes.
pub type Flags = shown | hidden

pub fn Received.as_seen(self, flags: Flags) -> Received {
  claim result.byte == @byte
  claim if flags == :shown { result == self } else { not result.is_flagged() }

  if flags == :shown { self } else { Received { byte: @byte } }
}

pub fn role_at(position: Int, parity: Parity) -> Role {
  require 0 <= position < parity.frame_size

  if position == 0 { return :start }
  if position <= 8 { return :data(position - 1) }
  if position == parity.frame_size - 1 { :stop } else { :parity }
}

// The level that a sender holds for one bit of this byte's frame.
pub fn level_for(role: Role, byte: u8, parity: Parity) -> Bool {
  match role {
    :start => false
    :data(number) => bit_of(byte, number)
    :parity => has_odd_ones(byte) == (parity == :even)
    :stop => true
  }
}

pub fn decode(levels: [Bool], parity: Parity) -> Received {
  require levels.size == parity.frame_size

  // These use none of the sender's helpers, so the two ends can't agree on a wrong layout.
  claim every number in 0..8 { levels[1 + number] == (result.byte & (1 << number) != 0) }
  claim result.has_framing_error == not levels[if parity == :off { 9 } else { 10 }]
  claim result.has_parity_error == match parity {
    :off => false
    :even => levels[1..10].count(level => level) % 2 == 1
    :odd => levels[1..10].count(level => level) % 2 == 0
  }

  byte = byte_of(levels[1..9])
  Received {
    byte,
    has_parity_error: parity != :off and levels[9] != level_for(:parity, byte, parity),
    has_framing_error: not levels[levels.size - 1],
  }
}

pub fn bit_of(byte: u8, number: BitNumber) -> Bool { (byte >> number) & 1 == 1 }

fn has_odd_ones(byte: u8) -> Bool {
  var is_odd = false
  for number in 0..8 { is_odd = is_odd != bit_of(byte, number) }

  is_odd
}

fn byte_of(bits: [Bool]) -> u8 {
  require bits.size == 8
  claim every number in 0..8 { bit_of(result, number) == bits[number] }

  var byte: u8 = 0
  for number in 0..8 {
    if bits[number] { byte |= u8(1) << number }
  }

  byte
}

// Whether these are the levels of the byte's frame, with those at the `flipped` positions inverted.
pub spec fn is_frame(levels: [Bool], byte: u8, parity: Parity, flipped: [Int]) -> Bool {
  levels.size == parity.frame_size and every position in 0..levels.size {
    levels[position]
      == (level_for(role_at(position, parity), byte, parity) != flipped.has(position))
  }
}

pub proof fn a_whole_frame_decodes(levels: [Bool], byte: u8, parity: Parity) {
  require is_frame(levels, byte, parity, [])
  claim decode(levels, parity) == Received { byte }
}

pub proof fn parity_catches_one_flip(levels: [Bool], byte: u8, parity: Parity, position: Int) {
  require parity != :off and 1 <= position <= 9
  require is_frame(levels, byte, parity, [position])
  claim decode(levels, parity).has_parity_error

  prove every number in 0..8 {
    levels[number + 1] == (bit_of(byte, number) != (position == number + 1))
  }

  prove (has_odd_ones(byte_of(levels[1..9])) == has_odd_ones(byte)) == (position == 9) by {
    cases position
  }
}

pub proof fn parity_misses_two_flips(levels: [Bool], byte: u8, parity: Parity, a: Int, b: Int) {
  require 1 <= a < b <= 8
  require is_frame(levels, byte, parity, [a, b])
  claim decode(levels, parity).byte != byte and not decode(levels, parity).is_flagged()

  prove every number in 0..8 {
    levels[number + 1] == (bit_of(byte, number) != (a == number + 1 or b == number + 1))
  }

  prove has_odd_ones(byte_of(levels[1..9])) == has_odd_ones(byte) by { cases a }
}
