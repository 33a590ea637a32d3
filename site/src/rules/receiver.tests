import ./frame { Parity }
import ./sender { Transmission }

fn sending(text: Str) -> Transmission { Transmission { bytes: text.bytes, settings: Settings {} } }

test "samples are taken in the middle of the receiver's bits" {
  [reading, extra] =
    listen(sending("H").wire(), Settings { baud: 12_000 }) else panic("two readings")
  expect reading.edge == 720_000
  expect reading.samples[0].time == 864_000 and reading.end() == 3_456_000

  // It finishes so early that it takes the letter's last fall for another start bit.
  expect extra.edge == 3_600_000
}

test "at twice the speed, each bit is read twice" {
  // "H" is 0 00010010 1 on the wire. The second frame starts at the fall after its first one.
  expect output_of(listen(sending("H").wire(), Settings { baud: 19_200 }))
    == [Received { byte: 0b1000_0000 }, Received { byte: 0b1001_1000 }]
}

test "a short glitch on the idle wire is a false start" {
  var sent = sending("H")
  sent.glitches = sent.glitches_toggled_at(1)
  expect listen(sent.wire(), Settings {}).map(reading => reading.received)
    == [none, Received { byte: 'H' }]
}

// A receiver as a chip has it: a counter that steps through time, twelve steps to the sender's bit.
fn counter_model(wire: Wire, steps_per_bit: Int, parity: Parity) -> List<Received> {
  var output = List<Received>(), bits = List<Int>(), was_high = true, countdown = 0
  for step in 0..wire.levels.size * 4 + steps_per_bit * 12 {
    level = wire.levels.get(step / 4) else true
    if countdown == 0 {
      if was_high and not level { countdown = steps_per_bit / 2 }
    } else if countdown > 1 {
      countdown -= 1
    } else {
      bits.push(if level { 1 } else { 0 })
      is_whole = bits.size == if parity == :off { 10 } else { 11 }
      if is_whole { output.push(model_frame(bits, parity)) }
      countdown = if is_whole or bits == [1] { 0 } else { steps_per_bit }
      if countdown == 0 { bits.clear() }
    }

    was_high = level
  }

  output
}

fn model_frame(bits: [Int], parity: Parity) -> Received {
  var value = 0
  for at in reverse 1..9 { value = value * 2 + bits[at] }

  Received {
    byte: u8(value),
    has_parity_error: parity == if bits[1..10].sum() % 2 == 0 { Parity.odd } else { Parity.even },
    has_framing_error: bits.last() == 0,
  }
}

test "it agrees with a receiver made of a counter" (
  bytes: List<u8>,
  glitches: List<u8>,
  parities: (Parity, Parity),
  speed: u8,
) {
  choices = [4, 6, 8, 10, 12, 16, 20, 24, 48]
  steps_per_bit = choices[Int(speed) % choices.size]
  var sent = Transmission { bytes, settings: Settings { parity: parities.0 } }
  for slice in glitches {
    sent.glitches = sent.glitches_toggled_at(Int(slice) % sent.slice_count())
  }

  settings = Settings { baud: 9600 * 12 / steps_per_bit, parity: parities.1 }
  expect output_of(listen(sent.wire(), settings))
    == counter_model(sent.wire(), steps_per_bit, parities.1)
}
