// When two ends agree well enough, and the proof that every byte then gets through.
import ./frame { Parity, Received }
import ./receiver { Reading, free_at, is_heard, is_sampled, output_of }
import ./sender { Transmission }
import ./settings { Baud, Settings, slices_per_bit }
import ./wire { Wire, falls_at, is_high }

part proofs/agreement

// Whether the two have the same parity, and the receiver's last sample still lands in the stop bit.
pub fn keeps_up(sending: Settings, listening: Settings) -> Bool {
  claim if sending == listening { result }

  stop = sending.parity.frame_size - 1
  last_sample = stop * listening.bit_time() + listening.bit_time() / 2
  sending.parity == listening.parity
    and stop * sending.bit_time() <= last_sample < (stop + 1) * sending.bit_time()
}

// The essay's "margin of about 5% each way", in baud and not in ticks.
pub proof fn the_margin_is_about_five_percent(sending: Settings, listening: Settings) {
  spec gap = (listening.baud - sending.baud).abs()

  require sending.parity == listening.parity

  claim if gap * 100 <= sending.baud * 4 { keeps_up(sending, listening) }
  claim if gap * 100 >= sending.baud * 6 { not keeps_up(sending, listening) }

  if gap * 100 <= sending.baud * 4 {
    close_speeds_have_close_bits(sending, listening)
  } else if gap * 100 >= sending.baud * 6 {
    distant_speeds_have_distant_bits(sending, listening)
  }
}

pub proof fn safe_speeds_have_no_gap(
  sending: Settings,
  parity: Parity,
  slowest: Baud,
  fastest: Baud,
) {
  require keeps_up(sending, Settings { baud: slowest, parity })
  require keeps_up(sending, Settings { baud: fastest, parity })
  claim every baud in slowest..=fastest { keeps_up(sending, Settings { baud, parity }) } by {
    settings.a_faster_bit_is_no_longer(
      Settings { baud: slowest, parity },
      Settings { baud, parity },
    )
    settings.a_faster_bit_is_no_longer(
      Settings { baud, parity },
      Settings { baud: fastest, parity },
    )
  }
}

pub proof fn matching_settings_reproduce_every_byte(sent: Transmission) {
  require sent.glitches.is_empty()
  claim if sent.wire() returns wire {
    output_of(receiver.listen(wire, sent.settings)) == sent.bytes.map(byte => Received { byte })
  }

  close_clocks_reproduce_every_byte(sent, sent.settings)
}

pub proof fn close_clocks_reproduce_every_byte(sent: Transmission, listening: Settings) {
  require sent.glitches.is_empty() and keeps_up(sent.settings, listening)
  claim if sent.wire() returns wire {
    output_of(receiver.listen(wire, listening)) == sent.bytes.map(byte => Received { byte })
  }

  if sent.wire() returns wire {
    readings = receiver.listen(wire, listening)
    every_frame_is_read(sent, wire, listening, readings)
    output_has_each(readings, sent.bytes)
  }
}

// Whether the wire has just the levels that the sender meant.
pub spec fn is_clean(wire: Wire, sent: Transmission) -> Bool {
  wire.slice_time == sent.settings.slice_time()
    and wire.levels.size == sent.slice_count()
    and every slice, level in wire.levels { level == sent.intended_level(slice / slices_per_bit) }
}

// Each frame gets one reading, whose samples are one in each of that frame's bits.
pub proof fn close_clocks_sample_every_bit(
  sent: Transmission,
  wire: Wire,
  listening: Settings,
  readings: [Reading],
) {
  require is_clean(wire, sent) and keeps_up(sent.settings, listening)
  require is_heard(readings, wire, listening)
  claim readings.size == sent.bytes.size
  claim every index, reading in readings {
    reading.received == Received { byte: sent.bytes[index] }
      and reading.samples.size == sent.settings.parity.frame_size
  }

  claim every index, reading in readings {
    every position, sample in reading.samples {
      sample.time / sent.settings.bit_time() == sent.frame_start(index) + position
    }
  }

  every_frame_is_read(sent, wire, listening, readings)
  prove every index, reading in readings {
    every position, sample in reading.samples {
      sample.time / sent.settings.bit_time() == sent.frame_start(index) + position
    }
  } by {
    samples_are_in_their_bits(sent, wire, listening, reading, index)
  }
}

// Whether the sample at `position` is in this bit of a frame, if the two began together.
pub spec fn lands_in(sending: Settings, listening: Settings, position: Int, bit: Int) -> Bool {
  time = position * listening.bit_time() + listening.bit_time() / 2
  0 <= bit < sending.parity.frame_size
    and bit * sending.bit_time() <= time < (bit + 1) * sending.bit_time()
}

// However wrong its clock is, a receiver starts with the first frame. Its sample at `position`
// reads the bit of that frame that it lands in.
pub proof fn any_clock_samples_the_first_frame(
  sent: Transmission,
  wire: Wire,
  listening: Settings,
  readings: [Reading],
  position: Int,
  bit: Int,
) {
  spec parity = sent.settings.parity

  require is_clean(wire, sent) and is_heard(readings, wire, listening) and sent.bytes.size > 0
  require lands_in(sent.settings, listening, position, bit)

  claim readings.size > 0
  claim if readings[0].samples.get(position) is some(sample) {
    sample.is_high == frame.level_for(frame.role_at(bit, parity), sent.bytes[0], parity)
  }

  frame_starts_with_a_fall(sent, wire, 0)
  edge = readings[0].edge
  if edge < start_of(sent, 0) { idle_is_high(sent, wire, edge) }
  if readings[0].samples.get(position) is some(sample) {
    level_during_frame(sent, wire, 0, bit, sample.time)
  }
}
