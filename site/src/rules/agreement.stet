// When two ends agree well enough, and the proof that every byte then gets through.
import ./frame { Received }
import ./receiver { Reading, free_at, is_heard, is_sampled, output_of }
import ./sender { Transmission }
import ./settings { Settings, slices_per_bit }
import ./wire { Wire, falls_at, is_high }

part proofs/agreement

// Whether the two have the same parity, and the receiver's last sample still lands in the stop bit.
pub fn keeps_up(sending: Settings, listening: Settings) -> Bool {
  claim if sending == listening { result }

  stop = sending.parity.frame_size - 1
  last_sample = stop * listening.bit_time() + listening.bit_time() / 2
  sending.parity == listening.parity
    and stop * sending.bit_time() <= last_sample < (stop + 1) * sending.bit_time()
}

// The essay's "margin of about 5% each way", in baud and not in ticks.
pub proof fn the_margin_is_about_five_percent(sending: Settings, listening: Settings) {
  spec gap = (listening.baud - sending.baud).abs()

  require sending.parity == listening.parity

  claim if gap * 100 <= sending.baud * 4 { keeps_up(sending, listening) }
  claim if gap * 100 >= sending.baud * 6 { not keeps_up(sending, listening) }

  if gap * 100 <= sending.baud * 4 {
    close_speeds_have_close_bits(sending, listening)
  } else if gap * 100 >= sending.baud * 6 {
    distant_speeds_have_distant_bits(sending, listening)
  }
}

pub proof fn matching_settings_reproduce_every_byte(sent: Transmission) {
  require sent.glitches.is_empty()
  claim if sent.wire() returns wire {
    output_of(receiver.listen(wire, sent.settings)) == sent.bytes.map(byte => Received { byte })
  }

  close_clocks_reproduce_every_byte(sent, sent.settings)
}

pub proof fn close_clocks_reproduce_every_byte(sent: Transmission, listening: Settings) {
  require sent.glitches.is_empty() and keeps_up(sent.settings, listening)
  claim if sent.wire() returns wire {
    output_of(receiver.listen(wire, listening)) == sent.bytes.map(byte => Received { byte })
  }

  if sent.wire() returns wire {
    readings = receiver.listen(wire, listening)
    every_frame_is_read(sent, wire, listening, readings)
    output_has_each(readings, sent.bytes)
  }
}
