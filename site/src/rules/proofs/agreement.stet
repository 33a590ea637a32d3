part of agreement

// The lemmas go from one bit, to one frame, to the whole message.

// When the sender begins a frame, or would begin the one after its last.
spec fn start_of(sent: Transmission, index: Int) -> Int {
  (sender.idle_bits + index * sent.settings.parity.frame_size) * sent.settings.bit_time()
}

proof fn level_during_bit(sent: Transmission, wire: Wire, bit: Int, time: Int) {
  require is_clean(wire, sent) and 0 <= bit < sent.bit_count()
  require bit * sent.settings.bit_time() <= time < (bit + 1) * sent.settings.bit_time()
  claim is_high(wire, time) == sent.intended_level(bit)
}

proof fn level_during_frame(sent: Transmission, wire: Wire, index: Int, position: Int, time: Int) {
  spec parity = sent.settings.parity
  spec bit_time = sent.settings.bit_time()

  require is_clean(wire, sent)
    and 0 <= index < sent.bytes.size
    and 0 <= position < parity.frame_size
  require position * bit_time <= time - start_of(sent, index) < (position + 1) * bit_time

  claim is_high(wire, time)
    == frame.level_for(frame.role_at(position, parity), sent.bytes[index], parity)

  bit = sent.frame_start(index) + position
  level_during_bit(sent, wire, bit, time)
}

proof fn idle_is_high(sent: Transmission, wire: Wire, time: Int) {
  require is_clean(wire, sent)
  require time < start_of(sent, 0) or time >= start_of(sent, sent.bytes.size)
  claim is_high(wire, time)

  slice = time.floor_div(wire.slice_time)
  prove slice < sent.frame_start(0) * slices_per_bit
    or slice >= sent.frame_start(sent.bytes.size) * slices_per_bit
}

// Whether a time is in the idle or the stop bit that comes just before this frame.
spec fn is_just_before(sent: Transmission, index: Int, time: Int) -> Bool {
  time < start_of(sent, index)
    and (index == 0 or time >= start_of(sent, index) - sent.settings.bit_time())
}

proof fn high_before_frame(sent: Transmission, wire: Wire, index: Int, time: Int) {
  require is_clean(wire, sent)
    and 0 <= index <= sent.bytes.size
    and is_just_before(sent, index, time)
  claim is_high(wire, time)

  if index == 0 {
    idle_is_high(sent, wire, time)
  } else {
    level_during_frame(sent, wire, index - 1, sent.settings.parity.frame_size - 1, time)
  }
}

// A reading that starts with a frame gets its byte, and ends in time for the next.
proof fn one_frame_is_read(
  sent: Transmission,
  wire: Wire,
  listening: Settings,
  reading: Reading,
  index: Int,
) {
  require is_clean(wire, sent)
    and keeps_up(sent.settings, listening)
    and 0 <= index < sent.bytes.size
  require is_sampled(reading, wire, listening) and reading.edge == start_of(sent, index)
  claim reading.received == Received { byte: sent.bytes[index] }
  claim is_just_before(sent, index + 1, reading.end())

  (byte, parity) = (sent.bytes[index], listening.parity)
  prove every position in 0..reading.samples.size {
    reading.samples[position].is_high
      == frame.level_for(frame.role_at(position, parity), byte, parity)
  } by {
    sample_is_in_its_bit(sent.settings, listening, position)
    level_during_frame(sent, wire, index, position, reading.samples[position].time)
  }

  prove not reading.samples[0].is_high
  frame.a_whole_frame_decodes(receiver.levels_of(reading.samples), byte, parity)
}

// The drift is greatest at the stop bit, so the earlier samples are safe too.
proof fn sample_is_in_its_bit(sending: Settings, listening: Settings, position: Int) {
  require keeps_up(sending, listening) and 0 <= position < sending.parity.frame_size
  claim position * sending.bit_time()
    <= position * listening.bit_time() + listening.bit_time() / 2
    < (position + 1) * sending.bit_time()
}

proof fn samples_are_in_their_bits(
  sent: Transmission,
  wire: Wire,
  listening: Settings,
  reading: Reading,
  index: Int,
) {
  require keeps_up(sent.settings, listening) and 0 <= index < sent.bytes.size
  require is_sampled(reading, wire, listening) and reading.edge == start_of(sent, index)
  claim every position, sample in reading.samples {
    sample.time / sent.settings.bit_time() == sent.frame_start(index) + position
  } by {
    sample_is_in_its_bit(sent.settings, listening, position)
  }
}

proof fn frame_starts_with_a_fall(sent: Transmission, wire: Wire, index: Int) {
  require is_clean(wire, sent) and 0 <= index < sent.bytes.size
  claim falls_at(wire, start_of(sent, index)) and 0 <= start_of(sent, index) <= Int.max_value()

  start = start_of(sent, index)
  high_before_frame(sent, wire, index, start - 1)
  level_during_frame(sent, wire, index, 0, start)
}

proof fn first_frames_are_read(
  sent: Transmission,
  wire: Wire,
  listening: Settings,
  readings: [Reading],
  count: Int,
) {
  require is_clean(wire, sent) and keeps_up(sent.settings, listening)
  require is_heard(readings, wire, listening) and 0 <= count <= sent.bytes.size
  claim count <= readings.size and is_just_before(sent, count, free_at(readings, count) - 1)
  claim every index in 0..count {
    readings[index].received == Received { byte: sent.bytes[index] }
      and readings[index].edge == start_of(sent, index)
  }

  if count > 0 {
    index = count - 1
    first_frames_are_read(sent, wire, listening, readings, index)

    // The start bit is a falling edge, and the wire is high until then, so it is the next one
    // taken.
    start = start_of(sent, index)
    frame_starts_with_a_fall(sent, wire, index)
    if readings[index].edge < start { high_before_frame(sent, wire, index, readings[index].edge) }
    one_frame_is_read(sent, wire, listening, readings[index], index)
  }
}

proof fn every_frame_is_read(
  sent: Transmission,
  wire: Wire,
  listening: Settings,
  readings: [Reading],
) {
  require is_clean(wire, sent) and keeps_up(sent.settings, listening)
  require is_heard(readings, wire, listening)
  claim readings.size == sent.bytes.size
  claim every index, byte in sent.bytes { readings[index].received == Received { byte } }
  claim every index, reading in readings { reading.edge == start_of(sent, index) }

  count = sent.bytes.size
  first_frames_are_read(sent, wire, listening, readings, count)

  // One more reading would need a falling edge in the last stop bit, or in the idle after it.
  if count < readings.size {
    edge = readings[count].edge
    prove receiver.takes_next_edge(readings, count, wire)
    if edge < start_of(sent, count) {
      high_before_frame(sent, wire, count, edge)
    } else {
      idle_is_high(sent, wire, edge)
    }
  }
}

proof fn output_has_each(readings: [Reading], bytes: [u8]) {
  require readings.size == bytes.size
  require every index, byte in bytes { readings[index].received == Received { byte } }
  claim output_of(readings) == bytes.map(byte => Received { byte })

  if bytes.size > 0 {
    output_has_each(readings[..bytes.size - 1], bytes[..bytes.size - 1])
  }
}

// These two turn a gap between speeds into one between bits, with some room for the rounding.
proof fn close_speeds_have_close_bits(sending: Settings, listening: Settings) {
  require sending.baud * 96 <= listening.baud * 100 <= sending.baud * 104
  claim sending.bit_time() * 955 <= listening.bit_time() * 1000 <= sending.bit_time() * 1045
}

proof fn distant_speeds_have_distant_bits(sending: Settings, listening: Settings) {
  claim if listening.baud * 100 <= sending.baud * 94 {
    listening.bit_time() * 1000 >= sending.bit_time() * 1060
  }

  claim if listening.baud * 100 >= sending.baud * 106 {
    listening.bit_time() * 1000 <= sending.bit_time() * 945
  }
}
