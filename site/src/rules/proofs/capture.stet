part of capture

proof fn false_starts_add_nothing(readings: [Reading], now: Int) {
  spec frames = readings.filter(reading => reading.received is not none and reading.end() <= now)
  claim receiver.output_of(frames)
    == receiver.output_of(readings.filter(reading => reading.end() <= now))
  claim if now == Int.max_value() { receiver.output_of(frames) == receiver.output_of(readings) }

  if readings.size > 0 { false_starts_add_nothing(readings[..readings.size - 1], now) }
}

proof fn pieces_spell_the_whole(printout: [Printed], bytes: [u8]) {
  spec are_pieces = every i, printed in printout {
    printed.from == (if i == 0 { 0 } else { printout[i - 1].to })
      and 0 <= printed.from < printed.to <= bytes.size
      and printed.text.bytes == bytes[printed.from..printed.to]
  }

  claim if are_pieces { text_of(printout) == bytes[..(printout.last()?.to else 0)] }

  if printout.size > 0 { pieces_spell_the_whole(printout[..printout.size - 1], bytes) }
}

proof fn each_frame_gives_a_byte(frames: [Reading]) {
  require every reading in frames { reading.received is not none }
  claim receiver.output_of(frames).size == frames.size
  claim every i, reading in frames { reading.received == receiver.output_of(frames)[i] }

  if frames.size > 0 { each_frame_gives_a_byte(frames[..frames.size - 1]) }
}

proof fn the_last_sample_is_the_latest(
  readings: [Reading],
  wire: Wire,
  listening: Settings,
  count: Int,
) {
  require receiver.is_heard(readings, wire, listening) and 0 <= count <= readings.size
  claim every index in 0..count {
    every sample in readings[index].samples { 0 <= sample.time <= readings[count - 1].end() }
  }

  if count > 0 {
    the_last_sample_is_the_latest(readings, wire, listening, count - 1)
    prove receiver.takes_next_edge(readings, count - 1, wire)
  }
}
