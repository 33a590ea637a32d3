part of capture

proof fn false_starts_add_nothing(readings: [Reading], now: Int) {
  spec frames = readings.filter(reading => reading.received is not none and reading.end() <= now)
  claim receiver.output_of(frames)
    == receiver.output_of(readings.filter(reading => reading.end() <= now))
  claim if now == Int.max_value() { receiver.output_of(frames) == receiver.output_of(readings) }

  if readings.size > 0 { false_starts_add_nothing(readings[..readings.size - 1], now) }
}
