part of puzzle

// Any message makes two puzzles. It's enough to look at the first byte that the console shows,
// which depends only on the first byte that is sent.

// Whether this culprit's puzzle has been made, and is in the list if it's garbled.
spec fn is_listed(
  puzzles: [Puzzle],
  bytes: List<u8>,
  culprit: Settings,
  console: Settings,
) -> Bool {
  (Puzzle(bytes, culprit, console) returns _)
    and if Puzzle(bytes, culprit, console) returns made {
      not is_garbled(made) or puzzles.has(made)
    }
}

spec fn level_of(bit: Int, byte: u8, parity: Parity) -> Bool {
  0 <= bit < parity.frame_size and frame.level_for(frame.role_at(bit, parity), byte, parity)
}

// The console checks for a start bit in the sender's bit `start`, and reads its own data bit
// `number` in the sender's `bit`.
proof fn first_byte_shown(
  bytes: List<u8>,
  culprit: Settings,
  start: Int,
  number: BitNumber,
  bit: Int,
) {
  spec console = Settings {}

  require bytes.size > 0 and not level_of(start, bytes[0], culprit.parity)
  require agreement.lands_in(culprit, console, 0, start)
  require agreement.lands_in(culprit, console, number + 1, bit)

  claim if Puzzle(bytes, culprit, console) returns made {
    made.shown.size > 0
      and bit_of(made.shown[0].byte, number) == level_of(bit, bytes[0], culprit.parity)
  }

  sent = Transmission { bytes, settings: culprit }
  if Capture(sent, console) returns heard {
    agreement.any_clock_samples_the_first_frame(sent, heard.wire, console, heard.readings, 0, start)
    agreement.any_clock_samples_the_first_frame(
      sent,
      heard.wire,
      console,
      heard.readings,
      number + 1,
      bit,
    )
    output_starts_with_the_first(heard.readings)
  }
}

proof fn output_starts_with_the_first(readings: [receiver.Reading]) {
  require readings.size > 0 and readings[0].received is not none
  claim receiver.output_of(readings).first() == readings[0].received

  if readings.size > 1 { output_starts_with_the_first(readings[..readings.size - 1]) }
}

proof fn two_senders_garble_any_message(puzzles: [Puzzle], bytes: List<u8>, console: Settings) {
  require every culprit in offered { is_listed(puzzles, bytes, culprit, console) }
  claim if bytes.size > 0 and console == Settings {} { puzzles.size >= 2 and two_differ(puzzles) }

  if bytes.size == 0 or console != Settings {} { return }
  (quarter, half) = (Settings { baud: 2400 }, Settings { baud: 4800 })
  (double, quadruple) = (Settings { baud: 19_200 }, Settings { baud: 38_400, parity: :even })

  slow_sender_shows(bytes, quarter, 4)
  slow_sender_shows(bytes, half, 2)
  first = bytes[0]
  if bit_of(first, 0) or bit_of(first, 1) or bit_of(first, 2) or bit_of(first, 3) {
    // Each slow sender moves the lowest 1 to a higher bit, and the slower one moves it further.
    both_are_listed(puzzles, bytes, quarter, half)
  } else {
    // At double speed, the stop bit is read as bit 3, which should be 0.
    first_byte_shown(bytes, double, 1, 3, 9)
    if bit_of(first, 4) {
      // At a quarter of the speed, the console sees only zeros, and misses that 1.
      both_are_listed(puzzles, bytes, quarter, double)
    } else {
      // Bit 1 is read from bit 4 at double speed, and from the stop bit at four times the speed.
      first_byte_shown(bytes, double, 1, 1, 5)
      first_byte_shown(bytes, quadruple, 2, 1, 10)

      // So these two senders make different puzzles.
      both_are_listed(puzzles, bytes, double, quadruple)
    }
  }
}

// Each of a slow sender's bits is read this many times over.
proof fn slow_sender_shows(bytes: List<u8>, culprit: Settings, times: Int) {
  require bytes.size > 0 and (culprit.baud, times) is (2400, 4) | (4800, 2)
  claim if Puzzle(bytes, culprit, Settings {}) returns made {
    made.shown.size > 0 and every number in 0..8 {
      bit_of(made.shown[0].byte, number) == level_of((number + 1) / times, bytes[0], culprit.parity)
    }
  }

  if Puzzle(bytes, culprit, Settings {}) returns made {
    first_byte_shown(bytes, culprit, 0, 0, 0)
    prove every number in 0..8 {
      bit_of(made.shown[0].byte, number) == level_of((number + 1) / times, bytes[0], culprit.parity)
    } by {
      first_byte_shown(bytes, culprit, 0, number, (number + 1) / times)
    }
  }
}

proof fn both_are_listed(puzzles: [Puzzle], bytes: List<u8>, one: Settings, other: Settings) {
  spec console = Settings {}

  require bytes.size > 0
  require is_listed(puzzles, bytes, one, console) and is_listed(puzzles, bytes, other, console)
  require if Puzzle(bytes, one, console) returns a and Puzzle(bytes, other, console) returns b {
    a.shown.size > 0
      and b.shown.size > 0
      and a.shown[0].byte != bytes[0]
      and b.shown[0].byte != bytes[0]
      and a.shown[0].byte != b.shown[0].byte
  }

  claim puzzles.size >= 2 and two_differ(puzzles)
}
