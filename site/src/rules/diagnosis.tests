import ./hex_dump

const hello = "Hello, world!\r\n"

fn diagnose(meant: Str, dump: Str, console: Baud = 9600) -> Diagnosis {
  got = hex_dump.bytes_in(dump)
  Diagnosis(Symptom { meant: meant.bytes, console: Settings { baud: console }, got })
}

fn named(found: Diagnosis) -> Text { found.suspects().map(suspect => suspect.label()).join(", ") }

fn edits_for(found: Diagnosis, baud: Baud, parity: Parity = :off) -> Int {
  found.score_of(Settings { baud, parity }).edits
}

test "115200 against 9600 is found on each of its clocks" {
  (dump, pace) = each(("1C FC", Pace.on_time), ("6F FE", Pace.slow), ("9C FC", Pace.fast))
  found = diagnose(hello, dump)
  expect named(found) == "115200 8N1" and found.advice() == :set_speed(115_200, none)
  expect found.best() == Score { candidate: Settings { baud: 115_200 }, pace, edits: 0 }
}

test "the other candidates have their own lowest scores" {
  found = diagnose(hello, "1C FC")
  expect edits_for(found, 115_200, parity: :even) == 2
  expect edits_for(found, 57_600) == 3 and edits_for(found, 9600) == 15
  expect edits_for(diagnose(hello, "6F FE"), 115_200, parity: :even) == 1
}

test "a run of zeros can't tell four slow speeds apart" {
  found = diagnose(hello, "00".repeat(45), console: 115_200)
  expect found.suspects() == candidates[..12] and found.best().edits == 0
  expect found.advice() == :capture_again and edits_for(found, 115_200) == 45
}

test "a byte that is missing from her capture costs one edit" {
  rest = "9E FE 9E 7E 66 9E F8 9E 98 F8"
  whole = diagnose("login:", "E0 {rest}")
  expect named(whole) == "4800 8N1" and whole.best().edits == 0
  expect edits_for(whole, 4800, parity: :odd) == 4 and edits_for(whole, 4800, parity: :even) == 6

  partial = diagnose("login:", rest)
  expect named(partial) == "4800 8N1" and partial.best().edits == 1
  expect partial.evidence(partial.best()).columns.filter(column => column.is_edit())
    == [Column { output: 0xe0, wanted: none }]
}

test "a tie between clocks goes to the one that is on time" {
  (slow, tied) = (diagnose("ready\n", "85 84 66"), diagnose("ready\n", "BE D6 87"))
  candidate = Settings { baud: 19_200 }
  expect named(slow) == "19200 8N1" and slow.best() == Score { candidate, pace: :slow, edits: 0 }
  expect named(tied) == "19200 8N1" and tied.best() == Score { candidate, pace: :on_time, edits: 0 }
  expect tied.symptom.score_at(candidate, :fast).edits == 0
}

test "a suspect may be off by half of her bytes, and no more" {
  for (dump, edits, is_explained) in [
    ("62 6F 6F 74", 0, true),
    ("62 6F 11 11", 2, true),
    ("62 11 11 11", 3, false),
    ("62 6F 11 11 11", 3, false),
    ("62 6F 6F 11 11", 2, true),
  ] {
    found = diagnose("boot", dump)
    expect found.best() == Score { candidate: Settings {}, pace: :on_time, edits }
    expect named(found) == if is_explained { "9600 8N1, 9600 8E1, 9600 8O1" } else { "" }
    expect found.advice()
      == if is_explained { Advice.keep_speed(none) } else { Advice.look_elsewhere }
  }
}

// The board and the console in exact fractions of the board's bit. It uses none of the rules' code.
fn model_output(meant: [u8], board: Settings, percent: Int, console: Settings) -> List<u8> {
  var bits: List<Int> = [1]
  for byte in meant {
    own = List.filled_by(8, bit => Int(byte >> bit) & 1)
    bits += [0] + own
    if board.parity == :even { bits.push(own.sum() % 2) }
    if board.parity == :odd { bits.push(1 - own.sum() % 2) }
    bits.push(1)
  }

  var output = List<u8>(), at = 1
  while at < bits.size {
    if bits[at - 1] == 1 and bits[at] == 0 {
      sampled = List.filled_by(
        if console.parity == :off { 10 } else { 11 },
        position => at + (2 * position + 1) * board.baud * percent / (200 * console.baud),
      )
      levels = sampled.map(bit => bits.get(bit) else 1)
      if levels[0] == 0 {
        output.push(u8(List.filled_by(8, bit => levels[bit + 1] << bit).sum()))
      }

      at = if levels[0] == 0 { sampled[sampled.size - 1] } else { sampled[0] }
    }

    at += 1
  }

  output
}

test "whichever board sent her bytes, just those that could have fit exactly" (
  first: u8,
  rest: List<u8>,
  choices: (u8, u8, u8),
) {
  meant = [first] + rest[..min(rest.size, 6)]
  (board, console) = (candidates[choices.0 % 24], candidates[choices.1 % 24])
  got = model_output(meant, board, [100, 99, 101][choices.2 % 3], console)
  found = Diagnosis(Symptom { meant, console, got })
  expect found.best().edits == 0 and found.suspects().has(board)
  expect found.suspects() == candidates.filter(
    other => [100, 99, 101].any(percent => model_output(meant, other, percent, console) == got)
  )
}

// A bit is rounded to whole ticks, and at 115200 against 1200 one frame is a thousand bits long.
test "on the longest message, every clock gives the bytes that exact arithmetic does" {
  set_time_limit(120s)
  console = Settings { baud: each(speeds), parity: :even }
  symptom = Symptom { meant: "語你é€".repeat(8).bytes[..86], console, got: [] }
  for board in candidates {
    for (pace, percent) in [(Pace.on_time, 100), (Pace.slow, 99), (Pace.fast, 101)] {
      expect bytes_of(symptom.attempt(board, pace).output())
        == model_output(symptom.meant, board, percent, console)
    }
  }
}

test "rounding a bit to whole ticks moves no sample into another bit, on any clock" {
  (console, percent) = (each(speeds), each(100, 99, 101))
  own = Settings { baud: console }.bit_time()
  for speed in speeds {
    for position in 0..11 {
      expect (position * own + own / 2) / Settings { baud: speed * percent / 100 }.bit_time()
        == (2 * position + 1) * speed * percent / (200 * console)
    }
  }
}
