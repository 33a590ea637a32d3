fn heard_at(text: Str, listening: Settings) -> Capture {
  Capture(Transmission { bytes: text.bytes, settings: Settings {} }, listening)
}

test "a message that arrives is printed as it was typed" {
  capture = heard_at("é!", Settings {})
  expect capture.has_same_bytes() and capture.intact_count() == 3
  expect capture.printout() == [("é", 0, 2), ("!", 2, 3)].map(((text, from, to)) => Printed {
    text,
    from,
    to,
    is_wrong: false,
    is_flagged: false,
  })
}

test "a slow receiver's later samples stray, and its letter is wrong with no flag" {
  // Its bits are 1.2 of the sender's, so it samples at 0.6, 1.8, 3.0, 4.2, 5.4, 6.6, 7.8, 9.0, …
  capture = heard_at("H", Settings { baud: 8000 })
  expect [1, 2].map(position => capture.has_strayed(capture.readings[0], position)) == [false, true]
  expect capture.output() == [Received { byte: 0b1110_0100 }]
  expect capture.printout()
    == [Printed { text: "Σ", from: 0, to: 1, is_wrong: true, is_flagged: false }]
  expect capture.intact_count() == 0
}

test "a letter can be right and flagged" {
  expect heard_at("H", Settings { parity: :even }).printout()
    == [Printed { text: "H", from: 0, to: 1, is_wrong: false, is_flagged: true }]
}

test "the picture is long enough for a receiver that runs on past the sender" {
  expect heard_at("H", Settings {}).bit_count() == 14
  expect heard_at("H", Settings { baud: 4800 }).bit_count() == 22
}

test "garbage is printed a byte at a time, even where it is valid UTF-8" {
  capture = heard_at("Hello, world!", Settings { baud: 8640 })
  expect bytes_of(capture.output()[3..5]) == [0xdd, 0x94]
  expect capture.printout()[3].text == "▌ö"
}

test "samples that are counted from the wrong fall have strayed, even before they drift" {
  capture = heard_at("He", Settings { baud: 9024 })
  expect not capture.has_strayed(capture.readings[0], 0)
  expect capture.has_strayed(capture.readings[1], each(0..10))
}

test "a sample that takes a parity bit for the stop bit has strayed" {
  capture = Capture(Transmission { bytes: ['H'], settings: Settings { parity: :odd } }, Settings {})
  expect [8, 9].map(position => capture.has_strayed(capture.readings[0], position)) == [false, true]
}

test "a character of two bytes is flagged if either one is, and a false start prints nothing" {
  on_stop_bit = sender.Glitch { place: :frame(each(0, 1), :stop), slice: 1 }
  false_start = sender.Glitch { place: :idle(0), slice: 0 }
  glitches: List<sender.Glitch> = [false_start, on_stop_bit]
  sent = Transmission { bytes: "é!".bytes, settings: Settings {}, glitches }
  expect Capture(sent, Settings {}).printout().map(printed => (printed.text, printed.is_flagged))
    == [("é", true), ("!", false)]
}

test "a byte is printed at the tick of its last sample, even if it is only half a character" {
  capture = heard_at("é", Settings {})

  // A bit is 360,000 ticks, and the stop bits are sampled 11.5 and 21.5 bits in.
  (until, text) = each((4_139_999, ""), (4_140_000, "├"), (7_739_999, "├"), (7_740_000, "é"))
  expect capture.printout(until: until).map(printed => printed.text).join("") == text
}

test "a pasted tab or mark of direction arrives intact, and is printed as it was typed" {
  printout = heard_at("é\t \u{200f}é", Settings {}).printout()
  expect printout.map(printed => printed.text) == ["é", "\t", " ", "\u{200f}", "é"]
  expect not printout.any(printed => printed.is_wrong or printed.is_flagged)
}

test "garbage that would be blank gets a picture" {
  (text, bit, picture) = each(("!", 0, "␣"), ("I", 6, "○"))
  glitches: List<sender.Glitch> = [sender.Glitch { place: :frame(0, :data(bit)), slice: 1 }]
  sent = Transmission { bytes: text.bytes, settings: Settings {}, glitches }
  expect Capture(sent, Settings {}).printout().map(printed => printed.text) == [picture]
}

test "a character with one wrong byte is red as a whole, and its other byte still counts" {
  glitches: List<sender.Glitch> = [sender.Glitch { place: :frame(1, :data(1)), slice: 1 }]
  capture = Capture(Transmission { bytes: "é".bytes, settings: Settings {}, glitches }, Settings {})
  expect capture.printout().map(printed => (printed.text, printed.is_wrong)) == [("├½", true)]
  expect capture.readings.map(reading => capture.is_intact(reading)) == [true, false]
  expect capture.intact_count() == 1
}

test "a byte that a fast receiver reads twice is green twice, and counts once" {
  glitches: List<sender.Glitch> = [sender.Glitch { place: :frame(0, :data(3)), slice: 0 }]
  sent = Transmission { bytes: [0], settings: Settings { baud: 2400 }, glitches }
  capture = Capture(sent, Settings {})
  expect capture.printout().map(printed => (printed.text, printed.is_wrong))
    == [("\u{0}", false), ("\u{0}", false)]
  expect capture.intact_count() == 1
}
