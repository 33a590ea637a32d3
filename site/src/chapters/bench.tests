import test_tabs { BrowserTab, css, open_tab, wait }
import ../helpers { choose, glitch, number_in, set_speed, text_in }
import ../ruler { Tape, byte_under, bytes_under_dots, expect_clear_dots, read_tape }
import ../rules/glyphs

with test_tabs

fn strip(row: Int) -> Text { css("#bench .glitchable:nth-child({row})") }

test "a sender at half the speed prints twice the characters, until it is matched" {
  tab = open_tab("/")
  tab.type("Your message", "HH")
  expect tab.value("The board sends") == "HH" and tab.is_disabled("Match the sender")
  choose(tab, "#bench", "Sender’s speed", "4800")
  expect text_in(tab, "#bench samp") == "ÇÿÇÿ"
  expect text_in(tab, "#bench .tally") == "2 bytes sent, 4 received, 0 intact."
  expect text_in(tab, "#bench .readout") == "9600 baud, 100.0% fast"

  choose(tab, "#bench", "Sender’s parity", "Odd")
  tab.click("Match the sender")
  expect text_in(tab, "#bench .tally") == "Every byte arrived intact."
  expect text_in(tab, "#bench .for-receiver [aria-pressed=true]") == "Odd"
}

test "opposite parities flag every letter and change none" {
  tab = open_tab("/")
  choose(tab, "#bench", "Sender’s parity", "Even")
  choose(tab, "#bench", "Receiver’s parity", "Odd")
  expect text_in(tab, "#bench samp") == "Hello, world!" and tab.count(css("#bench .flagged")) == 13
  expect text_in(tab, "#bench .tally") == "Every byte arrived intact. The receiver flagged 13."
  expect tab.count(css("#bench .safe")) == 0
  expect text_in(tab, "#bench .clash")
    == "The sender’s parity is Even and the receiver’s is Odd. No speed is safe until they agree."

  tab.click("Match the sender")
  expect tab.count(css(".clash")) == 0 and tab.count(css("#bench .safe")) == 1
}

test "a glitch on a later row hits that row's letter, and stays there for parity to catch" {
  tab = open_tab("/")
  glitch(tab, strip(2), 4)
  expect text_in(tab, "#bench samp") == "Hello- world!"
  choose(tab, "#bench", "Sender’s parity", "Even")
  tab.click("Match the sender")
  expect text_in(tab, "#bench samp .flagged") == "-"

  // The glitched letter is gone while the message is short.
  tab.type("Your message", "Hi")
  expect text_in(tab, "#bench samp") == "Hi" and tab.count(css("#bench .glitch")) == 0
  tab.type("Your message", "Hello, you")
  tab.click("Clear the glitches")
  expect text_in(tab, "#bench samp") == "Hello, you" and tab.is_disabled("Clear the glitches")
}

test "a glitch outlasts its letter and hits the next message, but a reload keeps nothing" {
  tab = open_tab("/")
  glitch(tab, strip(2), 4)
  tab.type("Your message", "")
  tab.type("Your message", "0000000")
  expect text_in(tab, "#bench samp") == "0000010"

  tab.reload()
  expect text_in(tab, "#bench samp") == "Hello, world!" and tab.is_disabled("Clear the glitches")
}

// The console's letters and the scope's are green at just these places, which count from 1.
fn expect_green_at(tab: BrowserTab, places: [Int]) {
  for place in 1..=tab.count(css("#bench samp span")) {
    expect (tab.count(css("#bench samp span:nth-child({place}).wrong")) == 0) == places.has(place)
  }

  on_scope = tab.texts(css("#bench .read-letter.right text")).map(text => Text(text.cut(' ').0))
  expect on_scope == tab.texts(css("#bench samp :not(.wrong)"))
}

test "a wrong letter is red, even if it is elsewhere in the message" {
  tab = open_tab("/")
  tab.type("Your message", "HJ")
  glitch(tab, strip(1), 13)
  expect text_in(tab, "#bench samp") == "JJ"
  expect_green_at(tab, [2])
  expect text_in(tab, "#bench .tally") == "2 bytes sent, 2 received, 1 intact."
}

test "a reading that spans two letters is judged by the one at its middle" {
  tab = open_tab("/")
  choose(tab, "#bench", "Sender’s speed", "19200")
  choose(tab, "#bench", "Sender’s parity", "Even")
  expect text_in(tab, "#bench samp") == "ä┼,ƒ¬h▯"
  expect_green_at(tab, [3])
  expect text_in(tab, "#bench .tally")
    == "13 bytes sent, 7 received, 1 intact. The receiver flagged 5."
}

test "with everything wrong at once, the console still prints what the dots read" {
  tab = open_tab("/")
  tab.type("Your message", "Hey")
  glitch(tab, strip(1), 7)
  choose(tab, "#bench", "Sender’s parity", "Odd")
  set_speed(tab, "#bench", each(7200, 12_000))
  expect bytes_under_dots(tab, "#bench").map(glyphs.label).join("") == text_in(tab, "#bench samp")
}

test "a frame that runs over into the next row has each dot, and its letter, drawn once" {
  tab = open_tab("/")
  set_speed(tab, "#bench", 8976)
  expect text_in(tab, "#bench .tally")
    == "13 bytes sent, 10 received, 0 intact. The receiver flagged 9."
  expect tab.count(css("#bench .reading")) == 11
  expect tab.count(css("#bench .read-letter text")) == 10
    and tab.count(css("#bench .sample circle")) == 100
}

test "in slow motion, a letter is printed once its stop bit has been sampled" {
  tab = open_tab("/")
  tab.set_frame_rate(10)
  tab.type("Your message", "Hi")
  tab.click("Play in slow motion")

  // That is 8.8 bits, and the samples come at 2.5, 3.5 and so on.
  wait(1.1s)
  expect text_in(tab, "#bench samp") == "" and tab.count(css("#bench .sample")) == 7
  wait(1s)
  expect text_in(tab, "#bench samp") == "H" and text_in(tab, "#bench .read-letter") == "H"
  expect tab.count(css("#bench .playhead")) == 1
  wait(2s)
  expect text_in(tab, "#bench samp") == "Hi" and tab.count(css("#bench .playhead")) == 0
}

test "playback can be skipped, and ends if the message is cut short under it" {
  tab = open_tab("/")
  tab.set_frame_rate(4)
  tab.click("Play in slow motion")
  tab.click("Skip to the end")
  expect text_in(tab, "#bench samp") == "Hello, world!"

  tab.click("Play in slow motion")
  wait(3s)
  tab.type("Your message", "H")
  wait(500ms)
  expect tab.is_visible("Play in slow motion")
}

// The speeds at these fractions of the way across a mark, by the slider's own scale.
fn speeds_under(tab: BrowserTab, mark: Str, fractions: [F64]) -> List<Int> {
  slider = "#bench input[type=range]"
  (slowest, fastest) = (number_in(tab, slider, "min"), number_in(tab, slider, "max"))
  (groove, box) = (tab.bounding_box(css("#bench .groove")), tab.bounding_box(css("#bench {mark}")))
  fractions.map(fraction => {
    x = box.x + fraction * box.width
    baud = slowest + (x - groove.x) / groove.width * (fastest - slowest)
    baud.round().to_int() else panic("the groove has no width")
  })
}

// The last sample is 9.5 bits in, so a receiver has to be over 9.5/10 of the sender's speed, and at
// most 9.5/9. With parity that's 10.5/11 and 10.5/10. The slider stops at each multiple of 48.
test "the green has just the speeds at which no sample strays, for every sender" {
  set_time_limit(120s)
  (sender_speed, without_parity, with_parity) = each(
    ("4800", (4800, 5040), (4800, 5040)),
    ("9600", (9168, 10_128), (9168, 10_080)),
    ("19200", (18_288, 19_200), (18_336, 19_200)),
  )
  tab = open_tab("/")
  tab.type("Your message", "Hé")
  choose(tab, "#bench", "Sender’s speed", sender_speed)
  expect speeds_under(tab, ".notch", [0.5]).first() == sender_speed.to_int()
  for parity in ["None", "Even", "Odd"] {
    choose(tab, "#bench", "Sender’s parity", parity)
    choose(tab, "#bench", "Receiver’s parity", parity)
    (first, last) = if parity == "None" { without_parity } else { with_parity }

    // It reaches half a step further, unless the slider ends there.
    expect speeds_under(tab, ".safe", [0.0, 1.0]) == [max(first - 24, 4800), min(last + 24, 19_200)]
    for baud in [first - 48, first, last, last + 48].filter(baud => 4800 <= baud <= 19_200) {
      set_speed(tab, "#bench", baud)
      is_green = first <= baud <= last
      expect (tab.count(css("#bench .strayed")) == 0) == is_green
      if is_green {
        expect text_in(tab, "#bench samp :not(.wrong):not(.flagged)") == "Hé"
      }
    }
  }
}

test "no speed is green while the two ends disagree about parity, and a line says why" {
  tab = open_tab("/")
  for sending in ["None", "Even", "Odd"] {
    choose(tab, "#bench", "Sender’s parity", sending)
    for listening in ["None", "Even", "Odd"] {
      choose(tab, "#bench", "Receiver’s parity", listening)
      is_clean = text_in(tab, "#bench .tally") == "Every byte arrived intact."
      expect is_clean == (sending == listening)
      expect tab.count(css("#bench .safe")) == if is_clean { 1 } else { 0 }
      expect tab.count(css(".clash")) == if is_clean { 0 } else { 1 }
      expect tab.has_text(css("#bench .speed"), "is {sending} and the receiver’s is {listening}.")
        != is_clean
    }
  }
}

// `texts` trims what it reads, so a printed space comes back empty.
fn labels_in(tab: BrowserTab, selector: Str) -> Text {
  tab.texts(css(selector)).map(text => if text.is_empty() { Text("␣") } else { text }).join("")
}

// Returns how many of the frames are split between rows.
fn expect_console_to_follow(tab: BrowserTab, tape: Tape, parity: Str, spacing: F64) -> Int {
  readings = tape.readings(if parity == "None" { 10 } else { 11 }, spacing)
  expect tab.texts(css("#bench .read-letter text")).map(text => Text(text.cut(' ').0))
    == readings.map(dots => if dots.size > 1 { glyphs.label(byte_under(dots)) } else { "×" })

  frames = readings.filter(dots => dots.size > 1)
  flagged = frames.filter(dots => {
    fitting = if dots[1..10].count(dot => dot.is_high) % 2 == 0 { "Even" } else { "Odd" }
    not dots[dots.size - 1].is_high or (parity != "None" and parity != fitting)
  })

  labels = frames.map(dots => glyphs.label(byte_under(dots)))
  expect labels.size > 0 and labels_in(tab, "#bench samp span") == labels.join("")
  expect labels_in(tab, "#bench samp .flagged")
    == flagged.map(dots => glyphs.label(byte_under(dots))).join("")
  frames.count(dots => dots[0].row != dots[dots.size - 1].row)
}

test "laid end to end, the rows' traces are the whole message" {
  (window, rows) = each((1280, 3), (360, 7))
  tab = open_tab("/")
  tab.resize(window, 800)
  var bits: List<Bool> = [true, true]
  for byte in "Hello, world!".bytes {
    bits += [false] + List.filled_by(8, bit => (byte >> bit) & 1 == 1) + [true]
  }

  bits += [true, true]
  expect tab.count(css("#bench .trace")) == rows
  expect read_tape(tab, "#bench").thirds == bits.flat_map(bit => List.filled(3, bit))
}

// At 4800, each sample is right on the edge of a bit, and some are on the edge of a row.
test "over several rows, the console prints what the dots read from the traces" {
  set_time_limit(120s)
  tab = open_tab("/")
  tab.resize(each(1280, 360), 800)
  var split_frames = 0
  for baud in [4800, 8976, 9600, 10_272, 19_200] {
    set_speed(tab, "#bench", baud)
    tape = read_tape(tab, "#bench")
    expect tape.dots.any(dot => dot.row >= 3)
    split_frames += expect_console_to_follow(tab, tape, "None", 9600.0 / F64(baud))
  }

  expect split_frames > 0
}

test "it does so with parity and glitches too, and on a row after the last frame" {
  set_time_limit(120s)

  // The message fills five rows. At a quarter of its speed, the last reading takes two more, and a
  // receiver that a glitch has put out of step needs one.
  (sending, listening, parity, last_row) =
    each((19_200, 4800, "Even", 7), (9600, 9600, "Odd", 6), (4800, 7200, "None", 5))
  tab = open_tab("/")
  tab.resize(360, 800)
  tab.type("Your message", "Hello, you")
  choose(tab, "#bench", "Sender’s speed", "{sending}")
  choose(tab, "#bench", "Sender’s parity", "Odd")
  choose(tab, "#bench", "Receiver’s parity", parity)
  set_speed(tab, "#bench", listening)

  // A row has two frames of 33 thirds, and the first has 6 idle ones too.
  var expected = read_tape(tab, "#bench").thirds
  for (row, slice) in [(2, 0), (3, 1), (4, 7)] {
    glitch(tab, strip(row), slice)
    third = 6 + (row - 1) * 66 + slice
    expected[third] = not expected[third]
  }

  tape = read_tape(tab, "#bench")
  sent_thirds = 6 + 10 * 33 + 6
  expect tape.thirds[..sent_thirds] == expected[..sent_thirds]
  expect tape.dots.last()?.row == last_row
  _ = expect_console_to_follow(tab, tape, parity, F64(sending) / F64(listening))
}

test "a sender at half the receiver's speed has dots 6 pixels across, and clear of the next" {
  set_time_limit(120s)
  tab = open_tab("/")
  tab.resize(each(1280, 390, 320), 800)
  choose(tab, "#bench", "Sender’s speed", "4800")
  expect text_in(tab, "#bench .tally")
    == "13 bytes sent, 22 received, 0 intact. The receiver flagged 8."
  expect_clear_dots(tab, "#bench", 10, 6.0)

  // Parity makes the bits narrower, and a faster pair has no more room.
  for group in ["Sender’s parity", "Receiver’s parity"] { choose(tab, "#bench", group, "Even") }
  expect_clear_dots(tab, "#bench", 11, 6.0)
  choose(tab, "#bench", "Sender’s speed", "9600")
  set_speed(tab, "#bench", 19_200)
  expect_clear_dots(tab, "#bench", 11, 6.0)
}

test "at four times the sender's speed the dots are still apart, though a phone's are smaller" {
  set_time_limit(120s)
  (window, least_width) = each((1280, 6.0), (390, 4.0))
  tab = open_tab("/")
  tab.resize(window, 800)
  choose(tab, "#bench", "Sender’s speed", "4800")
  set_speed(tab, "#bench", 19_200)
  expect_clear_dots(tab, "#bench", 10, least_width)
}
