import test_tabs { BrowserTab, css, open_tab }
import unicode
import ../helpers { are_within, choose, hex_in, is_within, paste_over, text_in }
import ../ruler { bytes_under_dots, expect_clear_dots, expect_painted_on_trace, painted_dots }
import ../rules/capture { Capture }
import ../rules/diagnosis { candidates }
import ../rules/glyphs
import ../rules/sender { Transmission }

with test_tabs

const text_field = "What the board should say"
const bytes_field = "The bytes that you got, in hex"
const first_answer = "115200 8N1 fits exactly. Set your console to 115200."

fn enter(tab: BrowserTab, text: Str, ending: Str, dump: Str) {
  tab.type(text_field, text)
  choose(tab, "#own", "Line ending", ending)
  tab.type(bytes_field, dump)
}

fn verdict(tab: BrowserTab) -> Text { text_in(tab, "#own .commentary") }

// The scores for None, Even and Odd, in the table's row for this speed.
fn scores_at(tab: BrowserTab, speed: Str) -> Text {
  row = tab.texts(css("#own .speed")).find(speed) else panic("there is no such row")
  tab.texts(css("#own .score"))[row * 3..row * 3 + 3].join(" ")
}

fn expect_only(tab: BrowserTab, needs: Str) {
  expect verdict(tab) == needs and tab.count(css("#own :is(.score, .byte, .screen)")) == 0
}

test "it opens on 115200 against 9600, and the closing advice points to it" {
  tab = open_tab("/")
  expect tab.value(text_field) == "Hello, world!" and tab.value(bytes_field) == "1C FC"
  expect tab.texts(css("#own .entries [aria-pressed=true]")) == ["CR LF", "9600", "None"]
  expect verdict(tab) == first_answer and tab.count(css("#own .suspect")) == 1
  expect tab.texts(css("#own .score")).join(" ")
    == "45 45 45 31 40 40 25 26 26 15 15 15 6 8 6 4 4 4 3 3 3 0 2 2"

  tab.type(bytes_field, "6F FE")
  expect verdict(tab) == first_answer and scores_at(tab, "115200") == "0 1 1"
  expect text_in(tab, "a[href=\"#your-own-garbage\"]") == text_in(tab, "#your-own-garbage")
}

test "suspects at several speeds call for another capture" {
  tab = open_tab("/")
  choose(tab, "#own", "Your console’s speed", "115200")
  paste_over(tab, bytes_field, "00 ".repeat(45))
  expect verdict(tab)
    == "1200 8N1, 1200 8E1, 1200 8O1, 2400 8N1, 2400 8E1, 2400 8O1, 4800 8N1, 4800 8E1, 4800 8O1, "
      + "9600 8N1, 9600 8E1 and 9600 8O1 fit exactly. "
      + "These bytes can’t tell them apart, so capture again at one of those speeds."
  expect tab.count(css("#own .suspect")) == 12 and scores_at(tab, "115200") == "45 45 45"
}

test "a capture that lacks a byte has a nearest setting, and the essay keeps its message" {
  tab = open_tab("/")
  enter(tab, "login:", "None", "E0 9E FE 9E 7E 66 9E F8 9E 98 F8")
  expect verdict(tab) == "4800 8N1 fits exactly. Set your console to 4800."
  expect scores_at(tab, "4800") == "0 6 4"
  tab.type(bytes_field, "9E FE 9E 7E 66 9E F8 9E 98 F8")
  expect verdict(tab) == "4800 8N1 is the nearest, by 1 byte. Set your console to 4800."
  expect tab.value("The board sends") == "Hello, world!"

  tab.type("The board sends", "Hi")
  expect tab.value(text_field) == "login:"
}

test "the speed is right until more than half of her bytes are wrong" {
  tab = open_tab("/")
  (all_three, advice) = ("9600 8N1, 9600 8E1 and 9600 8O1", "Your console’s speed is right.")
  enter(tab, "boot", "None", "62 6F 6F 74")
  expect verdict(tab) == "{all_three} fit exactly. {advice}"
  tab.type(bytes_field, "62 6F 11 11")
  expect verdict(tab) == "{all_three} are the nearest, by 2 bytes. {advice}"
  expect tab.count(css("#own .suspect")) == 3

  tab.type(bytes_field, "62 11 11 11")
  expect verdict(tab)
    == "No setting explains it. The cause may be noise, a different text or a partial capture."
  expect scores_at(tab, "9600") == "3 3 3" and tab.count(css("#own .suspect")) == 0
}

test "a console that waits for a parity bit loses a board that sends none" {
  tab = open_tab("/")
  enter(tab, "boot", "None", "62 6F 6F 74")
  choose(tab, "#own", "Your console’s parity", "Even")
  expect verdict(tab) == "9600 8E1 and 9600 8O1 fit exactly. Your console’s speed is right."
}

test "she is told to change her parity when no suspect has it, whether or not her speed is right" {
  tab = open_tab("/")
  choose(tab, "#own", "Your console’s parity", "Even")
  enter(tab, "booting", "None", "62 EB D1 69 EB FF")
  expect verdict(tab)
    == "9600 8N1 fits exactly. Your console’s speed is right. Set its parity to None."
  enter(tab, "login:", "None", "E0 E6 9E 78 86 86 9E 7E")
  expect verdict(tab) == "4800 8N1 fits exactly. Set your console to 4800. Set its parity to None."
  tab.type(bytes_field, "E0 E6 9E 78 86 86 9E")
  expect verdict(tab)
    == "4800 8N1 is the nearest, by 1 byte. Set your console to 4800. Set its parity to None."
}

test "of two parities she is given the first, unless one of them is hers" {
  tab = open_tab("/")
  enter(tab, "ERROR", "None", "8A FF")
  expect verdict(tab)
    == "38400 8E1 and 38400 8O1 fit exactly. Set your console to 38400. Set its parity to Even."
  choose(tab, "#own", "Your console’s parity", "Odd")
  enter(tab, "boot", "None", "62 6F 6F 74")
  expect verdict(tab) == "9600 8E1 and 9600 8O1 fit exactly. Your console’s speed is right."
}

test "with several speeds, or no suspects, there is no advice on parity" {
  tab = open_tab("/")
  enter(tab, "ok", "None", "FE")
  expect verdict(tab)
    == "38400 8O1 and 57600 8E1 fit exactly. "
      + "These bytes can’t tell them apart, so capture again at one of those speeds."
  choose(tab, "#own", "Your console’s parity", "Even")
  enter(tab, "booting", "None", "62 EB 11 11 11 11")
  expect verdict(tab)
    == "No setting explains it. The cause may be noise, a different text or a partial capture."
}

const warning = "This may be a guess. Only these 24 settings were tried, all with 8 data bits. "
  + "If you still get garbage, capture one whole message again, and enter it with your console’s "
  + "new settings."

// What a screen reader is told too, a paragraph at a time.
fn verdict_lines(tab: BrowserTab) -> List<Text> {
  tab.texts(css("#own :is(.commentary, [role=status] > .commentary + p)"))
}

test "a wrong guess comes with a warning, and so does the second capture that it asks for" {
  tab = open_tab("/")
  enter(tab, "login:", "CR LF", "2D FF")
  expect verdict_lines(tab)
    == ["57600 8N1 is the nearest, by 1 byte. Set your console to 57600.", warning]
  choose(tab, "#own", "Your console’s speed", "57600")
  tab.type(bytes_field, "38 FB 27 DC E4 3C 23 24 20 03")
  expect verdict_lines(tab) == ["38400 8N1 fits exactly. Set your console to 38400.", warning]
}

test "the warning follows two nearest suspects, with advice on parity or without" {
  nearest = "38400 8E1 and 38400 8O1 are the nearest, by 1 byte. Set your console to 38400."
  tab = open_tab("/")
  enter(tab, "ERROR", "None", "8A FF 11")
  expect verdict_lines(tab) == ["{nearest} Set its parity to Even.", warning]
  choose(tab, "#own", "Your console’s parity", "Odd")
  expect verdict_lines(tab) == [nearest, warning]
}

test "there is no warning with no suspects, or with no results" {
  tab = open_tab("/")
  expect verdict_lines(tab) == [first_answer, warning]
  tab.type(bytes_field, "00000000  1c fc")
  expect verdict_lines(tab)
    == ["No setting explains it. The cause may be noise, a different text or a partial capture."]
  for dump in ["", "zz"] {
    tab.type(bytes_field, dump)
    expect not tab.has_text(css("#own"), "may be a guess")
  }
}

test "the warning follows suspects at several speeds, whatever she picks" {
  tab = open_tab("/")
  enter(tab, "A", "None", "FF")
  expect tab.count(css("#own .suspect")) == 8
  expect verdict(tab).ends_with("so capture again at one of those speeds.")
  lines = [verdict(tab), warning]
  expect verdict_lines(tab) == lines
  pick(tab, "1200 8N1")
  expect verdict_lines(tab) == lines and tab.count(css("#own .suspect[aria-pressed=true]")) == 0
}

type Candidate = Int where 0 <= it < 24
type Missed = Int where 0 <= it <= 3

// Her capture may start late, and may end with a stray byte.
test "whatever she captures, the warning follows just when a suspect is named" (
  board: Candidate,
  console: Candidate,
  missed: Missed,
  stray: u8?,
) {
  set_time_limit(120s)
  (sending, listening) = (candidates[board], candidates[console])
  sent = Transmission { bytes: "boot".bytes[missed..], settings: sending }
  var got = Capture(sent, listening).output().map(received => received.byte)
  if stray is some(byte) { got.push(byte) }

  tab = open_tab("/")
  choose(tab, "#own", "Your console’s speed", "{listening.baud}")
  choose(tab, "#own", "Your console’s parity", listening.parity.label)
  paste_over(tab, text_field, "boot")
  choose(tab, "#own", "Line ending", "None")
  paste_over(tab, bytes_field, got.map(glyphs.hex).join("") + " ")
  said = verdict(tab)
  is_named = candidates.any(candidate => said.contains(candidate.label()))
  expect verdict_lines(tab) == if is_named { [said, warning] } else { [said] }
  expect (tab.count(css("#own .suspect")) > 0) == is_named
}

test "her bytes can be written in several ways, and the first bad item is quoted" {
  tab = open_tab("/")
  for dump in ["1cfc", "0x1C, 0XFC,", "1c\nfc"] {
    tab.type(bytes_field, dump)
    expect verdict(tab) == first_answer
  }

  for (dump, quoted) in [
    ("1C F", "F"),
    ("00000000: 1cfc zz", "00000000:"),
    ("0x", "0x"),
    ("1C\u{200b} FC", "1CU+200B"),
    ("1C\u{200c} FC", "1CU+200C"),
    ("1C\u{200d} FC", "1CU+200D"),
    ("1C\u{fe0f} FC", "1CU+FE0F"),
    ("1C\u{2800}FC", "1CU+2800FC"),
    ("👨\u{200d}👩\u{200d}👧", "👨U+200D👩U+200D👧"),
    ("1é", "1é"),
    ("1e\u{301}", "1e\u{301}"),
  ] {
    tab.type(bytes_field, dump)
    expect_only(
      tab,
      "“{quoted}” isn’t hex bytes. Each item needs whole pairs of hex digits, such as 1C, 1cfc or 0x1C.",
    )
  }
}

// Unicode's own lists of what isn't drawn, and the symbols whose picture is blank.
fn unseen_characters() -> List<Char> {
  var codes: List<Int> = [0x2800, 0xfffc, 0x13441, 0x13442, 0x16fe4, 0x1d159]
  for name in ["Default_Ignorable_Code_Point", "Cf", "Cc"] {
    ranges = unicode.property_ranges(name) else panic("there is no such property")
    for range in ranges.chunks(2) {
      for code in range[0]..=range[1] { codes.push(code) }
    }
  }

  codes.map(code => Char(code))
}

test "whatever can't be seen goes by its number, wherever it is in a refused item" {
  (before, after) = each(("", "1C"), ("1C", ""), ("1", "C"), ("e\u{301}", ""), ("👨", "👩"))
  for unseen in unseen_characters() {
    number = Int(unseen).hex(4).upper_ascii()
    expect explain(:not_hex("{before}{unseen}{after}")).starts_with("“{before}U+{number}{after}” ")
  }
}

test "500 bytes are scored, and 501 are refused" {
  tab = open_tab("/")
  paste_over(tab, bytes_field, "00 ".repeat(500))
  expect scores_at(tab, "115200") == "500 500 500"
  paste_over(tab, bytes_field, "00 ".repeat(501))
  expect_only(tab, "That’s 501 bytes, and the limit is 500. Copy just one message.")
}

test "it needs some bytes and something to send, and a line ending will do" {
  no_text = "Type what the board should say, or choose a line ending."
  no_bytes = "Paste the bytes that you got, in hex, such as 1C FC."
  tab = open_tab("/")
  tab.type(bytes_field, " , ")
  expect_only(tab, no_bytes)
  enter(tab, "", "None", "")
  expect_only(tab, "{no_text} {no_bytes}")
  tab.type(bytes_field, "0A")
  expect_only(tab, no_text)
  choose(tab, "#own", "Line ending", "LF")
  expect scores_at(tab, "9600") == "0 0 0"
}

test "with nothing to send and a bad item, she is told of both" {
  tab = open_tab("/")
  enter(tab, "", "None", "zz")
  expect_only(
    tab,
    "Type what the board should say, or choose a line ending. "
      + "“zz” isn’t hex bytes. Each item needs whole pairs of hex digits, such as 1C, 1cfc or 0x1C.",
  )
}

test "her text has its own count and notice, and its ending is outside the limit" {
  tab = open_tab("/")
  paste_over(tab, text_field, "U".repeat(40))
  expect tab.texts(css(".used")) == ["13 of 28", "13 of 28", "28 of 28"]
  expect tab.texts(css(".notice")).join("") == "Anything more is cut off."
  expect text_in(tab, "#own .notice") == "Anything more is cut off."
  paste_over(tab, bytes_field, "55".repeat(28) + "0D0A")
  expect scores_at(tab, "9600") == "0 0 0"
}

fn pick(tab: BrowserTab, label: Str) { tab.click(css("#own [aria-label^=\"{label} \"]")) }

// The table and the evidence agree on the pick.
fn expect_pick(tab: BrowserTab, label: Str, pace: Str) {
  expect tab.name_of(css("#own .scores [aria-pressed=true]")).starts_with("{label} scores")
  expect text_in(tab, "#picked") == "A board at {label}, {pace}, would give"
}

test "the evidence says which clock gave her bytes" {
  tab = open_tab("/")
  for (dump, pace) in [("1C FC", "on time"), ("6F FE", "1% slow"), ("9C FC", "1% fast")] {
    tab.type(bytes_field, dump)
    expect_pick(tab, "115200 8N1", pace)
    expect tab.name_of(css("#own .suspect")) == "115200 8N1 scores 0, a suspect"
    expect hex_in(tab, "#its-bytes") == dump and hex_in(tab, "#her-bytes") == dump
    expect verdict(tab) == first_answer and tab.count(css("#own .differs")) == 0
    expect bytes_under_dots(tab, "#own").map(glyphs.hex).join(" ") == dump
  }
}

test "only the differences that the score counts are marked" {
  tab = open_tab("/")
  enter(tab, "login:", "None", "9E FE 9E 7E 66 9E F8 9E 98 F8")
  expect hex_in(tab, "#its-bytes .differs") == "E0" and tab.count(css("#own .differs")) == 1
  expect tab.count(css("#her-bytes .gap:first-child")) == 1

  // One byte is added, and another is changed.
  tab.type(bytes_field, "E0 9E 11 FE 9E 7E 66 9E F8 9E 22 F8")
  expect hex_in(tab, "#its-bytes .differs") == "98"
    and hex_in(tab, "#her-bytes .differs") == "11 22"
}

test "she can pick any candidate, until her next edit" {
  tab = open_tab("/")
  enter(tab, "ready", "LF", "85 84 66")
  expect verdict(tab) == "19200 8N1 fits exactly. Set your console to 19200."
  expect_pick(tab, "19200 8N1", "1% slow")
  tab.type(bytes_field, "BE D6 87")
  expect_pick(tab, "19200 8N1", "on time")

  pick(tab, "19200 8E1")
  expect_pick(tab, "19200 8E1", "on time")
  expect scores_at(tab, "19200") == "0 3 3" and hex_in(tab, "#her-bytes") == "BE D6 87"
  expect hex_in(tab, "#its-bytes") == "86 46 37"
  expect bytes_under_dots(tab, "#own").map(glyphs.hex).join(" ") == hex_in(tab, "#its-bytes")
  expect tab.count(css("#own .sent-bit")) == 6 * 11
  tab.type(bytes_field, "85 84 66")
  expect_pick(tab, "19200 8N1", "1% slow")
}

test "every kind of edit puts the pick back, even one that is then undone" {
  tab = open_tab("/")
  for (group, other, back) in [
    ("Line ending", "LF", "CR LF"),
    ("Your console’s speed", "4800", "9600"),
    ("Your console’s parity", "Odd", "None"),
  ] {
    pick(tab, "1200 8O1")
    choose(tab, "#own", group, other)
    choose(tab, "#own", group, back)
    expect_pick(tab, "115200 8N1", "on time")
  }

  for field in [text_field, bytes_field] {
    pick(tab, "1200 8O1")
    tab.press_in(field, "space")
    tab.press("backspace")
    expect_pick(tab, "115200 8N1", "on time")
  }
}

test "the pick outlasts edits to other figures, but not a press of an option that is chosen" {
  tab = open_tab("/")
  pick(tab, "1200 8O1")
  tab.type("The board sends", "Hi")
  tab.click("Hide the flags")
  expect_pick(tab, "1200 8O1", "on time")
  choose(tab, "#own", "Line ending", "CR LF")
  expect_pick(tab, "115200 8N1", "on time")
}

test "with no suspects the pick is still the first with the lowest score" {
  tab = open_tab("/")
  enter(tab, "boot", "None", "62 11 11 11")
  expect_pick(tab, "9600 8N1", "on time")
}

test "a board that is too fast to be noticed gives nothing at all" {
  tab = open_tab("/")
  enter(tab, "", "LF", "0A")
  choose(tab, "#own", "Your console’s speed", "1200")
  pick(tab, "115200 8N1")
  expect text_in(tab, "#picked") == "A board at 115200 8N1, on time, would give nothing at all"
  expect hex_in(tab, "#its-bytes") == "" and hex_in(tab, "#her-bytes .differs") == "0A"
}

const last_dot = "#own .reading:last-child .sample:nth-last-child(2) circle"

fn expect_last_dot_by_keyboard(tab: BrowserTab) {
  expect not is_within(tab, last_dot, "#own .screen")
  tab.focus(css("#own .scores [aria-pressed=true]"))
  for _ in 0..30 {
    if not tab.is_focused("Last dot") { tab.press("tab") }
  }

  tab.press("enter")
  expect is_within(tab, last_dot, "#own .screen") and not tab.overflows_horizontally(css("html"))
}

fn open_longest(width: Int, speed: Str, dump: Str) -> BrowserTab {
  tab = open_tab("/")
  tab.resize(width, 800)
  paste_over(tab, text_field, "U".repeat(28))
  choose(tab, "#own", "Your console’s speed", speed)
  paste_over(tab, bytes_field, dump)
  tab
}

test "a board at 1200 is drawn in full for a console at 115200" {
  set_time_limit(120s)
  tab = open_longest(each(1280, 390), "115200", "00 ".repeat(146))
  expect_pick(tab, "1200 8N1", "on time")
  expect scores_at(tab, "1200") == "0 0 0"
  expect is_within(tab, "#own .reading:first-child .sample:first-child circle", "#own .screen")
  expect_clear_dots(tab, "#own", 10, 6.0)
  expect_painted_on_trace(tab, "#own", 1460)
  expect_last_dot_by_keyboard(tab)
}

test "and so is a board at 115200 for a console at 1200" {
  set_time_limit(120s)
  tab = open_longest(each(1280, 390), "1200", "FC")
  pick(tab, "115200 8N1")
  expect scores_at(tab, "115200") == "0 0 0"
  expect_clear_dots(tab, "#own", 10, 6.0)
  expect_painted_on_trace(tab, "#own", 10)
  expect_last_dot_by_keyboard(tab)
}

// The places of the dots that are wholly in view.
fn dots_in_view(tab: BrowserTab) -> List<Int> {
  (dots, screen) = (painted_dots(tab, "#own"), tab.bounding_box(css("#own .screen")))
  List
    .filled_by(dots.size, index => index)
    .filter(i => screen.x <= dots[i].x and dots[i].x + dots[i].width <= screen.x + screen.width)
}

test "on a phone, each step shows some dots, and none is skipped either way" {
  set_time_limit(120s)
  (console, board) = each(("115200", "1200 8N1"), ("19200", "2400 8N1"))

  // A line feed has three falling edges, and each starts a reading.
  count = 30
  tab = open_tab("/")
  tab.resize(390, 800)
  enter(tab, "", "LF", "00")
  choose(tab, "#own", "Your console’s speed", console)
  pick(tab, board)
  for (button, end) in [("Later dots", count - 1), ("Earlier dots", 0)] {
    var seen = Set.of(dots_in_view(tab))
    for _ in 0..count {
      if seen.has(end) { break }
      tab.click(button)
      expect not dots_in_view(tab).is_empty()
      for dot in dots_in_view(tab) { seen.add(dot) }
    }

    expect seen.size == count
  }

  tab.click("Last dot")
  tab.click("First dot")
  expect dots_in_view(tab).has(0)

  // Another pick starts over.
  tab.click("Last dot")
  pick(tab, "1200 8O1")
  expect dots_in_view(tab).has(0)
}

test "a drawing that fits has no buttons to move along it" {
  set_time_limit(120s)
  tab = open_tab("/")
  tab.resize(each(1200, 390), 800)
  expect tab.count(css("#own .jumps button")) == 4
  expect tab.overflows_horizontally(css("#own .screen"))
  enter(tab, "A", "None", "41")
  expect tab.count(css("#own .jumps button")) == 0
  expect not tab.overflows_horizontally(css("#own .screen"))
}

test "large scores and a long refused item fit the narrowest phone" {
  set_time_limit(120s)
  tab = open_longest(320, "115200", "00 ".repeat(280))
  expect tab.texts(css("#own .suspect")) == List.filled(12, "134")
  expect are_within(tab, "#own :is(button, textarea, #picked)", "#own .side-by-side")
  paste_over(tab, bytes_field, "0".repeat(999))
  expect not tab.overflows_horizontally(css("html"))
}
