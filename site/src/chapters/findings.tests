// The verdict, its warning, and the two rows of evidence.
import test_tabs { BrowserTab, css, open_tab }
import ./clinic_steps {
  bytes_field, enter, expect_pick, first_answer, pick, scores_at, text_field, verdict,
}
import ../helpers { choose, hex_in, paste_over, text_in }
import ../ruler { bytes_under_dots }
import ../rules/capture { Capture }
import ../rules/diagnosis { candidates }
import ../rules/glyphs
import ../rules/sender { Transmission }

with test_tabs

test "suspects at several speeds call for another capture" {
  tab = open_tab("/")
  choose(tab, "#own", "Your console’s speed", "115200")
  paste_over(tab, bytes_field, "00 ".repeat(45))
  expect verdict(tab)
    == "1200 8N1, 1200 8E1, 1200 8O1, 2400 8N1, 2400 8E1, 2400 8O1, 4800 8N1, 4800 8E1, 4800 8O1, "
      + "9600 8N1, 9600 8E1 and 9600 8O1 fit exactly. "
      + "These bytes can’t tell them apart, so capture again at one of those speeds."
  expect tab.count(css("#own .suspect")) == 12 and scores_at(tab, "115200") == "45 45 45"
}

test "a capture that lacks a byte has a nearest setting, and the essay keeps its message" {
  tab = open_tab("/")
  enter(tab, "login:", "None", "E0 9E FE 9E 7E 66 9E F8 9E 98 F8")
  expect verdict(tab) == "4800 8N1 fits exactly. Set your console to 4800."
  expect scores_at(tab, "4800") == "0 6 4"
  tab.type(bytes_field, "9E FE 9E 7E 66 9E F8 9E 98 F8")
  expect verdict(tab) == "4800 8N1 is the nearest, by 1 byte. Set your console to 4800."
  expect tab.value("The board sends") == "Hello, world!"

  tab.type("The board sends", "Hi")
  expect tab.value(text_field) == "login:"
}

test "the speed is right until more than half of her bytes are wrong" {
  tab = open_tab("/")
  (all_three, advice) = ("9600 8N1, 9600 8E1 and 9600 8O1", "Your console’s speed is right.")
  enter(tab, "boot", "None", "62 6F 6F 74")
  expect verdict(tab) == "{all_three} fit exactly. {advice}"
  tab.type(bytes_field, "62 6F 11 11")
  expect verdict(tab) == "{all_three} are the nearest, by 2 bytes. {advice}"
  expect tab.count(css("#own .suspect")) == 3

  tab.type(bytes_field, "62 11 11 11")
  expect verdict(tab)
    == "No setting explains it. The cause may be noise, a different text or a partial capture."
  expect scores_at(tab, "9600") == "3 3 3" and tab.count(css("#own .suspect")) == 0
}

test "a console that waits for a parity bit loses a board that sends none" {
  tab = open_tab("/")
  enter(tab, "boot", "None", "62 6F 6F 74")
  choose(tab, "#own", "Your console’s parity", "Even")
  expect verdict(tab) == "9600 8E1 and 9600 8O1 fit exactly. Your console’s speed is right."
}

test "she is told to change her parity when no suspect has it, whether or not her speed is right" {
  tab = open_tab("/")
  choose(tab, "#own", "Your console’s parity", "Even")
  enter(tab, "booting", "None", "62 EB D1 69 EB FF")
  expect verdict(tab)
    == "9600 8N1 fits exactly. Your console’s speed is right. Set its parity to None."
  enter(tab, "login:", "None", "E0 E6 9E 78 86 86 9E 7E")
  expect verdict(tab) == "4800 8N1 fits exactly. Set your console to 4800. Set its parity to None."
  tab.type(bytes_field, "E0 E6 9E 78 86 86 9E")
  expect verdict(tab)
    == "4800 8N1 is the nearest, by 1 byte. Set your console to 4800. Set its parity to None."
}

test "of two parities she is given the first, unless one of them is hers" {
  tab = open_tab("/")
  enter(tab, "ERROR", "None", "8A FF")
  expect verdict(tab)
    == "38400 8E1 and 38400 8O1 fit exactly. Set your console to 38400. Set its parity to Even."
  choose(tab, "#own", "Your console’s parity", "Odd")
  enter(tab, "boot", "None", "62 6F 6F 74")
  expect verdict(tab) == "9600 8E1 and 9600 8O1 fit exactly. Your console’s speed is right."
}

test "with several speeds, or no suspects, there is no advice on parity" {
  tab = open_tab("/")
  enter(tab, "ok", "None", "FE")
  expect verdict(tab)
    == "38400 8O1 and 57600 8E1 fit exactly. "
      + "These bytes can’t tell them apart, so capture again at one of those speeds."
  choose(tab, "#own", "Your console’s parity", "Even")
  enter(tab, "booting", "None", "62 EB 11 11 11 11")
  expect verdict(tab)
    == "No setting explains it. The cause may be noise, a different text or a partial capture."
}

const warning = "This may be a guess. Only these 24 settings were tried, all with 8 data bits. "
  + "If you still get garbage, capture one whole message again, and enter it with your console’s "
  + "new settings."

// What a screen reader is told too, a paragraph at a time.
fn verdict_lines(tab: BrowserTab) -> List<Text> {
  tab.texts(css("#own :is(.commentary, [role=status] > .commentary + p)"))
}

test "a wrong guess comes with a warning, and so does the second capture that it asks for" {
  tab = open_tab("/")
  enter(tab, "login:", "CR LF", "2D FF")
  expect verdict_lines(tab)
    == ["57600 8N1 is the nearest, by 1 byte. Set your console to 57600.", warning]
  choose(tab, "#own", "Your console’s speed", "57600")
  tab.type(bytes_field, "38 FB 27 DC E4 3C 23 24 20 03")
  expect verdict_lines(tab) == ["38400 8N1 fits exactly. Set your console to 38400.", warning]
}

test "the warning follows two nearest suspects, with advice on parity or without" {
  nearest = "38400 8E1 and 38400 8O1 are the nearest, by 1 byte. Set your console to 38400."
  tab = open_tab("/")
  enter(tab, "ERROR", "None", "8A FF 11")
  expect verdict_lines(tab) == ["{nearest} Set its parity to Even.", warning]
  choose(tab, "#own", "Your console’s parity", "Odd")
  expect verdict_lines(tab) == [nearest, warning]
}

test "there is no warning with no suspects, or with no results" {
  tab = open_tab("/")
  expect verdict_lines(tab) == [first_answer, warning]
  tab.type(bytes_field, "00000000  1c fc")
  expect verdict_lines(tab)
    == ["No setting explains it. The cause may be noise, a different text or a partial capture."]
  for dump in ["", "zz"] {
    tab.type(bytes_field, dump)
    expect not tab.has_text(css("#own"), "may be a guess")
  }
}

test "the warning follows suspects at several speeds, whatever she picks" {
  tab = open_tab("/")
  enter(tab, "A", "None", "FF")
  expect tab.count(css("#own .suspect")) == 8
  expect verdict(tab).ends_with("so capture again at one of those speeds.")
  lines = [verdict(tab), warning]
  expect verdict_lines(tab) == lines
  pick(tab, "1200 8N1")
  expect verdict_lines(tab) == lines and tab.count(css("#own .suspect[aria-pressed=true]")) == 0
}

type CandidateIndex = Int where 0 <= it < 24
type Missed = Int where 0 <= it <= 3

// Her capture may start late, and may end with a stray byte.
test "whatever she captures, the warning follows just when a suspect is named" (
  board: CandidateIndex,
  console: CandidateIndex,
  missed: Missed,
  stray: u8?,
) {
  set_time_limit(120s)
  (sending, listening) = (candidates[board], candidates[console])
  sent = Transmission { bytes: "boot".bytes[missed..], settings: sending }
  var got = Capture(sent, listening).output().map(received => received.byte)
  if stray is some(byte) { got.push(byte) }

  tab = open_tab("/")
  choose(tab, "#own", "Your console’s speed", "{listening.baud}")
  choose(tab, "#own", "Your console’s parity", listening.parity.label)
  paste_over(tab, text_field, "boot")
  choose(tab, "#own", "Line ending", "None")
  paste_over(tab, bytes_field, got.map(glyphs.hex).join("") + " ")
  said = verdict(tab)
  is_named = candidates.any(candidate => said.contains(candidate.label()))
  expect verdict_lines(tab) == if is_named { [said, warning] } else { [said] }
  expect (tab.count(css("#own .suspect")) > 0) == is_named
}

test "the evidence says which clock gave her bytes" {
  tab = open_tab("/")
  for (dump, pace) in [("1C FC", "on time"), ("6F FE", "1% slow"), ("9C FC", "1% fast")] {
    tab.type(bytes_field, dump)
    expect_pick(tab, "115200 8N1", pace)
    expect tab.name_of(css("#own .suspect")) == "115200 8N1 scores 0, a suspect"
    expect hex_in(tab, "#its-bytes") == dump and hex_in(tab, "#her-bytes") == dump
    expect verdict(tab) == first_answer and tab.count(css("#own .differs")) == 0
    expect bytes_under_dots(tab, "#own").map(glyphs.hex).join(" ") == dump
  }
}

test "only the differences that the score counts are marked" {
  tab = open_tab("/")
  enter(tab, "login:", "None", "9E FE 9E 7E 66 9E F8 9E 98 F8")
  expect hex_in(tab, "#its-bytes .differs") == "E0" and tab.count(css("#own .differs")) == 1
  expect tab.count(css("#her-bytes .gap:first-child")) == 1

  // One byte is added, and another is changed.
  tab.type(bytes_field, "E0 9E 11 FE 9E 7E 66 9E F8 9E 22 F8")
  expect hex_in(tab, "#its-bytes .differs") == "98"
    and hex_in(tab, "#her-bytes .differs") == "11 22"
}

test "a board that is too fast to be noticed gives nothing at all" {
  tab = open_tab("/")
  enter(tab, "", "LF", "0A")
  choose(tab, "#own", "Your console’s speed", "1200")
  pick(tab, "115200 8N1")
  expect text_in(tab, "#picked") == "A board at 115200 8N1, on time, would give nothing at all"
  expect hex_in(tab, "#its-bytes") == "" and hex_in(tab, "#her-bytes .differs") == "0A"
}
