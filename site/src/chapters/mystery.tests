import test_tabs { BrowserTab, css, open_tab }
import ../helpers { are_within, bytes_under_dots, text_in }

with test_tabs

fn guess(tab: BrowserTab, label: Str) -> Text {
  tab.click(css(".suspects button", showing: label))
  text_in(tab, "#mystery .commentary")
}

test "a wrong guess shows what it would print, and the right one solves the case" {
  tab = open_tab("/")
  expect text_in(tab, ".brief") == "The board sends login: and a console set to 9600 8N1 shows:"
  expect tab.texts(css("#evidence .hex")).join(" ") == "E0 9E FE 9E 7E 66 9E F8 9E 98 F8"
  expect tab.texts(css("#evidence .flag")) == ["⚑ framing", "⚑ framing"]

  expect guess(tab, "9600 8N1") == "9600 8N1 doesn’t fit. Compare the two rows."
  expect text_in(tab, "#attempt .differs b") == "login:" and not tab.is_visible("Next case")
  expect guess(tab, "4800 8N1") == "4800 8N1 fits. It’s the only one of these that does."
  expect tab.count(css("#attempt .differs")) == 0

  tab.click("Next case")
  expect text_in(tab, ".meant") == "ready" and tab.count(css(".tried")) == 0
  tab.click("Too many ✓")
  expect tab.texts(css(".tried")) == ["4800 8N1 ✓", "9600 8N1 ✗"]
}

test "a case with three answers takes each of them, and counts a repeated one once" {
  tab = open_tab("/")
  tab.click("Repeats")
  expect guess(tab, "2400 8O1") == "2400 8O1 fits. So do 2 more. Can you find them?"
  expect guess(tab, "2400 8O1") == "2400 8O1 fits. So do 2 more. Can you find them?"
  expect guess(tab, "2400 8E1") == "2400 8E1 fits. So does one more. Can you find it?"
  expect bytes_under_dots(tab, "#mystery") == [0x78, 0x78, 0x80, 0x80, 0x78]
  expect not tab.is_visible("Repeats ✓")
  expect guess(tab, "2400 8N1").contains("You’ve found the 3 that do")
  expect tab.is_visible("Repeats ✓")
}

test "in every case, a button is accepted exactly when the two rows look the same" {
  set_time_limit(120s)
  tab = open_tab("/")
  tab.click(each(Case.all).title)
  for setting in offered {
    is_accepted = guess(tab, setting.label()).contains("fits.")
    expect is_accepted == (tab.texts(css("#attempt li")) == tab.texts(css("#evidence li")))
  }

  expect tab.count(css(".tried")) == 15
    and tab.count(css(".fits")) > 0
    and tab.count(css(".tick")) == 1
}

test "the reader's own case starts over when it is garbled again, or the message changes" {
  tab = open_tab("/")
  tab.click(css("[role=tab]", text: "Yours"))
  evidence = text_in(tab, "#evidence")
  _ = guess(tab, "2400 8N1")
  tab.click("Garble it another way")
  expect text_in(tab, "#evidence") != evidence and tab.count(css(".tried")) == 0

  _ = guess(tab, "2400 8N1")
  tab.type("The board sends", "")
  expect text_in(tab, ".meant") == "A" and tab.count(css(".tried")) == 0
}

test "the evidence shows both kinds of flag" {
  tab = open_tab("/")
  tab.click("Good start")
  expect tab.texts(css("#evidence .byte:nth-child(1) .flag")) == ["⚑ framing"]
  expect tab.texts(css("#evidence .byte:nth-child(2) .flag")) == ["⚑ parity", "⚑ framing"]
}

test "each deal garbles the reader's whole message, and differs from the one before" {
  tab = open_tab("/")
  text = each("@", "Twenty-eight letters, é & 語!")
  tab.type("The board sends", text)
  tab.click(css("[role=tab]", text: "Yours"))
  var previous = List<Text>()
  for _ in 0..5 {
    (shown, hex) = (tab.texts(css("#evidence .byte")), tab.texts(css("#evidence .hex")))
    expect text_in(tab, ".meant") == text and not shown.is_empty() and shown != previous
    expect hex != text.bytes.map(byte => byte.hex(2).upper_ascii())
    previous = shown
    tab.click("Garble it another way")
  }
}

// How far the console's settings are to the right of the message, in the sentence that has both.
fn gap_after(tab: BrowserTab, message: Str) -> Text {
  tab.type("The board sends", "")
  tab.paste("The board sends", message)
  (meant, settings) = (tab.bounding_box(css(".meant")), tab.bounding_box(css(".brief b + b")))
  (settings.x - meant.x - meant.width).to_fixed(0)
}

test "a message that reverses its text doesn't reverse the console's settings" {
  tab = open_tab("/")
  tab.click(css("[role=tab]", text: "Yours"))
  expect gap_after(tab, "ab\u{202e}cd") == gap_after(tab, "abcd")
}

// The two closers and the paragraph separator are how text gets out of a <bdi>.
test "whatever a message says about direction, the rest of the sentence stays as it is" {
  set_time_limit(120s)
  escape = each("", "\u{202c}", "\u{2069}", "\u{2029}")
  tab = open_tab("/")
  tab.click(css("[role=tab]", text: "Yours"))
  plain = gap_after(tab, "ab")
  for mark in "א\u{61c}\u{200e}\u{200f}\u{202a}\u{202b}\u{202d}\u{202e}\u{2066}\u{2067}\u{2068}".chars {
    expect gap_after(tab, "a{escape}{mark}1") == plain
  }
}

test "on a phone, picking the last case leaves the first in view" {
  tab = open_tab("/")
  tab.resize(390, 800)
  tab.click("Yours")
  expect tab.count(css("[role=tab]")) == 7 and are_within(tab, "[role=tab]", "html")
}
