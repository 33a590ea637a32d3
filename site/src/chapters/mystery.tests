import test_tabs { BrowserTab, css, open_tab }
import ../helpers { are_within, hex_in, text_in }
import ../ruler { bytes_under_dots }

with test_tabs

fn guess(tab: BrowserTab, label: Str) -> Text {
  tab.click(css(".offered button", showing: label))
  text_in(tab, "#mystery .commentary")
}

test "a wrong guess shows what it would print, and the right one solves the case" {
  tab = open_tab("/")
  expect text_in(tab, ".brief") == "The board sends login: and a console set to 9600 8N1 shows:"
  expect tab.texts(css("#evidence .hex")).join(" ") == "E0 9E FE 9E 7E 66 9E F8 9E 98 F8"
  expect tab.texts(css("#evidence .flag")) == ["⚑ framing", "⚑ framing"]

  expect guess(tab, "9600 8N1") == "9600 8N1 doesn’t fit. Compare the two rows."
  expect text_in(tab, "#attempt .differs b") == "login:" and not tab.is_visible("Next case")
  expect guess(tab, "4800 8N1") == "4800 8N1 fits. It’s the only one of these that does."
  expect tab.count(css("#attempt .differs")) == 0

  tab.click("Next case")
  expect text_in(tab, ".meant") == "ready" and tab.count(css(".tried")) == 0
  tab.click("Too many ✓")
  expect tab.texts(css(".tried")) == ["4800 8N1 ✓", "9600 8N1 ✗"]
}

test "a case with three answers takes each of them, and counts a repeated one once" {
  tab = open_tab("/")
  tab.click("Repeats")
  expect guess(tab, "2400 8O1") == "2400 8O1 fits. So do 2 more. Can you find them?"
  expect guess(tab, "2400 8O1") == "2400 8O1 fits. So do 2 more. Can you find them?"
  expect guess(tab, "2400 8E1") == "2400 8E1 fits. So does one more. Can you find it?"
  expect bytes_under_dots(tab, "#mystery") == [0x78, 0x78, 0x80, 0x80, 0x78]
  expect not tab.is_visible("Repeats ✓")
  expect guess(tab, "2400 8N1").contains("You’ve found the 3 that do")
  expect tab.is_visible("Repeats ✓")
}

test "the reader's own case starts over when it is garbled again, or the message changes" {
  tab = open_tab("/")
  tab.click(css("[role=tab]", text: "Yours"))
  evidence = text_in(tab, "#evidence")
  _ = guess(tab, "2400 8N1")
  tab.click("Garble it another way")
  expect text_in(tab, "#evidence") != evidence and tab.count(css(".tried")) == 0

  _ = guess(tab, "2400 8N1")
  tab.type("The board sends", "")
  expect text_in(tab, ".meant") == "A" and tab.count(css(".tried")) == 0
}

test "a guess that makes only false starts shows nothing at all" {
  tab = open_tab("/")
  tab.type("The board sends", "~")
  tab.click("Yours")
  expect guess(tab, "38400 8N1") == "38400 8N1 doesn’t fit. Compare the two rows."
  expect text_in(tab, "#attempt") == "Nothing at all."
  expect tab.texts(css("#mystery .read-letter")) == ["×", "×"]
}

test "the evidence shows both kinds of flag" {
  tab = open_tab("/")
  tab.click("Good start")
  expect tab.texts(css("#evidence .byte:nth-child(1) .flag")) == ["⚑ framing"]
  expect tab.texts(css("#evidence .byte:nth-child(2) .flag")) == ["⚑ parity", "⚑ framing"]
}

test "each deal garbles the reader's whole message, and differs from the one before" {
  tab = open_tab("/")
  text = each("@", "Twenty-eight letters, é & 語!")
  tab.type("The board sends", text)
  tab.click(css("[role=tab]", text: "Yours"))
  var previous = List<Text>()
  for _ in 0..5 {
    (shown, hex) = (tab.texts(css("#evidence .byte")), tab.texts(css("#evidence .hex")))
    expect text_in(tab, ".meant") == text and not shown.is_empty() and shown != previous
    expect hex != text.bytes.map(byte => byte.hex(2).upper_ascii())
    previous = shown
    tab.click("Garble it another way")
  }
}

// How far the console's settings are to the right of the message, in the sentence that has both.
fn gap_after(tab: BrowserTab, message: Str) -> Text {
  tab.type("The board sends", "")
  tab.paste("The board sends", message)
  (meant, settings) = (tab.bounding_box(css(".meant")), tab.bounding_box(css(".brief b + b")))
  (settings.x - meant.x - meant.width).to_fixed(0)
}

test "a message that reverses its text doesn't reverse the console's settings" {
  tab = open_tab("/")
  tab.click(css("[role=tab]", text: "Yours"))
  expect gap_after(tab, "ab\u{202e}cd") == gap_after(tab, "abcd")
}

// The two closers and the paragraph separator are how text gets out of a <bdi>.
test "whatever a message says about direction, the rest of the sentence stays as it is" {
  set_time_limit(120s)
  escape = each("", "\u{202c}", "\u{2069}", "\u{2029}")
  tab = open_tab("/")
  tab.click(css("[role=tab]", text: "Yours"))
  plain = gap_after(tab, "ab")
  for mark in "א\u{61c}\u{200e}\u{200f}\u{202a}\u{202b}\u{202d}\u{202e}\u{2066}\u{2067}\u{2068}".chars {
    expect gap_after(tab, "a{escape}{mark}1") == plain
  }
}

test "on a phone, picking the last case leaves the first in view" {
  tab = open_tab("/")
  tab.resize(390, 800)
  tab.click("Yours")
  expect tab.count(css("[role=tab]")) == 7 and are_within(tab, "[role=tab]", "html")
}

const switch = "Hide the flags"

fn has_no_flag(tab: BrowserTab) -> Bool { not text_in(tab, "#mystery").contains("⚑") }

test "the switch starts off, and takes the flags off the bytes until it is flipped back" {
  tab = open_tab("/")
  bytes = "E0 9E FE 9E 7E 66 9E F8 9E 98 F8"
  expect not tab.is_checked(switch) and tab.is_visible("Most real terminals do.")
  (shown, pictures) = (tab.texts(css("#evidence li")), tab.texts(css("#evidence b")))
  expect hex_in(tab, "#evidence") == bytes and hex_in(tab, "#evidence .byte:has(.flag)") == "7E 66"

  tab.click(switch)
  expect hex_in(tab, "#evidence") == bytes and tab.texts(css("#evidence b")) == pictures
  expect has_no_flag(tab) and tab.count(css("#mystery .differs")) == 0
  expect text_in(tab, "#mystery figcaption").ends_with("same bytes, whatever its flags would be.")

  tab.click(switch)
  expect tab.texts(css("#evidence li")) == shown and not has_no_flag(tab)
  expect text_in(tab, "#mystery figcaption").ends_with("same bytes, with the same flags.")
}

test "a guess has no flag in its row or its drawing while they are hidden" {
  tab = open_tab("/")
  tab.click(switch)
  tab.click("Good start")
  expect hex_in(tab, "#evidence") == "62 EB D1 69 EB FF" and has_no_flag(tab)
  expect guess(tab, "9600 8N1") == "9600 8N1 fits. It’s the only one of these that does."
  expect hex_in(tab, "#attempt") == "62 EB D1 69 EB FF" and has_no_flag(tab)

  tab.click(switch)
  for part in ["#evidence .byte", "#attempt .byte", "#mystery .read-letter"] {
    expect tab.texts(css(part)).count(text => text.contains("⚑")) == 6
  }
}

test "hiding the flags leaves the case, a wrong guess and its dots" {
  tab = open_tab("/")
  tab.click("Too few")
  bytes = "18 66 78 06 06 78 86 FE"
  ruled = guess(tab, "4800 8N1")
  expect hex_in(tab, "#attempt") == bytes
  expect hex_in(tab, "#attempt .byte:has(.flag)") == "18 66 78 06 06 78"
  expect tab.texts(css("#attempt .flag")) == List.filled(6, "⚑ framing")

  tab.click(switch)
  expect text_in(tab, "#mystery [aria-selected=true]") == "Too few" and has_no_flag(tab)
  expect hex_in(tab, "#attempt") == bytes and tab.texts(css(".tried")) == ["4800 8N1 ✗"]
  expect text_in(tab, "#mystery .commentary") == ruled
  expect bytes_under_dots(tab, "#mystery") == [0x18, 0x66, 0x78, 0x06, 0x06, 0x78, 0x86, 0xfe]
}

test "the switch stays on until a reload, and the other figures keep their flags" {
  tab = open_tab("/")
  tab.click(switch)
  tab.click("Yours")
  tab.click("Garble it another way")
  tab.type("The board sends", "Hi")
  _ = guess(tab, "2400 8N1")
  expect tab.is_checked(switch) and has_no_flag(tab) and text_in(tab, ".meant") == "Hi"
  expect text_in(tab, "#own .screen").contains("⚑ framing error")

  tab.reload()
  expect not tab.is_checked(switch) and not has_no_flag(tab)
}

test "a guess that differs only in hidden flags fits, and is judged again at each flip" {
  tab = open_tab("/")
  tab.click("Only flags")
  _ = guess(tab, "9600 8O1")
  expect guess(tab, "9600 8N1") == "9600 8N1 doesn’t fit. Compare the two rows."
  expect tab.is_visible("Only flags ✓") and tab.count(css("#attempt .differs")) > 0
  tab.click("Hint")

  tab.click(switch)
  expect text_in(tab, "#mystery .commentary") == "9600 8N1 fits. So does one more. Can you find it?"
  expect tab.texts(css(".tried")) == ["9600 8N1 ✓", "9600 8O1 ✓"]
  expect tab.count(css(".tick")) == 0 and tab.count(css("#attempt .differs")) == 0
  expect text_in(tab, "#mystery details").contains("they’re hidden")
  expect guess(tab, "9600 8E1").contains("You’ve found the 3 that do")
  expect tab.is_visible("Only flags ✓")

  tab.click(switch)
  expect tab.texts(css(".tried")) == ["9600 8N1 ✗", "9600 8E1 ✗", "9600 8O1 ✓"]
  expect text_in(tab, "#mystery details").contains("is flagged when it’s a 0")
}

test "on a phone, the keyboard alone flips the switch" {
  tab = open_tab("/")
  tab.resize(390, 800)
  tab.focus("Too many")
  tab.press("shift+tab")
  for is_on in [true, false] {
    tab.press("space")
    expect tab.is_focused(switch) and tab.is_checked(switch) == is_on and has_no_flag(tab) == is_on
    expect not tab.overflows_horizontally(css("html"))
  }
}

test "in every case, a button is accepted exactly when the two rows look the same" {
  set_time_limit(120s)
  hides_flags = each(false, true)
  tab = open_tab("/")
  if hides_flags { tab.click(switch) }
  tab.click(each(Case.all).title)
  for setting in offered {
    is_accepted = guess(tab, setting.label()).contains("fits.")
    expect is_accepted == (tab.texts(css("#attempt li")) == tab.texts(css("#evidence li")))
    expect tab.count(css(".latest.fits")) == if is_accepted { 1 } else { 0 }
    if hides_flags { expect has_no_flag(tab) }
  }

  expect tab.count(css(".tried")) == 15
    and tab.count(css(".fits")) > 0
    and tab.count(css(".tick")) == 1
}

// The two rows' bytes, the latest guess, and all that have been made, without their ticks.
fn bytes_and_guesses(tab: BrowserTab) -> List<Text> {
  guesses = tab.texts(css(".latest")) + tab.texts(css(".tried"))
  [hex_in(tab, "#evidence"), hex_in(tab, "#attempt")]
    + guesses.map(label => label.replace(" ✓", "").replace(" ✗", ""))
}

test "in every case, a flip either way keeps the bytes and the guesses" {
  set_time_limit(120s)
  tab = open_tab("/")
  for case in Case.all {
    tab.click(css("[role=tab]", showing: case.title))
    for index, label in ["38400 8N1", "2400 8E1"] {
      _ = guess(tab, label)
      before = bytes_and_guesses(tab)
      tab.click(switch)
      expect bytes_and_guesses(tab) == before and tab.count(css(".tried")) == index + 1
    }
  }
}

// Two of the ten puzzles for "ff" show AD, and only one of those flags it.
test "with the flags hidden, each deal changes the bytes, and a flip keeps the deal" {
  set_time_limit(120s)
  tab = open_tab("/")
  tab.type("The board sends", "ff")
  tab.click("Yours")
  tab.click(switch)
  var twins = Set<Text>()
  for _ in 0..150 {
    previous = hex_in(tab, "#evidence")
    if previous == "AD" {
      tab.click(switch)
      expect hex_in(tab, "#evidence") == previous
      twins.add(text_in(tab, "#evidence .flag"))
      tab.click(switch)
    }

    tab.click("Garble it another way")
    expect hex_in(tab, "#evidence") != previous
  }

  expect twins.size == 2
}
