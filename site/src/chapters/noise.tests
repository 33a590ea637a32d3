import test_tabs { BrowserTab, becomes_true, css, open_blank_tab, open_tab }
import ../helpers { glitch, is_within, number_in, text_in }
import ../ruler { bytes_under_dots }

with test_tabs

const strip = css("#noise svg")

fn after_pressing(tab: BrowserTab, label: Str) -> Text {
  tab.click(css("#noise button", text: label))
  text_in(tab, "#noise .commentary")
}

test "parity catches one flipped bit, and misses two" {
  tab = open_tab("/")
  expect after_pressing(tab, "On one bit")
    == "“H” arrives as “J”, and the receiver notices nothing wrong."
  expect after_pressing(tab, each("Even", "Odd"))
    == "“H” arrives as “J”, and the receiver flags a parity error."
  expect after_pressing(tab, "On two bits")
    == "“H” arrives as “Z”, and the receiver notices nothing wrong."
  expect bytes_under_dots(tab, "#noise") == ['Z']
}

test "glitches elsewhere leave the letter alone" {
  tab = open_tab("/")
  expect after_pressing(tab, "Between samples") == "“H” arrives intact."
  expect after_pressing(tab, "On the stop bit")
    == "“H” arrives intact, but the receiver flags a framing error."
  expect after_pressing(tab, "Before the start").ends_with("a false start. “H” arrives intact.")
  expect tab.texts(css("#noise .read-letter")) == ["×", "H"]
  expect after_pressing(tab, "Nowhere") == "“H” arrives intact."
  expect tab.count(css("#noise .glitch")) == 0
}

test "a glitch on the stop bit as well as a data bit raises both flags" {
  tab = open_tab("/")
  _ = after_pressing(tab, "Even")
  glitch(tab, strip, 37)
  expect text_in(tab, "#noise .commentary")
    == "“H” arrives as “J”, and the receiver flags a parity and framing error."
}

test "a glitch that lasts past the middle of an idle bit adds a character" {
  tab = open_tab("/")
  tab.click("Nowhere")
  for slice in [37, 38] { glitch(tab, strip, slice) }
  expect text_in(tab, "#noise .commentary")
    == "An extra fall passes for a start bit, so “H” turns into 2 characters."
  expect tab.texts(css("#noise .read-letter")) == ["H", "▯"]
}

// The byte is 11101111, so its frame is low in just two bits. Each is glitched in its middle.
test "a letter never arrives if every fall is a false start" {
  tab = open_tab("/")
  tab.type("The board sends", "！")
  tab.click("Nowhere")
  for slice in [7, 22] { glitch(tab, strip, slice) }
  expect tab.texts(css("#noise .read-letter")) == List.filled(4, "×")
  expect text_in(tab, "#noise .commentary")
    == "The wire falls, but is high again at the first sample, so that’s dismissed as a false start. "
      + "“∩” never arrives."
}

test "a click adds a glitch under the pointer, and a second click removes it" {
  tab = open_tab("/")

  // A bit is about 51 wide, so this is the middle of the first data bit.
  tab.point_at(strip, 180.0, 90.0)
  tab.pointer_down()
  tab.pointer_up()
  expect text_in(tab, "#noise .read-letter") == "K"
  expect tab.count(css("#noise .for-glitch [aria-pressed=true]")) == 0

  tab.point_at(strip, 180.0, 90.0)
  tab.pointer_down()
  tab.pointer_up()
  expect text_in(tab, "#noise .for-glitch [aria-pressed=true]") == "On one bit"
}

test "a finger anywhere in a bit hits its sample" {
  tab = open_blank_tab()
  tab.add_touch_screen()
  tab.visit("/")
  tab.finger_down(strip, 160.0, 90.0)
  tab.finger_up()
  expect text_in(tab, "#noise .read-letter") == "K"
}

test "the keyboard can place a glitch" {
  tab = open_tab("/")
  tab.press_in(strip, "enter")
  expect tab.count(css("#noise .glitch")) == 1
  tab.press("left")
  tab.press("left")
  for _ in 0..10 { tab.press("right") }
  tab.press("enter")
  expect text_in(tab, "#noise .read-letter") == "K"
}

test "a glitch is marked around the sample that it fools" {
  tab = open_tab("/")
  expect tab.texts(css("#noise .fooled")) == ["1"]
  middle = number_in(tab, "#noise .glitch", "x") + number_in(tab, "#noise .glitch", "width") / 2.0
  expect middle.to_fixed(3) == number_in(tab, "#noise .fooled circle", "cx").to_fixed(3)
  tab.click("Between samples")
  expect tab.count(css("#noise .fooled")) == 0
}

// The byte is 11101111. Its start bit is hidden, and the receiver starts at its only 0.
test "a letter that is said to arrive intact isn't red, even if it was read late" {
  tab = open_tab("/")
  tab.type("The board sends", "！")
  tab.click("Nowhere")
  for slice in [7, 37] { glitch(tab, strip, slice) }
  expect text_in(tab, "#noise .commentary").ends_with("“∩” arrives intact.")
  expect tab.texts(css("#noise .read-letter.right")) == ["∩"]
}

test "the arrow keys scroll to a letter that runs off the screen, and back" {
  set_time_limit(120s)
  tab = open_tab("/")
  for slice in [37, 38] { glitch(tab, strip, slice) }
  (screen, extra) = ("#noise .screen", "#noise .reading:last-child .read-letter text")
  expect not is_within(tab, extra, screen)

  for _ in 0..20 { tab.press("right") }
  expect becomes_true(2s, () => is_within(tab, extra, screen))
  for _ in 0..41 { tab.press("left") }
  expect becomes_true(2s, () => is_within(tab, "#noise .cursor", screen))
}

test "a glitch on a parity bit that is no longer sent leaves the glitch nowhere" {
  tab = open_tab("/")
  tab.click("Nowhere")
  _ = after_pressing(tab, "Even")
  glitch(tab, strip, 34)
  expect text_in(tab, "#noise .commentary").ends_with("flags a parity error.")
  expect after_pressing(tab, "None") == "“H” arrives intact."
  expect text_in(tab, "#noise .for-glitch [aria-pressed=true]") == "Nowhere"
}

test "an experiment is lit whenever its glitches are drawn, in whatever order they were placed" {
  (label, slices): (Text, List<Int>) = each(
    ("Between samples", [14]),
    ("On one bit", [13]),
    ("On two bits", [13, 22]),
    ("On two bits", [22, 13]),
    ("On the stop bit", [34]),
    ("Before the start", [1]),
  )
  tab = open_tab("/")
  tab.click("Nowhere")
  for slice in slices { glitch(tab, strip, slice) }
  expect tab.texts(css("#noise .for-glitch [aria-pressed=true]")) == [label]
}
