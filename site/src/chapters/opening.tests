import test_tabs { css, open_tab }
import ../helpers { set_speed, text_in }
import ../ruler { bytes_under_dots, trace_of }
import ../rules/glyphs

with test_tabs

test "a typed message is drawn as frames" {
  tab = open_tab("/")
  tab.type("The board sends", "a b")
  expect tab.texts(css("#opening .sent-letter")) == ["a", "␣", "b"]
  expect tab.texts(css("#opening .sent-bit")).join("") == "▸10000110▪▸00000100▪▸01000110▪"
}

test "the page opens on garbage, which the slider cures without changing the signal" {
  tab = open_tab("/")
  signal = trace_of(tab, "#opening")
  expect text_in(tab, "#opening samp") == "╚σ∞∞∩, ≈∩≥∞Σ!"
  expect text_in(tab, "#opening .readout") == "10272 baud, 7.0% fast"
  expect text_in(tab, "#opening .tally")
    == "13 bytes sent, 13 received, 3 intact. The receiver flagged 13."
  expect text_in(tab, "#opening samp :not(.wrong)") == ",!"
  expect tab.count(css("#opening .flagged")) == 13

  set_speed(tab, "#opening", 9600)
  expect text_in(tab, "#opening samp") == "Hello, world!"
  expect text_in(tab, "#opening .tally") == "Every byte arrived intact."
  expect tab.count(css("#opening .wrong, #opening .flagged, #opening .strayed")) == 0
  expect trace_of(tab, "#opening") == signal
}

test "the console prints what the drawn dots read from the drawn trace" {
  tab = open_tab("/")
  tab.type("The board sends", "Hi,z")
  for baud in [8160, 8832, 9120, 9600, 10_272, 11_040] {
    set_speed(tab, "#opening", baud)
    expect bytes_under_dots(tab, "#opening").map(glyphs.label).join("")
      == text_in(tab, "#opening samp")
  }
}

test "any script gets through at either end of the green" {
  tab = open_tab("/")
  tab.type("The board sends", "é 你 🙂")
  for baud in [9168, 10_128] {
    set_speed(tab, "#opening", baud)
    expect text_in(tab, "#opening samp") == "é 你 🙂"
  }
}

test "a pasted tab or mark of direction adds no pictures to a matched console" {
  tab = open_tab("/")
  tab.type("The board sends", "")
  tab.paste("The board sends", "a\tשלום\u{200f}")
  set_speed(tab, "#opening", 9600)

  // `texts` reads a tab as a space.
  expect text_in(tab, "#opening samp") == "a שלום\u{200f}"
}

test "an empty message leaves the wire idle" {
  tab = open_tab("/")
  tab.type("The board sends", "")
  expect text_in(tab, "#opening .tally") == "Nothing is sent, so the wire idles."
  expect tab.count(css("#opening .sample")) == 0
}

test "the green reaches half a step beyond 4.5% slow and 5.5% fast" {
  tab = open_tab("/")
  (groove, safe) =
    (tab.bounding_box(css("#opening .groove")), tab.bounding_box(css("#opening .safe")))
  ends = [safe.x, safe.x + safe.width].map(x => (x - groove.x) / groove.width * 30.0 - 15.0)
  expect ends.map(percent => percent.to_fixed(2)) == ["-4.75", "5.75"]
}
