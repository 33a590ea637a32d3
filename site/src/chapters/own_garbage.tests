// "Your own garbage" as a whole: how it opens, the pick, and its layout.
import test_tabs { css, open_tab }
import ./clinic_steps {
  bytes_field, enter, expect_pick, first_answer, open_longest, pick, scores_at, text_field, verdict,
}
import ../helpers { are_within, choose, hex_in, paste_over, text_in }
import ../ruler { bytes_under_dots }
import ../rules/glyphs

with test_tabs

test "it opens on 115200 against 9600, and the closing advice points to it" {
  tab = open_tab("/")
  expect tab.value(text_field) == "Hello, world!" and tab.value(bytes_field) == "1C FC"
  expect tab.texts(css("#own .entries [aria-pressed=true]")) == ["CR LF", "9600", "None"]
  expect verdict(tab) == first_answer and tab.count(css("#own .suspect")) == 1
  expect tab.texts(css("#own .score")).join(" ")
    == "45 45 45 31 40 40 25 26 26 15 15 15 6 8 6 4 4 4 3 3 3 0 2 2"

  tab.type(bytes_field, "6F FE")
  expect verdict(tab) == first_answer and scores_at(tab, "115200") == "0 1 1"
  expect text_in(tab, "a[href=\"#your-own-garbage\"]") == text_in(tab, "#your-own-garbage")
}

test "she can pick any candidate, until her next edit" {
  tab = open_tab("/")
  enter(tab, "ready", "LF", "85 84 66")
  expect verdict(tab) == "19200 8N1 fits exactly. Set your console to 19200."
  expect_pick(tab, "19200 8N1", "1% slow")
  tab.type(bytes_field, "BE D6 87")
  expect_pick(tab, "19200 8N1", "on time")

  pick(tab, "19200 8E1")
  expect_pick(tab, "19200 8E1", "on time")
  expect scores_at(tab, "19200") == "0 3 3" and hex_in(tab, "#her-bytes") == "BE D6 87"
  expect hex_in(tab, "#its-bytes") == "86 46 37"
  expect bytes_under_dots(tab, "#own").map(glyphs.hex).join(" ") == hex_in(tab, "#its-bytes")
  expect tab.count(css("#own .sent-bit")) == 6 * 11
  tab.type(bytes_field, "85 84 66")
  expect_pick(tab, "19200 8N1", "1% slow")
}

test "every kind of edit puts the pick back, even one that is then undone" {
  tab = open_tab("/")
  for (group, other, back) in [
    ("Line ending", "LF", "CR LF"),
    ("Your console’s speed", "4800", "9600"),
    ("Your console’s parity", "Odd", "None"),
  ] {
    pick(tab, "1200 8O1")
    choose(tab, "#own", group, other)
    choose(tab, "#own", group, back)
    expect_pick(tab, "115200 8N1", "on time")
  }

  for field in [text_field, bytes_field] {
    pick(tab, "1200 8O1")
    tab.press_in(field, "space")
    tab.press("backspace")
    expect_pick(tab, "115200 8N1", "on time")
  }
}

test "the pick outlasts edits to other figures, but not a press of an option that is chosen" {
  tab = open_tab("/")
  pick(tab, "1200 8O1")
  tab.type("The board sends", "Hi")
  tab.click("Hide the flags")
  expect_pick(tab, "1200 8O1", "on time")
  choose(tab, "#own", "Line ending", "CR LF")
  expect_pick(tab, "115200 8N1", "on time")
}

test "with no suspects the pick is still the first with the lowest score" {
  tab = open_tab("/")
  enter(tab, "boot", "None", "62 11 11 11")
  expect_pick(tab, "9600 8N1", "on time")
}

test "large scores and a long refused item fit the narrowest phone" {
  set_time_limit(120s)
  tab = open_longest(320, "115200", "00 ".repeat(280))
  expect tab.texts(css("#own .suspect")) == List.filled(12, "134")
  expect are_within(tab, "#own :is(button, textarea, #picked)", "#own .comparison")
  paste_over(tab, bytes_field, "0".repeat(999))
  expect not tab.overflows_horizontally(css("html"))
}
