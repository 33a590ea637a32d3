import test_tabs { BrowserTab, css, open_tab }
import ./helpers { are_within, paste_over, text_in }

with test_tabs

const field = "The board sends"

// What both of the essay's fields say about the limit.
fn expect_room(tab: BrowserTab, count: Str, has_notice: Bool) {
  expect tab.texts(css(":is(#opening, #bench) .used")) == [count, count]
  expect tab.count(css(".notice", text: "Anything more is cut off."))
    == if has_notice { 2 } else { 0 }
  expect tab.has_text(css("main"), "cut off") == has_notice
}

test "a paste that is cut gets a notice at both fields, until there is room again" {
  label = each(field, "Your message")
  tab = open_tab("/")
  expect_room(tab, "13 of 28", false)
  paste_over(tab, label, "U-Boot 2024.01 (Jan 08 2027 - 13:13:05)")
  expect tab.value(label) == "U-Boot 2024.01 (Jan 08 2027 "
  expect_room(tab, "28 of 28", true)
  tab.press("backspace")
  expect_room(tab, "27 of 28", false)
  tab.press("x")
  expect_room(tab, "28 of 28", true)
}

test "a message is counted as its limit is" {
  tab = open_tab("/")
  for (typed, count) in [("café", 4), ("Hi🙂", 4), ("🇫🇷", 4), ("", 0)] {
    tab.type(field, typed)
    expect_room(tab, "{count} of 28", false)
  }
}

test "an emoji that is cut gets the notice, though it leaves room for a letter" {
  tab = open_tab("/")
  fitting = "é".repeat(27)
  paste_over(tab, field, "{fitting}🙂 and more")
  expect tab.value(field) == fitting
  expect_room(tab, "27 of 28", true)

  // This replaces all that is there, so it fits.
  paste_over(tab, field, fitting)
  expect_room(tab, "27 of 28", false)

  tab.paste(field, "🙂")
  expect_room(tab, "27 of 28", true)
  tab.press("backspace")
  expect_room(tab, "26 of 28", false)
}

const close_ups = ["#framing", "#stretching", "#noise"]

test "the bytes of a character are grouped, and every close-up says which is picked" {
  tab = open_tab("/")
  tab.type(field, "café")
  tab.click(css("{each(close_ups)} .picker button", text: "⌐"))
  for figure in close_ups {
    expect tab.texts(css("{figure} .picker button")) == ["c", "a", "f", "├", "⌐"]
    expect tab.texts(css("{figure} .character :is(.whole, button)")) == ["é", "├", "⌐"]
    expect text_in(tab, "{figure} .which") == "You’ve picked byte 2 of 2 of “é”."
    expect text_in(tab, "{figure} .sent-letter") == "⌐"
  }

  tab.click(css("#noise .picker button", text: "c"))
  expect text_in(tab, ".which") == ""
}

test "what a close-up says follows the picked byte as the message changes" {
  tab = open_tab("/")
  tab.type(field, "🙂")
  tab.click(css("#framing .picker button:nth-of-type(3)"))
  for (typed, which) in [
    ("🙂", "byte 3 of 4 of “🙂”"),
    ("é你", "byte 1 of 3 of “你”"),
    ("aé", "byte 2 of 2 of “é”"),
    ("ñ", "byte 1 of 2 of “ñ”"),
  ] {
    tab.type(field, typed)
    expect tab.texts(css(".which")) == List.filled(3, "You’ve picked {which}.")
  }

  tab.type(field, "")
  expect tab.count(css(".which, .character")) == 0
}

test "a joined emoji is one character to look at, with its joiners unnamed" {
  tab = open_tab("/")
  family = "👨\u{200d}👩\u{200d}👧"
  paste_over(tab, field, family)
  expect tab.texts(css("#framing .whole")) == [family]
}

test "a character is drawn over its bytes, which wrap if they don't fit a phone" {
  tab = open_tab("/")
  tab.resize(390, 800)
  paste_over(tab, field, "a👨\u{200d}👩\u{200d}👧\u{200d}👦")
  expect tab.count(css("#noise .character button")) == 25
  expect are_within(tab, "#noise .character :is(.whole, button)", "#noise .screen")
  whole = tab.bounding_box(css("#noise .whole"))
  expect tab.bounding_boxes(css("#noise .character button"))
    .all(byte => byte.y >= whole.y + whole.height)
}
