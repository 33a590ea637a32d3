import test_tabs { css, open_tab }
import ../helpers { are_within, is_within }

with test_tabs

const box = "#cliff .data-table"

test "each row has the reader's message as it is heard at that speed" {
  tab = open_tab("/")
  tab.type("The board sends", "HH")
  expect tab.count(css("#cliff samp")) == 13

  cells = tab.texts(css("#cliff td"))
  expect cells[12..15] == ["4.0% slow", "HH", "2 of 2"]
  expect cells[18..21] == ["matched", "HH", "2 of 2"]
  expect cells[30..33] == ["8.0% fast", "êê", "0 of 2"]
  expect cells[36..39] == ["100.0% fast", "ÇÿÇÿ", "0 of 2"]
}

test "a long printout is all in view, and so is its count" {
  set_time_limit(120s)
  tab = open_tab("/")
  tab.type("The board sends", "abcdefghijklmnopqrstuvwxyzab")
  expect tab.texts(css("#cliff tr:last-child samp")).map(text => text.char_count()) == [47]
  for width in [390, 1280] {
    tab.resize(width, 800)
    expect not tab.overflows_horizontally(css(box))
    expect is_within(tab, "#cliff tr:last-child samp", box)
  }

  count = "#cliff tbody tr:nth-child(7) td:last-child"
  expect tab.texts(css(count)) == ["28 of 28"] and is_within(tab, count, box)
}

// These are the most bytes, the widest characters, and blanks that a line could end with.
test "whatever the message and the window, every character of the table is in view" {
  set_time_limit(120s)
  unit = each("你", "W", "🙂", "﷽", " ", "\t", "\u{a0}", "!", "ش")
  tab = open_tab("/")
  tab.type("The board sends", "")
  tab.paste("The board sends", unit.repeat(28 / unit.utf16_size()))
  for width in [320, 390, 641, 1280] {
    tab.resize(width, 800)
    expect not tab.overflows_horizontally(css("html, {box}, #cliff th, #cliff td"))
    expect are_within(tab, "#cliff th, #cliff td, #cliff samp", box)
  }
}
