import test_tabs { css, open_tab }
import ../helpers { text_in }

with test_tabs

test "a picked letter is written highest bit first, and sent lowest bit first" {
  tab = open_tab("/")
  tab.click(css("#framing .picker button", text: "e"))
  expect text_in(tab, "#framing .equation") == "e is byte 101, which in binary is"
  expect text_in(tab, "#framing .bits button") == "01100101"
  expect text_in(tab, "#framing .sent-bit") == "start10100110stop"
}

test "flipping a bit changes the letter and the frame, until another letter is picked" {
  tab = open_tab("/")
  tab.click("Bit 5")
  expect text_in(tab, "#framing .equation") == "h is byte 104, which in binary is"
  expect text_in(tab, "#framing .sent-bit") == "start00010110stop"
  tab.click(css("#framing .picker button", text: "w"))
  expect text_in(tab, "#framing .sent-letter") == "w"
}

test "there is still a letter to look at when the picked one is deleted" {
  tab = open_tab("/")
  tab.click(css("#framing .picker button", text: "!"))
  tab.type("The board sends", "ok")
  expect text_in(tab, "#framing .picker [aria-pressed=true]") == "o"
  tab.type("The board sends", "")
  expect text_in(tab, "#framing .sent-letter") == "A"
  expect tab.is_visible("Your message is empty, so here is an A.")
}

test "picking a letter again brings it back after its bits were flipped" {
  tab = open_tab("/")
  tab.click("Bit 5")
  tab.click(css("#framing .picker button", text: "H"))
  expect text_in(tab, "#framing .equation") == "H is byte 72, which in binary is"
}

test "whatever was picked or flipped before, every close-up shows the letter that is picked" {
  (before, after, picker) = (each(1..=3), each(1..=3), each("#framing", "#noise"))
  tab = open_tab("/")
  tab.type("The board sends", "all")
  tab.click(css("#framing .picker button:nth-of-type({before})"))
  tab.click("Bit 1")
  tab.click(css("{picker} .picker button:nth-of-type({after})"))
  for figure in ["#framing", "#stretching", "#noise"] {
    expect text_in(tab, "{figure} .sent-letter") == "all"[after - 1..after]
  }
}
