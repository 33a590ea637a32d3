// What "Your own garbage" accepts, and what it says when that isn't enough.
import test_tabs { BrowserTab, css, open_tab }
import ./clinic_steps { bytes_field, enter, first_answer, scores_at, text_field, verdict }
import ../helpers { choose, paste_over, text_in }

with test_tabs

fn expect_only(tab: BrowserTab, needs: Str) {
  expect verdict(tab) == needs and tab.count(css("#own :is(.score, .byte, .screen)")) == 0
}

test "her bytes can be written in several ways, and the first bad item is quoted" {
  tab = open_tab("/")
  for dump in ["1cfc", "0x1C, 0XFC,", "1c\nfc"] {
    tab.type(bytes_field, dump)
    expect verdict(tab) == first_answer
  }

  for (dump, quoted) in [
    ("1C F", "F"),
    ("00000000: 1cfc zz", "00000000:"),
    ("0x", "0x"),
    ("1C\u{200b} FC", "1CU+200B"),
    ("1C\u{200c} FC", "1CU+200C"),
    ("1C\u{200d} FC", "1CU+200D"),
    ("1C\u{fe0f} FC", "1CU+FE0F"),
    ("1C\u{2800}FC", "1CU+2800FC"),
    ("👨\u{200d}👩\u{200d}👧", "👨U+200D👩U+200D👧"),
    ("1é", "1é"),
    ("1e\u{301}", "1e\u{301}"),
  ] {
    tab.type(bytes_field, dump)
    expect_only(
      tab,
      "“{quoted}” isn’t hex bytes. Each item needs whole pairs of hex digits, such as 1C, 1cfc or 0x1C.",
    )
  }
}

test "500 bytes are scored, and 501 are refused" {
  tab = open_tab("/")
  paste_over(tab, bytes_field, "00 ".repeat(500))
  expect scores_at(tab, "115200") == "500 500 500"
  paste_over(tab, bytes_field, "00 ".repeat(501))
  expect_only(tab, "That’s 501 bytes, and the limit is 500. Copy just one message.")
}

test "it needs some bytes and something to send, and a line ending will do" {
  no_text = "Type what the board should say, or choose a line ending."
  no_bytes = "Paste the bytes that you got, in hex, such as 1C FC."
  tab = open_tab("/")
  tab.type(bytes_field, " , ")
  expect_only(tab, no_bytes)
  enter(tab, "", "None", "")
  expect_only(tab, "{no_text} {no_bytes}")
  tab.type(bytes_field, "0A")
  expect_only(tab, no_text)
  choose(tab, "#own", "Line ending", "LF")
  expect scores_at(tab, "9600") == "0 0 0"
}

test "with nothing to send and a bad item, she is told of both" {
  tab = open_tab("/")
  enter(tab, "", "None", "zz")
  expect_only(
    tab,
    "Type what the board should say, or choose a line ending. "
      + "“zz” isn’t hex bytes. Each item needs whole pairs of hex digits, such as 1C, 1cfc or 0x1C.",
  )
}

test "her text has its own count and notice, and its ending is outside the limit" {
  tab = open_tab("/")
  paste_over(tab, text_field, "U".repeat(40))
  expect tab.texts(css(".used")) == ["13 of 28", "13 of 28", "28 of 28"]
  expect tab.texts(css(".notice")).join("") == "Anything more is cut off."
  expect text_in(tab, "#own .notice") == "Anything more is cut off."
  paste_over(tab, bytes_field, "55".repeat(28) + "0D0A")
  expect scores_at(tab, "9600") == "0 0 0"
}
