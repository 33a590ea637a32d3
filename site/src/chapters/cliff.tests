import test_tabs { css, open_tab }

test "each row has the reader's message as it is heard at that speed" with test_tabs {
  tab = open_tab("/")
  tab.type("The board sends", "HH")
  expect tab.count(css("#cliff samp")) == 13

  cells = tab.texts(css("#cliff td"))
  expect cells[12..15] == ["4.0% slow", "HH", "2 of 2"]
  expect cells[18..21] == ["matched", "HH", "2 of 2"]
  expect cells[30..33] == ["8.0% fast", "êê", "0 of 2"]
  expect cells[36..39] == ["100.0% fast", "ÇÿÇÿ", "0 of 2"]
}
