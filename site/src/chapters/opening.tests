import test_tabs { css, open_tab }

with test_tabs

test "a typed message is drawn as frames" {
  tab = open_tab("/")
  tab.type("The board sends", "a b")
  expect tab.texts(css("#opening .sent-letter")) == ["a", "␣", "b"]
  expect tab.texts(css("#opening .sent-bit")).join("") == "▸10000110▪▸00000100▪▸01000110▪"
}
