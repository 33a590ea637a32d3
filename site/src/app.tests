import test_tabs { css, open_tab }
import ./helpers { set_speed, text_in }

with test_tabs

test "the page fits a phone, and so do its close-ups and its bench" {
  tab = open_tab("/")
  expect tab.is_visible("Bytes intact")
  tab.resize(360, 740)
  tab.click("2400 8N1")
  expect not tab.overflows_horizontally(css("html"))
  expect not tab.is_visible("Bytes intact")
  for figure in ["#framing", "#stretching", "#noise", "#bench"] {
    expect not tab.overflows_horizontally(css("{figure} .screen"))
  }
}

test "the longest message gets through" {
  tab = open_tab("/")
  longest = "語".repeat(28)
  tab.type("Your message", "")
  tab.paste("Your message", longest)
  set_speed(tab, "#bench", 9984)
  expect text_in(tab, "#bench samp") == longest
}

test "random use breaks nothing" {
  set_time_limit(120s)
  open_tab("/").run_random_steps(60)
}
