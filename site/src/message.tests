import test_tabs { BrowserTab, css, open_tab }

with test_tabs

const field = "The board sends"

// What both of the fields say about the limit.
fn expect_room(tab: BrowserTab, count: Str, has_notice: Bool) {
  expect tab.texts(css(".used")) == [count, count]
  expect tab.count(css(".notice", text: "Anything more is cut off."))
    == if has_notice { 2 } else { 0 }
  expect tab.has_text(css("main"), "cut off") == has_notice
}

fn paste_over(tab: BrowserTab, label: Str, pasted: Str) {
  tab.press_in(label, "ctrl+a")
  tab.paste(label, pasted)
}

test "a paste that is cut gets a notice at both fields, until there is room again" {
  label = each(field, "Your message")
  tab = open_tab("/")
  expect_room(tab, "13 of 28", false)
  paste_over(tab, label, "U-Boot 2024.01 (Jan 08 2027 - 13:13:05)")
  expect tab.value(label) == "U-Boot 2024.01 (Jan 08 2027 "
  expect_room(tab, "28 of 28", true)
  tab.press("backspace")
  expect_room(tab, "27 of 28", false)
  tab.press("x")
  expect_room(tab, "28 of 28", true)
}

test "a message is counted as its limit is" {
  tab = open_tab("/")
  for (typed, count) in [("café", 4), ("Hi🙂", 4), ("🇫🇷", 4), ("", 0)] {
    tab.type(field, typed)
    expect_room(tab, "{count} of 28", false)
  }
}

test "an emoji that is cut gets the notice, though it leaves room for a letter" {
  tab = open_tab("/")
  fitting = "é".repeat(27)
  paste_over(tab, field, "{fitting}🙂 and more")
  expect tab.value(field) == fitting
  expect_room(tab, "27 of 28", true)

  // This replaces all that is there, so it fits.
  paste_over(tab, field, fitting)
  expect_room(tab, "27 of 28", false)

  tab.paste(field, "🙂")
  expect_room(tab, "27 of 28", true)
  tab.press("backspace")
  expect_room(tab, "26 of 28", false)
}
