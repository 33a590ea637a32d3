// The long drawing, which is in "Your own garbage".
import test_tabs { BrowserTab, css, open_tab }
import ../chapters/clinic_steps { enter, expect_pick, open_longest, pick, scores_at }
import ../helpers { choose, is_within }
import ../ruler { expect_clear_dots, expect_painted_on_trace, painted_dots }

with test_tabs

const last_dot = "#own .reading:last-child .sample:nth-last-child(2) circle"

fn expect_last_dot_by_keyboard(tab: BrowserTab) {
  expect not is_within(tab, last_dot, "#own .screen")
  tab.focus(css("#own .scores [aria-pressed=true]"))
  for _ in 0..30 {
    if not tab.is_focused("Last dot") { tab.press("tab") }
  }

  tab.press("enter")
  expect is_within(tab, last_dot, "#own .screen") and not tab.overflows_horizontally(css("html"))
}

test "a board at 1200 is drawn in full for a console at 115200" {
  set_time_limit(120s)
  tab = open_longest(each(1280, 390), "115200", "00 ".repeat(146))
  expect_pick(tab, "1200 8N1", "on time")
  expect scores_at(tab, "1200") == "0 0 0"
  expect is_within(tab, "#own .reading:first-child .sample:first-child circle", "#own .screen")
  expect_clear_dots(tab, "#own", 10, 6.0)
  expect_painted_on_trace(tab, "#own", 1460)
  expect_last_dot_by_keyboard(tab)
}

test "and so is a board at 115200 for a console at 1200" {
  set_time_limit(120s)
  tab = open_longest(each(1280, 390), "1200", "FC")
  pick(tab, "115200 8N1")
  expect scores_at(tab, "115200") == "0 0 0"
  expect_clear_dots(tab, "#own", 10, 6.0)
  expect_painted_on_trace(tab, "#own", 10)
  expect_last_dot_by_keyboard(tab)
}

// The places of the dots that are wholly in view.
fn dots_in_view(tab: BrowserTab) -> List<Int> {
  (dots, screen) = (painted_dots(tab, "#own"), tab.bounding_box(css("#own .screen")))
  List
    .filled_by(dots.size, index => index)
    .filter(i => screen.x <= dots[i].x and dots[i].x + dots[i].width <= screen.x + screen.width)
}

test "on a phone, each step shows some dots, and none is skipped either way" {
  set_time_limit(120s)
  (console, board) = each(("115200", "1200 8N1"), ("19200", "2400 8N1"))

  // A line feed has three falling edges, and each starts a reading.
  count = 30
  tab = open_tab("/")
  tab.resize(390, 800)
  enter(tab, "", "LF", "00")
  choose(tab, "#own", "Your console’s speed", console)
  pick(tab, board)
  for (button, end) in [("Later dots", count - 1), ("Earlier dots", 0)] {
    var seen = Set.of(dots_in_view(tab))
    for _ in 0..count {
      if seen.has(end) { break }
      tab.click(button)
      expect not dots_in_view(tab).is_empty()
      for dot in dots_in_view(tab) { seen.add(dot) }
    }

    expect seen.size == count
  }

  tab.click("Last dot")
  tab.click("First dot")
  expect dots_in_view(tab).has(0)

  // Another pick starts over.
  tab.click("Last dot")
  pick(tab, "1200 8O1")
  expect dots_in_view(tab).has(0)
}

test "a drawing that fits has no buttons to move along it" {
  set_time_limit(120s)
  tab = open_tab("/")
  tab.resize(each(1200, 390), 800)
  expect tab.count(css("#own .jumps button")) == 4
  expect tab.overflows_horizontally(css("#own .screen"))
  enter(tab, "A", "None", "41")
  expect tab.count(css("#own .jumps button")) == 0
  expect not tab.overflows_horizontally(css("#own .screen"))
}
