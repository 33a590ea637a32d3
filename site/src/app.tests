import test_tabs { becomes_true, css, open_tab }
import ./chapters/cases { Case }
import ./helpers { are_within, choose, glitch, is_within, set_speed, text_in }

with test_tabs

test "the page fits a phone, and so do its close-ups and its bench" {
  tab = open_tab("/")
  expect tab.is_visible("Bytes intact")
  tab.resize(360, 740)
  tab.click("2400 8N1")
  expect not tab.overflows_horizontally(css("html"))
  expect not tab.is_visible("Bytes intact")
  for figure in ["#framing", "#stretching", "#noise", "#bench"] {
    expect not tab.overflows_horizontally(css("{figure} .screen"))
  }
}

// A tick makes a case's tab wider, so the cases are solved first. Any panel's edges will do.
test "every control is within its panel, whatever the window" {
  set_time_limit(120s)
  tab = open_tab("/")
  tab.type("The board sends", "é 你 🙂")
  for case in Case.all.filter(one => one != :yours) {
    for answer in cases.puzzle_for(case, [], 0).answers(:shown) { tab.click(answer.label()) }
    tab.click("Next case")
  }

  expect tab.count(css(".tick")) == 6
  for width in [320, 390, 641, 1280] {
    tab.resize(width, 800)
    expect are_within(tab, ".panel :is(button, input, summary, [role=tab])", "#mystery .case")
  }
}

test "the keyboard alone reaches the far end of everything that scrolls sideways" {
  set_time_limit(120s)
  tab = open_tab("/")
  tab.resize(320, 740)
  for slice in [37, 38] { glitch(tab, css("#noise svg"), slice) }
  choose(tab, "#bench", "Sender’s speed", "4800")
  tab.click("9600 8N1")
  tab.click("9600 8N1 scores 15")

  tab.focus("The board sends")
  for (box, last) in [
    ("#opening .screen", ".reading:last-child .read-letter text"),
    ("#noise .screen", ".reading:last-child .read-letter text"),
    ("#bench .glass", "samp span:last-child"),
    ("#mystery .comparison", "#evidence .byte:last-child"),
    ("#mystery .screen", ".reading:last-child .read-letter text"),
    ("#own .comparison", "#its-bytes .byte:last-child"),
    ("#own .screen", ".reading:last-child .read-letter text"),
  ] {
    expect not is_within(tab, "{box} {last}", box)
    for _ in 0..60 {
      if tab.count(css("{box}:focus-within")) > 0 { break }
      tab.press("tab")
    }

    for _ in 0..10 {
      if is_within(tab, "{box} {last}", box) { break }
      for _ in 0..8 { tab.press("right") }
    }

    expect becomes_true(2s, () => is_within(tab, "{box} {last}", box))
  }
}

test "the longest message gets through" {
  tab = open_tab("/")
  longest = "語".repeat(28)
  tab.type("Your message", "")
  tab.paste("Your message", longest)
  set_speed(tab, "#bench", 9984)
  expect text_in(tab, "#bench samp") == longest
}

test "random use breaks nothing" {
  set_time_limit(120s)
  open_tab("/").run_random_steps(60)
}
