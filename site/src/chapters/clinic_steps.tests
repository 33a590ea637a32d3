// Steps and questions for the tests of "Your own garbage".
import test_tabs { BrowserTab, css, open_tab }
import ../helpers { choose, paste_over, text_in }

pub const text_field = "What the board should say"
pub const bytes_field = "The bytes that you got, in hex"
pub const first_answer = "115200 8N1 fits exactly. Set your console to 115200."

pub fn open_longest(width: Int, speed: Str, dump: Str) -> BrowserTab {
  tab = open_tab("/")
  tab.resize(width, 800)
  paste_over(tab, text_field, "U".repeat(28))
  choose(tab, "#own", "Your console’s speed", speed)
  paste_over(tab, bytes_field, dump)
  tab
}

pub fn enter(tab: BrowserTab, text: Str, ending: Str, dump: Str) {
  tab.type(text_field, text)
  choose(tab, "#own", "Line ending", ending)
  tab.type(bytes_field, dump)
}

pub fn verdict(tab: BrowserTab) -> Text { text_in(tab, "#own .commentary") }

// The scores for None, Even and Odd, in the table's row for this speed.
pub fn scores_at(tab: BrowserTab, speed: Str) -> Text {
  row = tab.texts(css("#own .speed")).find(speed) else panic("there is no such row")
  tab.texts(css("#own .score"))[row * 3..row * 3 + 3].join(" ")
}

pub fn pick(tab: BrowserTab, label: Str) { tab.click(css("#own [aria-label^=\"{label} \"]")) }

// The table and the evidence agree on the pick.
pub fn expect_pick(tab: BrowserTab, label: Str, pace: Str) {
  expect tab.name_of(css("#own .scores [aria-pressed=true]")).starts_with("{label} scores")
  expect text_in(tab, "#picked") == "A board at {label}, {pace}, would give"
}
