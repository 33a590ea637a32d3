// Steps and questions that the page tests share. A figure is named by its selector, as "#opening".
import test_tabs { BrowserTab, css }

pub fn text_in(tab: BrowserTab, selector: Str) -> Text { tab.texts(css(selector)).join("") }

pub fn hex_in(tab: BrowserTab, selector: Str) -> Text {
  tab.texts(css("{selector} .hex")).join(" ")
}

pub fn paste_over(tab: BrowserTab, label: Str, pasted: Str) {
  tab.press_in(label, "ctrl+a")
  tab.paste(label, pasted)
}

// Presses an option in one of the figure's rows of buttons.
pub fn choose(tab: BrowserTab, figure: Str, group: Str, option: Str) {
  tab.click(css("{figure} [aria-label=\"{group}\"] button", text: option))
}

pub fn set_speed(tab: BrowserTab, figure: Str, baud: Int) {
  tab.type(css("{figure} input[type=range]"), "{baud}")
}

// Adds or removes a glitch by keyboard. The cursor starts over once a strip has lost the focus.
pub fn glitch(tab: BrowserTab, strip: Str, slice: Int) {
  tab.focus("The board sends")
  tab.focus(strip)
  for _ in 0..=slice { tab.press("right") }
  tab.press("enter")
}

// Whether an element lies between the left and right edges of a box that scrolls, to the pixel.
pub fn is_within(tab: BrowserTab, selector: Str, box: Str) -> Bool {
  tab.count(css(selector)) == 1 and are_within(tab, selector, box)
}

// The same for each of several elements.
pub fn are_within(tab: BrowserTab, selector: Str, box: Str) -> Bool {
  outer = tab.bounding_box(css(box))
  tab.bounding_boxes(css(selector))
    .all(inner => outer.x - 1.0 < inner.x and inner.x + inner.width < outer.x + outer.width + 1.0)
}

pub fn number_in(tab: BrowserTab, selector: Str, attribute: Str) -> F64 {
  tab.attribute(css(selector), attribute)?.to_float() else panic("the attribute isn't a number")
}
