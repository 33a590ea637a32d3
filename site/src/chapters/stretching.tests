import test_tabs { css, open_blank_tab, open_tab }
import ../helpers { bytes_under_dots, set_speed, text_in }

with test_tabs

const strip = css("#stretching svg")

test "the commentary counts the samples that have strayed" {
  tab = open_tab("/")
  expect text_in(tab, "#stretching .commentary")
    == "Every sample lands in its own bit, so “H” is read as “H”."

  set_speed(tab, "#stretching", 10_176)
  expect text_in(tab, "#stretching .commentary")
    == "1 sample has drifted out of place. By luck, the eight data bits still spell “H”."
  expect text_in(tab, "#stretching .read-letter.right") == "H ⚑ framing error"

  // The samples are now at 0.46, 1.38, 2.29, 3.21, 4.13, 5.05, 5.96, 6.88, 7.80 and 8.72 bits.
  set_speed(tab, "#stretching", 10_464)
  expect text_in(tab, "#stretching .commentary")
    == "4 samples have drifted out of place, and “H” is read as “ê”."
  expect text_in(tab, "#stretching .sample") == "0000100010"
  expect text_in(tab, "#stretching .strayed") == "0010"
  expect bytes_under_dots(tab, "#stretching") == [0x88]
}

test "pulling the clock a bit longer slows it by a tenth, until it is let go" {
  tab = open_tab("/")
  tab.point_at(strip, 615.0, 146.0)
  tab.pointer_down()
  tab.point_at(strip, 670.0, 146.0)
  expect text_in(tab, "#stretching .readout") == "8736 baud, 9.0% slow"
  tab.point_at(strip, 5.0, 146.0)
  expect text_in(tab, "#stretching .readout") == "11040 baud, 15.0% fast"

  tab.pointer_up()
  tab.point_at(strip, 615.0, 146.0)
  expect tab.value(css("#stretching input")) == "11040"
}

test "an interrupted touch puts the clock back" {
  tab = open_blank_tab()
  tab.add_touch_screen()
  tab.visit("/")
  tab.finger_down(strip, 615.0, 146.0)
  tab.finger_move(strip, 670.0, 146.0)
  expect text_in(tab, "#stretching .readout") == "8736 baud, 9.0% slow"
  tab.cancel_touch()
  expect text_in(tab, "#stretching .readout") == "9600 baud, matched"
}
