import test_tabs { css, open_blank_tab, open_tab }
import ../helpers { number_in, set_speed, text_in }
import ../ruler { bytes_under_dots }

with test_tabs

const strip = css("#stretching svg")

test "the commentary counts the samples that have strayed" {
  tab = open_tab("/")
  expect text_in(tab, "#stretching .commentary")
    == "Every sample lands in its own bit, so “H” is read as “H”."

  set_speed(tab, "#stretching", 10_176)
  expect text_in(tab, "#stretching .commentary")
    == "Only the stop bit’s sample has drifted out of place, so “H” is still read as “H”."
  expect text_in(tab, "#stretching .read-letter.right") == "H ⚑ framing error"

  // The samples are now at 0.46, 1.38, 2.29, 3.21, 4.13, 5.05, 5.96, 6.88, 7.80 and 8.72 bits.
  set_speed(tab, "#stretching", 10_464)
  expect text_in(tab, "#stretching .commentary")
    == "4 samples have drifted out of place, and “H” is read as “ê”."
  expect text_in(tab, "#stretching .sample") == "0000100010"
  expect text_in(tab, "#stretching .strayed") == "0010"
  expect bytes_under_dots(tab, "#stretching") == [0x88]
}

test "pulling the clock a bit longer slows it by a tenth, until it is let go" {
  tab = open_tab("/")
  tab.point_at(strip, 615.0, 146.0)
  tab.pointer_down()
  tab.point_at(strip, 670.0, 146.0)
  expect text_in(tab, "#stretching .readout") == "8736 baud, 9.0% slow"
  tab.point_at(strip, 5.0, 146.0)
  expect text_in(tab, "#stretching .readout") == "11040 baud, 15.0% fast"

  tab.pointer_up()
  tab.point_at(strip, 615.0, 146.0)
  expect tab.value(css("#stretching input")) == "11040"
}

test "an interrupted touch puts the clock back" {
  tab = open_blank_tab()
  tab.add_touch_screen()
  tab.visit("/")
  tab.finger_down(strip, 615.0, 146.0)
  tab.finger_move(strip, 670.0, 146.0)
  expect text_in(tab, "#stretching .readout") == "8736 baud, 9.0% slow"
  tab.cancel_touch()
  expect text_in(tab, "#stretching .readout") == "9600 baud, matched"
}

test "the sender's bits, the dots and the handle are drawn to one scale" {
  tab = open_tab("/")
  set_speed(tab, "#stretching", 8640)
  bit_width = number_in(tab, "#stretching .sent-letter rect", "width") / 10.0
  start = number_in(tab, "#stretching .sent-letter rect", "x")
  last_dot = number_in(tab, "#stretching .sample:nth-child(10) circle", "cx")
  handle = number_in(tab, "#stretching .handle rect", "x")
  expect [last_dot, handle].map(x => ((x - start) / bit_width).to_fixed(1)) == ["10.6", "11.1"]
}

test "every byte makes just one frame in the close-up, at either end of the slider" {
  listening = Settings { baud: each(within_15_percent.slowest, within_15_percent.fastest) }
  for byte in 0..256 {
    capture = Capture(Transmission { bytes: [u8(byte)], settings: board }, listening)
    expect capture.readings.size == 1 and capture.output().size == 1
  }
}

// The last data sample is 8.5 of the receiver's bits in, and belongs in the sender's bit 8.
test "it is called luck just when a data sample has strayed and the byte is still right" {
  baud = within_15_percent.slowest + 48 * each(0..=60)
  has_data_strayed = 85 * 9600 / (10 * baud) != 8
  for byte in "H a0?é".bytes {
    capture = Capture(Transmission { bytes: [byte], settings: board }, Settings { baud })
    is_right = capture.output()[0].byte == byte
    expect describe_drift(capture).contains("By luck") == (has_data_strayed and is_right)
  }
}
