import ../rules/sender { Transmission }

fn breaks(text: Str, listening: Settings, width: F64) -> List<(Int, Int)> {
  capture = Capture(Transmission { bytes: text.bytes, settings: Settings {} }, listening)
  wrap(capture, width).map(row => (row.from, row.to))
}

test "rows break between frames, and the last idle bits never get a row to themselves" {
  expect breaks("Hello, world!", Settings {}, 1000.0) == [(0, 52), (52, 102), (102, 134)]
  expect breaks("Hell", Settings {}, 320.0) == [(0, 22), (22, 44)]
  expect breaks("", Settings {}, 320.0) == [(0, 4)]
}

test "there are rows for all that a slow receiver samples" {
  expect breaks("@", Settings { baud: 2400 }, 320.0) == [(0, 22), (22, 42)]
}

test "a row holds fewer frames only once a fast receiver's dots would be crowded" {
  expect breaks("Hi", Settings { baud: 14_400 }, 358.0) == [(0, 24)]
  expect breaks("Hi", Settings { baud: 19_200 }, 358.0) == [(0, 12), (12, 24)]
  expect breaks("Hello", Settings { baud: 19_200 }, 1000.0) == [(0, 54)]
}
