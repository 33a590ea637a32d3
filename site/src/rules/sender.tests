// Each bit's three slices, with a space between bits.
fn picture(sent: Transmission) -> Text {
  var bits = List<Text>()
  for bit in sent.wire().levels.chunks(slices_per_bit) {
    bits.push(bit.map(is_high => if is_high { "-" } else { "_" }).join(""))
  }

  bits.join(" ")
}

test "a frame lies between two stretches of idle wire" {
  sent = Transmission { bytes: ['H'], settings: Settings {} }
  expect picture(sent) == "--- --- ___ ___ ___ ___ --- ___ ___ --- ___ --- --- ---"
}

test "with nothing to send, the wire only idles" {
  expect picture(Transmission { bytes: [], settings: Settings {} }) == "--- --- --- ---"
}

test "a glitch inverts its own slice and no other, until it is toggled again" {
  clean = Transmission { bytes: ['H', 'i'], settings: Settings { parity: each(:off, :odd) } }
  slice = each(0..clean.slice_count())
  var expected = clean.wire().levels, sent = copy clean
  expected[slice] = not expected[slice]

  sent.glitches = sent.glitches_toggled_at(slice)
  expect sent.wire().levels == expected
  sent.glitches = sent.glitches_toggled_at(slice)
  expect sent == clean
}

test "a glitch stays on its bit when parity lengthens the frames" {
  var sent = Transmission { bytes: ['H', 'i'], settings: Settings {} }
  sent.glitches = sent.glitches_toggled_at(40)
  sent.settings.parity = :even
  expect sent.is_glitched(43) and not sent.is_glitched(40)
}
