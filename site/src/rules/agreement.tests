import ./frame { Parity }

const every_byte = List.filled_by(256, byte => u8(byte))

test "matching settings reproduce all 256 bytes" {
  both = Settings { baud: each(300, 9600, 9973, 115_200), parity: each(:off, :even, :odd) }
  wire = Transmission { bytes: every_byte, settings: both }.wire()
  expect output_of(receiver.listen(wire, both)) == every_byte.map(byte => Received { byte })
}

// Without parity, 9.5 of the receiver's bits have to last from 9 to 10 of the sender's.
test "the margin is about five percent, and just outside it something goes wrong" {
  (parity, slowest, fastest) = each((Parity.off, 9121, 10_133), (Parity.even, 9164, 10_080))
  sent = Transmission { bytes: every_byte, settings: Settings { parity } }
  for baud in [slowest - 1, slowest, fastest, fastest + 1] {
    listening = Settings { baud, parity }
    is_inside = slowest <= baud <= fastest
    output = output_of(receiver.listen(sent.wire(), listening))
    expect keeps_up(sent.settings, listening) == is_inside
    expect (output == every_byte.map(byte => Received { byte })) == is_inside
  }
}
