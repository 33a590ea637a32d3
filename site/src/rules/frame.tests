fn levels(digits: Str) -> List<Bool> { digits.bytes.filter(c => c != ' ').map(c => c == '1') }

fn sent(byte: u8, parity: Parity) -> List<Bool> {
  List.filled_by(parity.frame_size, at => level_for(role_at(at, parity), byte, parity))
}

test "a byte is sent lowest bit first, between a low start bit and a high stop bit" {
  expect sent('H', :off) == levels("0 00010010 1")
}

test "the parity bit makes the count of ones even, or odd" {
  expect sent('H', :even) == levels("0 00010010 0 1")
  expect sent('H', :odd) == levels("0 00010010 1 1")
  expect sent('a', :even) == levels("0 10000110 1 1")
  expect sent('a', :odd) == levels("0 10000110 0 1")
}

test "a low stop bit is a framing error, and the byte is still delivered" {
  expect decode(levels("0 00010010 0"), :off) == Received { byte: 'H', has_framing_error: true }
}

test "a frame with the other parity is a parity error" (byte: u8) {
  expect decode(sent(byte, :even), :odd) == Received { byte, has_parity_error: true }
}
