test "the same bytes can be written in several ways" {
  dump = each("1C FC", "1cfc", "0x1C, 0XFC,", "1c\nfc", ",, 0x1cFC\r\n", "1c\u{a0}\tfc\u{3000}")
  expect bytes_in(dump) == [0x1c, 0xfc]
}

test "separators alone are no bytes" { expect bytes_in(each("", " ,\n")) == [] }

test "the first item that isn't pairs of hex digits is quoted" {
  (dump, item) = each(
    ("1C F", "F"),
    ("00000000: 1cfc zz", "00000000:"),
    ("0x", "0x"),
    ("1C 0X", "0X"),
    ("1 C", "1"),
    ("0x1C0xFC", "0x1C0xFC"),
    ("0x0X1C", "0x0X1C"),
    ("0x1CF", "0x1CF"),
    ("1C;FC", "1C;FC"),
    ("+1", "+1"),
    ("é", "é"),
  )
  expect bytes_in(dump) fails Refusal.not_hex(item)
}

test "500 bytes are taken, and more are refused with their count" {
  expect bytes_in("00 ".repeat(500)) == List.filled(500, u8(0))
  expect bytes_in("00 ".repeat(501)) fails Refusal.too_many(501)
  expect bytes_in("AB".repeat(777)) fails Refusal.too_many(777)
}

test "a bad item is refused first, even after too many bytes" {
  expect bytes_in("00 ".repeat(600) + "zz") fails Refusal.not_hex("zz")
}

test "any bytes read back, however they are grouped and spelled" (items: List<(u8, List<u8>, u8)>) {
  var dump = "", bytes = List<u8>()
  for (first, rest, style) in items[..min(items.size, 50)] {
    group = [first] + rest[..min(rest.size, 9)]
    digits = group.map(byte => byte.hex(2)).join("")
    dump.add(["", "0x", "0X"][style % 3])
    dump.add(if style % 2 == 0 { digits } else { digits.upper_ascii() })
    dump.add([" ", ",", ", ", "\r\n", "\t"][style % 5])
    bytes.extend(group)
  }

  expect bytes_in(dump) == bytes
}
