// Reads the bytes that the reader copies from her terminal.
import codec
import unicode

pub const most_bytes = 500

pub type Refusal = not_hex(item: Text) | too_many(count: Int)

pub fn bytes_in(dump: Str) -> List<u8> {
  spaced = dump.replace(",", " ")
  bytes_of(unicode.words(spaced))
}

fn bytes_of(items: [Str]) -> List<u8> {
  var bytes = List<u8>()
  for item in items { bytes.extend(decode(item) else fail Refusal.not_hex(item)) }

  if bytes.size > most_bytes { fail Refusal.too_many(bytes.size) }
  bytes
}

fn decode(item: Str) -> List<u8>? {
  digits = item.strip_prefix("0x") else item.strip_prefix("0X") else item
  if digits.is_empty() { none } else { codec.from_hex(digits) }
}
