part of glyphs

proof fn a_character_is_the_shortest_valid_start(bytes: [u8], size: Int) {
  require 1 <= size <= bytes.size
  claim if is_utf8(bytes[..size]) { utf8_whole(bytes, 0) and size >= utf8_width(bytes[0]) }
  claim if utf8_whole(bytes, 0) and size == utf8_width(bytes[0]) { is_utf8(bytes[..size]) }

  if is_utf8(bytes[..size]) { utf8_rest(bytes[..size]) }
}

proof fn printable_text_starts_with_a_character(bytes: [u8]) {
  require bytes.size > 0

  spec width = utf8_width(bytes[0])
  claim if is_printable(bytes) {
    utf8_whole(bytes, 0)
      and width <= bytes.size
      and is_printable(bytes[..width])
      and is_printable(bytes[width..])
  }

  if is_printable(bytes) {
    utf8_rest(bytes)
    utf8_chars_cut(bytes, width)
  }
}
