// Lemmas about what a person reads.
part of reading

pub proof fn lone_codes_are_hidden(codes: [u8], text: [u8]) {
  require every byte in codes { is_lone_code(byte) }
  decreases codes.size
  claim plain(codes + text) == plain(text)

  if not codes.is_empty() {
    lone_codes_are_hidden(codes[1..], text)
    prove (codes + text)[1..] == codes[1..] + text
  }
}

// One color code, whose colors have all of their digits.
spec fn is_full_color(code: [u8]) -> Bool {
  first = code.first() else return false
  (width, radix) = if first == 0x04 { (6, 16) } else { (2, 10) }
  first is 0x03 | 0x04
    and (code.size == 1 + width or (code.size == 2 + 2 * width and code[1 + width] == ','))
    and every i in 1..code.size { i == 1 + width or has_digit(code, i, radix) }
}

// One such code, or one with a background and then another.
pub spec fn is_full_colors(codes: [u8]) -> Bool {
  end = if codes.first() == 0x04 { 14 } else { 6 }
  is_full_color(codes)
    or (end < codes.size and is_full_color(codes[..end]) and is_full_color(codes[end..]))
}

proof fn color_is_hidden(code: [u8], text: [u8]) {
  require is_full_color(code), text.first() != ','
  claim plain(code + text) == plain(text)

  prove code_size(code + text) == code.size
  prove (code + text)[code.size..] == text
}

pub proof fn colors_are_hidden(codes: [u8], text: [u8]) {
  require is_full_colors(codes), text.first() != ','
  claim plain(codes + text) == plain(text)

  if is_full_color(codes) {
    color_is_hidden(codes, text)
  } else {
    end = if codes.first() == 0x04 { 14 } else { 6 }
    color_is_hidden(codes[end..], text)
    color_is_hidden(codes[..end], codes[end..] + text)
    prove codes + text == codes[..end] + (codes[end..] + text)
  }
}
