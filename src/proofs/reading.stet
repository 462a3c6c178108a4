// Lemmas about what a person reads.
part of reading

pub proof fn lone_codes_are_hidden(codes: [u8], text: [u8]) {
  require every byte in codes { is_lone_code(byte) }
  decreases codes.size
  claim plain(codes + text) == plain(text)

  if not codes.is_empty() { lone_codes_are_hidden(codes[1..], text) }
}

// One color code, whose colors have all of their digits.
spec fn is_full_color(code: [u8]) -> Bool {
  first = code.first() else return false
  (width, radix) = if first == 0x04 { (6, 16) } else { (2, 10) }
  first is 0x03 | 0x04
    and (code.size == 1 + width or (code.size == 2 + 2 * width and code[1 + width] == ','))
    and every i in 1..code.size { i == 1 + width or has_digit(code, i, radix) }
}

// One such code, or one with a background and then another.
pub spec fn is_full_colors(codes: [u8]) -> Bool {
  end = if codes.first() == 0x04 { 14 } else { 6 }
  is_full_color(codes)
    or (end < codes.size and is_full_color(codes[..end]) and is_full_color(codes[end..]))
}

proof fn color_is_hidden(code: [u8], text: [u8]) {
  require is_full_color(code), text.first() != ','
  claim plain(code + text) == plain(text)

  prove code_size(code + text) == code.size
}

pub proof fn colors_are_hidden(codes: [u8], text: [u8]) {
  require is_full_colors(codes), text.first() != ','
  claim plain(codes + text) == plain(text)

  if is_full_color(codes) {
    color_is_hidden(codes, text)
  } else {
    end = if codes.first() == 0x04 { 14 } else { 6 }

    // The second code is followed by the text.
    color_is_hidden(codes[end..], text)

    // The first code is followed by the second, and so not by a comma.
    color_is_hidden(codes[..end], codes[end..] + text)
  }
}

pub proof fn cut_changes_nothing(text: [u8], cut: Int) {
  require is_outside_codes(text, cut)
  decreases cut
  claim plain(text[..cut]) + plain(text[cut..]) == plain(text)

  if cut > 0 {
    prove code_size(text[..cut]) == code_size(text)
    step = max(code_size(text), 1)

    cut_changes_nothing(text[step..], cut - step)
  }
}

pub proof fn line_is_shown(lines: [[u8]], whole: [u8], line: [u8]) {
  require shows_whole(lines, whole)
  claim shows_whole(lines + [line], whole + plain(line))
}

pub proof fn blanks_may_be_missing(lines: [[u8]], whole: [u8], blanks: [u8]) {
  require shows_whole(lines, whole), is_blank(blanks)
  claim shows_whole(lines, whole + blanks)
}

// What `replace` does for a single byte, in a form that can be followed a byte at a time.
spec fn swapped(text: [u8], byte: u8, by: [u8]) -> [u8] {
  text.flat_map(each => if each == byte { by } else { [each] })
}

proof fn swapping_two_parts(first: [u8], second: [u8], byte: u8, by: [u8]) {
  claim swapped(first + second, byte, by) == swapped(first, byte, by) + swapped(second, byte, by)
}

proof fn swapping_nothing(text: [u8], byte: u8, by: [u8]) {
  require not text.has(byte)
  claim swapped(text, byte, by) == text
}

proof fn replacing_is_swapping(text: [u8], byte: u8, by: [u8]) {
  decreases text.size
  claim text.replace([byte], by) == swapped(text, byte, by)

  prove every i in 0..text.size { appears_at(text, [byte], i) == (text[i] == byte) }

  if text.find_bytes([byte]) is some(at) {
    swapping_nothing(text[..at], byte, by)
    replacing_is_swapping(text[at + 1..], byte, by)
  }
}

proof fn marking_is_swapping(text: [u8]) {
  decreases text.size
  claim text.flat_map(byte => marked(byte))
    == swapped(swapped(swapped(text, 0x00, "\u{fffd}"), 0x01, "\u{fffd}"), '\r', "\n")

  if text.last() is some(last) {
    marking_is_swapping(text[..text.size - 1])

    // The last byte can be swapped apart from those before it.
    front = swapped(text[..text.size - 1], 0x00, "\u{fffd}")
    back = swapped([last], 0x00, "\u{fffd}")
    swapping_two_parts(
      swapped(front, 0x01, "\u{fffd}"),
      swapped(back, 0x01, "\u{fffd}"),
      '\r',
      "\n",
    )
    swapping_nothing("\u{fffd}", 0x01, "\u{fffd}")
    swapping_nothing("\u{fffd}", '\r', "\n")
  }
}

pub proof fn marking_is_replacing(text: [u8]) {
  claim text.flat_map(byte => marked(byte))
    == text.replace([0x00], "\u{fffd}").replace([0x01], "\u{fffd}").replace(['\r'], "\n")

  marking_is_swapping(text)

  // Each of the three replacements is one swap.
  replacing_is_swapping(text, 0x00, "\u{fffd}")
  replacing_is_swapping(text.replace([0x00], "\u{fffd}"), 0x01, "\u{fffd}")

  // The last is made in the result of the other two.
  replacing_is_swapping(text.replace([0x00], "\u{fffd}").replace([0x01], "\u{fffd}"), '\r', "\n")
}
