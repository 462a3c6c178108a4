// What a person reads when a client shows a text. Claims are stated in these terms, which come from
// IRC's rules for formatting and share no code with the program.
part proofs/reading

pub spec fn has_digit(text: [u8], at: Int, radix: Int) -> Bool {
  0 <= at < text.size and digit_of(text[at]) < radix
}

// A color is six hex digits after the byte 0x04, and one or two decimal ones after 0x03. This is
// 0 if there's none at `at`.
pub spec fn color_size(text: [u8], at: Int, is_rgb: Bool) -> Int {
  if is_rgb {
    return if every i in at..at + 6 { has_digit(text, i, 16) } { 6 } else { 0 }
  }

  if not has_digit(text, at, 10) { 0 } else if has_digit(text, at + 1, 10) { 2 } else { 1 }
}

// A toggle, such as bold, or the reset.
pub spec fn is_lone_code(byte: u8) -> Bool {
  byte is 0x02 | 0x0f | 0x11 | 0x16 | 0x1d | 0x1e | 0x1f
}

// The size of the formatting code that the text starts with, or 0.
pub spec fn code_size(text: [u8]) -> Int {
  claim 0 <= result <= min(text.size, 14)
  claim every i in 1..result { text[i] > ' ' }

  first = text.first() else return 0
  if is_lone_code(first) { return 1 }
  if first is not 0x03 | 0x04 { return 0 }

  end = 1 + color_size(text, 1, first == 0x04)
  background = color_size(text, end + 1, first == 0x04)
  if end > 1 and background > 0 and text[end] == ',' { end + 1 + background } else { end }
}

// The text without its codes.
pub spec fn plain(text: [u8]) -> [u8] {
  decreases text.size

  if text.is_empty() { return [] }
  if code_size(text) > 0 { plain(text[code_size(text)..]) } else { [text[0]] + plain(text[1..]) }
}

// A message as it's meant to be read: its lines without their codes, each with an LF after it.
pub spec fn meant(message: [u8]) -> [u8] {
  message.flat_map(byte => marked(byte)).parts('\n').flat_map(line => plain(line) + "\n")
}

// A CR breaks the line too, and the two bytes that can't be sent are shown as U+FFFD.
pub spec fn marked(byte: u8) -> [u8] {
  match byte {
    0x00 | 0x01 => "\u{fffd}"
    '\r' => "\n"
    else => [byte]
  }
}

pub spec fn is_blank(text: [u8]) -> Bool {
  every byte in text { byte is ' ' | '\n' }
}

// The lines show `whole` once, from start to end, each with an unbroken stretch of it. Only blanks
// are missing, and only where one line gives way to the next, or at either end.
pub spec fn shows_whole(lines: [[u8]], whole: [u8]) -> Bool {
  decreases lines.size

  last = lines.last() else return is_blank(whole)
  seen = plain(last)
  any start in 0..=whole.size - seen.size {
    shows_whole(lines[..lines.size - 1], whole[..start])
      and whole[start..start + seen.size] == seen
      and is_blank(whole[start + seen.size..])
  }
}

// No code starts before the cut and ends after it.
pub spec fn is_outside_codes(text: [u8], cut: Int) -> Bool {
  0 <= cut <= text.size and every start in 0..cut { start + code_size(text[start..]) <= cut }
}

// Side by side, each has just the characters to read that it has alone.
pub spec fn stay_apart(first: [u8], second: [u8]) -> Bool {
  plain(first + second) == plain(first) + plain(second)
}

// Has no byte that a server or a client could take for the edge of a command. The last of these
// marks a CTCP request, such as DCC SEND.
pub spec fn is_inert(text: [u8]) -> Bool {
  every byte in text {
    byte != '\r' and byte != '\n' and byte != 0x00 and byte != 0x01
  }
}
