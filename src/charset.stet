// IRC has no fixed encoding, so a byte that isn't part of a UTF-8 character is shown as Latin-1.
// That's only for display: to the server, it isn't the same as that letter in UTF-8.

// Returns the character that's shown for the bytes at this position, and how many it takes.
pub fn char_at(bytes: [u8], at: Size) -> (Char, Size) {
  require at < bytes.size

  bytes.decode_char(at) else (Char(bytes[at]), 1)
}

pub fn to_text(bytes: [u8]) -> Text {
  if bytes.utf8() is some(valid) { return valid }

  var text = "", at = 0
  while at < bytes.size {
    (char, size) = char_at(bytes, at)
    text.push_char(char)
    at += size
  }

  text
}

expect to_text(concat(["né caf", [0xe9]])) == "né café"
