// Chooses where one line ends, and tells whether it has anything to see.
part of splitting

const max_char_size = 4

// A stretch of the message, and the codes that reopen the formatting that it had there.
data Piece { opening: Text, body: Text }

fn Piece.is_visible(self) -> Bool {
  has_content(@body) or formatting.has_visible_space(@opening + @body)
}

fn has_content(text: Str) -> Bool {
  // Most lines start with a word, and needn't be copied to find one.
  (text.get(0) is some(first) and first > ' ')
    or formatting.strip(text).bytes.any(byte => byte != ' ')
}

// Takes as much as belongs on one line from the front of what's left of a paragraph.
fn first_piece(rest: Str, room: Int, label: Label, edit style: Style) -> Piece {
  require not rest.is_empty()
  claim if succeeds {
    1 <= result.body.size <= rest.size
      and rest.is_boundary(result.body.size)
      and result.body == rest[..result.body.size]
      and result.opening.size + result.body.size <= room
      and reading.is_inert(result.opening)
  }

  claim if succeeds {
    reading.plain(result.body) + reading.plain(rest[result.body.size..]) == reading.plain(rest)
      and reading.plain(result.opening + result.body) == reading.plain(result.body)
      and reading.stay_apart(label.text, result.opening + result.body)
  }

  claim if room >= ample_room { succeeds }

  opening = style.opening_after(label.text, rest)
  if opening.size >= room { fail NoRoom {} }
  size = body_size(rest, room - opening.size, room) else fail NoRoom {}
  proof reading.cut_changes_nothing(rest, size)
  body = rest[..size]
  style.follow(body)
  Piece { opening, body }
}

// Chooses where to cut: after a word if it can, else between graphemes, else between characters.
// The next line may have no formatting to reopen, and then has all of `full_room`.
fn body_size(text: Str, room: Int, full_room: Int) -> Int? {
  require not text.is_empty(), 0 < room <= full_room
  claim if result is some(size) { 1 <= size <= room and text.is_boundary(size) }
  claim if result is some(size) { reading.is_outside_codes(text, size) }
  claim if room >= formatting.max_code_size + 3 { result is not none }

  if text.size <= room { return text.size }

  fitting = text.first_bytes(room)
  if fitting.find_last(' ') is some(space)
      and starts_with_short_word(text[space + 1..], full_room) {
    return space + 1
  }

  // The search reads to the end of the grapheme, which could be the whole of a long message.
  nearby = text.first_bytes(room + max_char_size)
  cut_outside_code(text, unicode.grapheme_start(nearby, fitting.size))
    else cut_outside_code(text, fitting.size)
}

// A word that's longer than a line has to be cut anyway, so it may as well fill this one.
fn starts_with_short_word(text: Str, room: Int) -> Bool {
  require room > 0

  text.size <= room or text.bytes[..=room].has(' ')
}

// Moves a cut that's inside a formatting code to just before it. Returns none if that leaves
// nothing before the cut.
fn cut_outside_code(text: Str, cut: Int) -> Int? {
  require text.is_boundary(cut)
  claim if result is some(size) { 1 <= size <= cut and text.is_boundary(size) }
  claim if result is some(size) { reading.is_outside_codes(text, size) }
  claim if cut >= formatting.max_code_size { result is not none }

  for start in max(cut - formatting.max_code_size, 0)..cut {
    if formatting.code_at(text, start) is some(code) and start + code.size > cut {
      return if start > 0 { start } else { none }
    }
  }

  if cut > 0 { cut } else { none }
}
