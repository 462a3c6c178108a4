// Splits a message into parts that each fit on a line.
part resuming, proofs/resuming

import unicode
import ./formatting { Style }
import ./labels { Label }
import ./reading

const max_char_size = 4

// With this much room, any message can be split: an opening, then a code or a character.
pub const ample_room = formatting.max_opening_size + formatting.max_code_size + 3

pub data NoRoom {}

// A stretch of the message, and the codes that reopen the formatting that it had there.
data Piece { opening: Text, body: Text }

// Returns the text of each line, and leaves out those with nothing to see. Each will follow the
// label, whose bytes have already come off the room.
pub fn split(message: Str, room: Int, label: Label) -> List<Text> {
  claim if succeeds {
    every part in result { 1 <= part.size <= room and reading.is_inert(part) }
  }

  claim if succeeds {
    every part in result { reading.stay_apart(label.text, part) }
  }

  claim if succeeds { reading.shows_whole(result, reading.meant(message)) }
  claim if room >= ample_room { succeeds }

  var parts = List<Text>(), style = Style.plain()
  spec var done: List<u8> = []
  all = paragraphs(message)
  for at, paragraph in all {
    // `done` is the message so far, as it's meant to be read, and the parts show it.
    invariant done == all[..at].flat_map(line => reading.plain(line) + "\n")

    spec before = done
    pieces = split_paragraph(paragraph, room, label, edit style)
    for index, piece in pieces {
      invariant done == before + pieces[..index].flat_map(each => reading.plain(each.body))
      invariant reading.shows_whole(parts, done)

      if piece.is_visible() {
        proof reading.line_is_shown(parts, done, piece.opening + piece.body)
        parts.push(piece.opening + piece.body)
      } else {
        // This is the only way for a piece to be left out.
        proof reading.blanks_may_be_missing(parts, done, reading.plain(piece.body))
      }

      spec done = done + reading.plain(piece.body)
    }

    spec done = done + "\n"
  }

  parts
}

fn Piece.is_visible(self) -> Bool {
  has_content(@body) or formatting.has_visible_space(@opening + @body)
}

fn has_content(text: Str) -> Bool {
  // Most lines start with a word, and needn't be copied to find one.
  (text.get(0) is some(first) and first > ' ')
    or formatting.strip(text).bytes.any(byte => byte != ' ')
}

// Dropping a byte could join its neighbors into a formatting code, so each leaves a mark.
fn marked(message: Str) -> Text {
  claim result == message.bytes.flat_map(byte => reading.marked(byte))
  claim every byte in result.bytes { byte != '\r' and byte != 0x00 and byte != 0x01 }

  proof reading.marking_is_replacing(message)
  message.replace("\u{0}", "\u{fffd}").replace("\u{1}", "\u{fffd}").replace("\r", "\n")
}

fn paragraphs(message: Str) -> List<Text> {
  claim every paragraph in result { reading.is_inert(paragraph) }
  claim result == message.bytes.flat_map(byte => reading.marked(byte)).parts('\n')

  var found = List<Text>()
  for paragraph in marked(message).split('\n') { found.push(paragraph) }
  found
}

fn split_paragraph(paragraph: Str, room: Int, label: Label, edit style: Style) -> List<Piece> {
  // Nothing is lost, repeated or reordered.
  claim if succeeds { result.flat_map(piece => piece.body.bytes) == paragraph }

  // Cutting it and reopening its formatting don't change what there is to read.
  claim if succeeds {
    result.flat_map(piece => reading.plain(piece.body)) == reading.plain(paragraph)
      and every piece in result {
        reading.plain(piece.opening + piece.body) == reading.plain(piece.body)
          and reading.stay_apart(label.text, piece.opening + piece.body)
      }
  }

  claim if succeeds {
    every piece in result {
      piece.body.size >= 1 and piece.opening.size + piece.body.size <= room
    }
  }

  claim if succeeds and reading.is_inert(paragraph) {
    every piece in result {
      reading.is_inert(piece.opening) and reading.is_inert(piece.body)
    }
  }

  claim if room >= ample_room { succeeds }

  var pieces = List<Piece>(), rest = paragraph
  while not rest.is_empty() {
    // Each piece is taken from the front of what's left.
    invariant pieces.flat_map(piece => piece.body.bytes) + rest == paragraph
    invariant pieces.flat_map(piece => reading.plain(piece.body)) + reading.plain(rest)
      == reading.plain(paragraph)

    piece = first_piece(rest, room, label, edit style)
    rest = rest[piece.body.size..]
    pieces.push(piece)
  }

  pieces
}

// Takes as much as belongs on one line from the front of what's left of a paragraph.
fn first_piece(rest: Str, room: Int, label: Label, edit style: Style) -> Piece {
  require not rest.is_empty()
  claim if succeeds {
    1 <= result.body.size <= rest.size
      and rest.is_boundary(result.body.size)
      and result.body == rest[..result.body.size]
      and result.opening.size + result.body.size <= room
      and reading.is_inert(result.opening)
  }

  claim if succeeds {
    reading.plain(result.body) + reading.plain(rest[result.body.size..]) == reading.plain(rest)
      and reading.plain(result.opening + result.body) == reading.plain(result.body)
      and reading.stay_apart(label.text, result.opening + result.body)
  }

  claim if room >= ample_room { succeeds }

  opening = style.opening_after(label.text, rest)
  if opening.size >= room { fail NoRoom {} }
  size = body_size(rest, room - opening.size, room) else fail NoRoom {}
  proof reading.cut_changes_nothing(rest, size)
  body = rest[..size]
  style.follow(body)
  Piece { opening, body }
}

// Chooses where to cut: after a word if it can, else between graphemes, else between characters.
// The next line may have no formatting to reopen, and then has all of `full_room`.
fn body_size(text: Str, room: Int, full_room: Int) -> Int? {
  require not text.is_empty(), 0 < room <= full_room
  claim if result is some(size) { 1 <= size <= room and text.is_boundary(size) }
  claim if result is some(size) { reading.is_outside_codes(text, size) }
  claim if room >= formatting.max_code_size + 3 { result is not none }

  if text.size <= room { return text.size }

  fitting = text.first_bytes(room)
  if fitting.find_last(' ') is some(space)
      and starts_with_short_word(text[space + 1..], full_room) {
    return space + 1
  }

  // The search reads to the end of the grapheme, which could be the whole of a long message.
  nearby = text.first_bytes(room + max_char_size)
  cut_outside_code(text, unicode.grapheme_start(nearby, fitting.size))
    else cut_outside_code(text, fitting.size)
}

// A word that's longer than a line has to be cut anyway, so it may as well fill this one.
fn starts_with_short_word(text: Str, room: Int) -> Bool {
  require room > 0

  text.size <= room or text.bytes[..=room].has(' ')
}

// Moves a cut that's inside a formatting code to just before it. Returns none if that leaves
// nothing before the cut.
fn cut_outside_code(text: Str, cut: Int) -> Int? {
  require text.is_boundary(cut)
  claim if result is some(size) { 1 <= size <= cut and text.is_boundary(size) }
  claim if result is some(size) { reading.is_outside_codes(text, size) }
  claim if cut >= formatting.max_code_size { result is not none }

  for start in max(cut - formatting.max_code_size, 0)..cut {
    if formatting.code_at(text, start) is some(code) and start + code.size > cut {
      return if start > 0 { start } else { none }
    }
  }

  if cut > 0 { cut } else { none }
}
