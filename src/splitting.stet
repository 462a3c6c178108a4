// Splits a message into parts that each fit on a line, all at once or a line at a time.
part cutting, proofs/splitting

import unicode
import ./formatting { Style }
import ./labels { Label }
import ./reading

// With this much room, any message can be split: an opening, then a code or a character.
pub const ample_room = formatting.max_opening_size + formatting.max_code_size + 3

pub data NoRoom {}

// A message, ready to be split from any place in it, and the label that each part will follow.
pub type Script {
  text: Text,        // With a mark for each byte that can't be sent.
  given_size: Size,  // Without those marks.
  pub readonly label: Label,
}
  claim every byte in @text.bytes { byte != '\r' and byte != 0x00 and byte != 0x01 }

// How far a reader has come in a script, and the formatting that's in effect there.
pub type Place { at: Size, paragraph_end: Size, style: Style }

pub Place is Equal

pub fn Script.new(message: Str, take label: Label) -> Script {
  claim result.whole() == reading.meant(message) and result.label == label

  Script { text: marked(message), given_size: message.size, label }
}

// Dropping a byte could join its neighbors into a formatting code, so each leaves a mark.
fn marked(message: Str) -> Text {
  claim result == message.bytes.flat_map(byte => reading.marked(byte))
  claim every byte in result.bytes { byte != '\r' and byte != 0x00 and byte != 0x01 }

  proof reading.marking_is_replacing(message)
  message.replace("\u{0}", "\u{fffd}").replace("\u{1}", "\u{fffd}").replace("\r", "\n")
}

pub spec fn Script.has(self, place: Place) -> Bool {
  place.at <= place.paragraph_end <= @text.size
    and @text.is_boundary(place.at)
    and not @text.bytes[place.at..place.paragraph_end].has('\n')
    and (place.paragraph_end == @text.size or @text[place.paragraph_end] == '\n')
}

pub fn Script.start(self) -> Place {
  claim @has(result) and @is_shown_up_to([], result)

  @paragraph_from(0, Style.plain())
}

pub fn Script.is_end(self, place: Place) -> Bool { place.at == @text.size }

// Returns the text of each line, if all have the same room.
pub fn Script.split(self, room: Int) -> List<Text> {
  claim if succeeds {
    every part in result { 1 <= part.size <= room and reading.is_inert(part) }
  }

  claim if succeeds {
    every part in result { reading.stay_apart(@label.text, part) }
  }

  claim if succeeds { reading.shows_whole(result, @whole()) }
  claim if room >= ample_room { succeeds }

  var parts = List<Text>(), place = @start()
  while not @is_end(place) {
    invariant @has(place) and @is_shown_up_to(parts, place)
    decreases @text.size - place.at

    spec before = @unread(place)
    if @next_visible(edit place, room) is some(part) {
      proof leaving_a_line(parts, @whole(), before, part, @unread(place))
      parts.push(part)
    } else {
      proof leaving_blanks(parts, @whole(), before, @unread(place))
    }
  }

  // The parts show all that's before the place, and that's now the end.
  proof the_end_leaves_nothing(self, parts, place)
  parts
}

// Returns the text of the next line, and moves past it. After the last, the place is the end, which
// takes splitting the line after this one too. `split` has no need to look ahead.
pub fn Script.next_part(self, edit place: Place, room: Int) -> Text? {
  proved require @has(place)
  claim @has(place)
  claim if succeeds and result is some(part) { 1 <= part.size <= room and reading.is_inert(part) }
  claim if succeeds and result is some(part) { reading.stay_apart(@label.text, part) }
  claim if room >= ample_room { succeeds }

  // The line goes on from just where the earlier ones left off.
  claim if succeeds and result is some(part) { @goes_on(old place, part, place) }

  part = try @next_visible(edit place, room)
  var ahead = place
  if @next_visible(edit ahead, max(room, ample_room)) is none { place = ahead }
  part
}

// True if there's anything to see.
pub fn Script.has_text(self) -> Bool {
  var place = @start()
  first = @next_visible(edit place, ample_room) catch NoRoom {} { panic("the room is ample") }
  first is not none
}

// True if all that's left can be split for this room.
pub fn Script.fits(self, from: Place, room: Int) -> Bool {
  proved require @has(from)
  claim if room >= ample_room { result }

  var place = from
  while room < ample_room and not @is_end(place) {
    _ = @next_visible(edit place, room) catch NoRoom {} { return false }
  }

  true
}

// The size of what's left as a message of its own, with its formatting reopened, but never more
// than that of the whole message as it was given.
pub fn Script.size_left(self, place: Place) -> Int {
  proved require @has(place)

  rest = @text[place.at..]
  min(place.style.opening(rest).size + rest.size, @given_size)
}

// Returns the next line that has something to see, and moves past it.
fn Script.next_visible(self, edit place: Place, room: Int) -> Text? {
  proved require @has(place)
  claim @has(place)
  claim if succeeds and result is some(part) { 1 <= part.size <= room and reading.is_inert(part) }
  claim if succeeds and result is some(part) { reading.stay_apart(@label.text, part) }
  claim if room >= ample_room { succeeds }
  claim if succeeds and not @is_end(old place) { place.at > (old place).at }

  // Only blanks are passed over.
  claim if succeeds {
    match result {
      some(part) => skips_blanks(@unread(old place), reading.plain(part) + @unread(place))
      none => skips_blanks(@unread(old place), @unread(place))
    }
  }

  spec first = @unread(place)
  while not @is_end(place) {
    invariant @has(place) and skips_blanks(first, @unread(place))

    if place.at == place.paragraph_end {
      place = @paragraph_from(place.at + "\n".size, place.style)
      continue
    }

    piece = first_piece(@text[place.at..place.paragraph_end], room, @label, edit place.style)
    place.at += piece.body.size
    if piece.is_visible() { return piece.opening + piece.body }
    proof skipping_more(first, reading.plain(piece.body), @unread(place))
  }

  none
}

fn Script.paragraph_from(self, at: Size, style: Style) -> Place {
  require @text.is_boundary(at)
  claim @has(result) and @unread(result) == as_read(@text.bytes[at..])

  Place { at, paragraph_end: at + @text.bytes[at..].find_or_end('\n'), style }
}
