// Why a reader misses nothing, however the room changes.
part of splitting

spec fn as_read(text: [u8]) -> [u8] {
  text.parts('\n').flat_map(line => reading.plain(line) + "\n")
}

// All that there is to read.
pub spec fn Script.whole(self) -> [u8] { as_read(@text) }

// What's left to read from this place.
spec fn Script.unread(self, place: Place) -> [u8] {
  if not @has(place) { return [] }
  later: [u8] = if place.paragraph_end < @text.size {
    as_read(@text.bytes[place.paragraph_end + 1..])
  } else {
    []
  }

  reading.plain(@text.bytes[place.at..place.paragraph_end]) + "\n" + later
}

// The lines show all that comes before this place, once and in order.
pub spec fn Script.is_shown_up_to(self, lines: [[u8]], place: Place) -> Bool {
  leaves(lines, @whole(), @unread(place))
}

// The line shows what's between the two places, but for blanks at either end.
pub spec fn Script.goes_on(self, from: Place, line: [u8], to: Place) -> Bool {
  any middle: Place {
    skips_blanks(@unread(from), reading.plain(line) + @unread(middle))
      and skips_blanks(@unread(middle), @unread(to))
  }
}

pub proof fn going_on(script: Script, earlier: [[u8]], from: Place, line: [u8], to: Place) {
  require script.goes_on(from, line, to)
  claim if script.is_shown_up_to(earlier, from) { script.is_shown_up_to(earlier + [line], to) }

  prove every middle: Place {
    if skips_blanks(script.unread(from), reading.plain(line) + script.unread(middle))
        and skips_blanks(script.unread(middle), script.unread(to))
        and script.is_shown_up_to(earlier, from) {
      script.is_shown_up_to(earlier + [line], to)
    }
  } by {
    leaving_a_line(earlier, script.whole(), script.unread(from), line, script.unread(middle))
    leaving_blanks(earlier + [line], script.whole(), script.unread(middle), script.unread(to))
  }
}

spec fn leaves(lines: [[u8]], whole: [u8], unread: [u8]) -> Bool {
  unread.size <= whole.size
    and whole[whole.size - unread.size..] == unread
    and reading.shows_whole(lines, whole[..whole.size - unread.size])
}

// `now` is `was` without some blanks at its start.
spec fn skips_blanks(was: [u8], now: [u8]) -> Bool {
  now.size <= was.size
    and was[was.size - now.size..] == now
    and reading.is_blank(was[..was.size - now.size])
}

proof fn skipping_more(was: [u8], blanks: [u8], now: [u8]) {
  require skips_blanks(was, blanks + now), reading.is_blank(blanks)
  claim skips_blanks(was, now)
}

proof fn leaving_blanks(lines: [[u8]], whole: [u8], was: [u8], now: [u8]) {
  require skips_blanks(was, now)
  claim if leaves(lines, whole, was) { leaves(lines, whole, now) }
}

proof fn leaving_a_line(lines: [[u8]], whole: [u8], was: [u8], line: [u8], now: [u8]) {
  require skips_blanks(was, reading.plain(line) + now)
  claim if leaves(lines, whole, was) { leaves(lines + [line], whole, now) }
}

pub proof fn the_end_leaves_nothing(script: Script, lines: [[u8]], place: Place) {
  require script.has(place), script.is_end(place), script.is_shown_up_to(lines, place)
  claim reading.shows_whole(lines, script.whole())
}
