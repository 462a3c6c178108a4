import ./client { Atom }

fn script_of(message: Str) -> Script {
  Script.new(message, Label.of("") else panic("an empty label is harmless"))
}

fn parts_of(message: Str, room: Int) -> List<Text> { script_of(message).split(room) }

test "a short message is left alone" {
  expect parts_of("  hello \u{2}there ", 15) == ["  hello \u{2}there "]
}

test "lines break after words" {
  expect parts_of("one two three four", 9) == ["one two ", "three ", "four"]
  expect parts_of("see https://example.org now", 20) == ["see ", "https://example.org ", "now"]
}

test "a word that no line can hold fills the one that it starts on" {
  expect parts_of("a bcdefghijkl", 5) == ["a bcd", "efghi", "jkl"]
}

test "a word that fits on the next line stays whole, even if this one had less room" {
  expect parts_of("\u{3}4a\nb\u{f} cdefghi", 8) == ["\u{3}4a", "\u{3}04b\u{f} ", "cdefghi"]
}

test "characters stay whole, and so do graphemes if they fit" {
  expect parts_of("ééé", 5) == ["éé", "é"]
  expect parts_of("abe\u{301}c", 4) == ["ab", "e\u{301}c"]
  expect parts_of("🇫🇷🇩🇪", 12) == ["🇫🇷", "🇩🇪"]
  expect parts_of("e\u{301}\u{302}\u{303}", 4) == ["e\u{301}", "\u{302}\u{303}"]
}

test "a code stays whole" {
  expect parts_of("abcde\u{3}04,12f", 8) == ["abcde", "\u{3}04,12f"]
}

test "formatting carries across splits and line breaks" {
  expect parts_of("\u{2}one two\u{2} six\nten", 6) == ["\u{2}one ", "\u{2}two\u{2} ", "six", "ten"]
  expect parts_of("\u{3}4a\n1\n,2", 9) == ["\u{3}4a", "\u{3}041", "\u{3}04\u{2}\u{2},2"]
}

test "nothing that could frame a command gets through" {
  expect parts_of("hi\r\nQUIT\rJOIN #x\nOPER", 50) == ["hi", "QUIT", "JOIN #x", "OPER"]
  expect parts_of("\u{1}DCC SEND\u{1}\u{0}", 50) == ["\u{fffd}DCC SEND\u{fffd}\u{fffd}"]
}

test "lines that would show nothing are left out, but their codes count" {
  expect parts_of("a\n\n  \n\u{2}\nb", 9) == ["a", "\u{2}b"]
  expect parts_of("abcd\u{f}", 4) == ["abcd"]
}

test "a line of spaces is sent if they can be seen" {
  flag = "Flag:\n\u{3}1,1   \n\u{3}4,4   \u{f}\nend"
  expect parts_of(flag, 50) == ["Flag:", "\u{3}1,1   ", "\u{3}01,01\u{3}4,4   \u{f}", "end"]

  rule = each("\u{16}", "\u{1e}", "\u{1f}")
  expect parts_of("{rule}   ", 3) == ["{rule}  ", "{rule} "]
  expect parts_of(each("\u{3}4  ", "\u{3}4,99  ", "\u{1d}  ", " \u{1f}\u{1f} \u{16}"), 50)
    .is_empty()
}

test "a joiner that lands on a line by itself is kept" {
  expect parts_of("👩‍💻", 4) == ["👩", "\u{200d}", "💻"]
}

test "too little room is refused" {
  expect parts_of("a", each(0, -1, Int.min_value())) fails NoRoom {}
  expect parts_of("😀", 3) fails NoRoom {}
  expect parts_of("\u{3}4,5ab", 5) fails NoRoom {}
}

type Room = Int where 1 <= it <= 80

test "a client shows the parts as it would have shown the whole" (atoms: List<Atom>, room: Room) {
  message = client.message_of(atoms)
  parts = parts_of(message, room) catch NoRoom {} {
    expect room < ample_room
    return
  }

  expect parts.all(part => part.size <= room)
  expect client.shows_whole(parts, message)
}

// Side by side, two atoms make a word of at most 28 bytes, and an opening takes at most 23.
type RoomForWords = Int where 51 <= it <= 120

test "words that fit on a line are neither cut nor run together" (
  pairs: List<(Atom, Atom)>,
  room: RoomForWords,
) {
  message = client.message_of(pairs.flat_map(((first, second)) => [first, second, :space]))
  expect parts_of(message, room).flat_map(part => client.words(part)) == client.words(message)
}

// Splits a line at a time, with each of the rooms in turn.
fn split_gradually(message: Str, rooms: [Int]) -> List<Text> {
  script = script_of(message)
  var parts = List<Text>(), place = script.start()
  while script.next_part(edit place, rooms[parts.size % rooms.size]) is some(part) {
    parts.push(part)
  }

  parts
}

test "each line can have its own room" {
  expect split_gradually("\u{2}one two three four\nfive", [5, 12])
    == ["\u{2}one ", "\u{2}two three ", "\u{2}four", "\u{2}five"]
}

test "a script ends with its last visible part" {
  script = script_of("a\nb\n\u{2} \n")
  var place = script.start()
  expect script.next_part(edit place, 9) == "a" and not script.is_end(place)
  expect script.next_part(edit place, 9) == "b" and script.is_end(place)
}

test "the size that's left counts the formatting to reopen" {
  script = script_of("\u{3}4one two\nsix")
  var place = script.start()
  expect script.size_left(place) == 13
  expect script.next_part(edit place, 7) == "\u{3}4one "
  expect script.size_left(place) == "\u{3}04two\nsix".size
}

test "with steady room, a line at a time gives the same as all at once" (
  atoms: List<Atom>,
  room: Room,
) {
  message = client.message_of(atoms)
  script = script_of(message)
  parts = parts_of(message, room) catch NoRoom {} {
    expect not script.fits(script.start(), room)
    return
  }

  expect script.fits(script.start(), room) and script.has_text() == not parts.is_empty()
  expect split_gradually(message, [room]) == parts
}

type AmpleRoom = Int where ample_room <= it <= 80

test "however the room changes, a client shows the whole message" (
  atoms: List<Atom>,
  first: AmpleRoom,
  others: List<AmpleRoom>,
) {
  message = client.message_of(atoms)
  expect client.shows_whole(split_gradually(message, [first] + others), message)
}
