// What a connection has shown of the bot's user name, or of its host.
import ./message { Word }

pub type Part {
  pub readonly known: Word? = none,
  pub readonly longest: Size = 0,  // The size of the longest that's been shown, believed or not.
}
  claim if @known is some(value) { value.size <= @longest }

pub Part is Equal

pub fn Part.unknown() -> Part { Part {} }

// A value that's malformed makes the part unknown.
pub fn Part.believe(edit self, value: [u8]) {
  word = Word.of(value) else return @forget()
  @keep_room_for(word)
  @known = word
}

// Takes in a value that may or may not be the real one.
pub fn Part.compare_with(edit self, shown: Word) {
  @keep_room_for(shown)
  if @known != shown { @forget() }
}

fn Part.keep_room_for(edit self, shown: Word) { @longest = max(@longest, shown.size) }

pub fn Part.forget(edit self) { @known = none }

// The bytes to keep for it. A server's limit may not bind its own services, so what's been shown
// counts too.
pub fn Part.room(self, limit: Int) -> Int { @known?.size else max(limit, @longest) }
