// The label that begins every line of an announcement.
import ./formatting
import ./reading

// A label as it's sent. It's empty if the announcement has none.
pub type Label { pub readonly text: Text }
  claim reading.is_inert(@text)

pub Label is Equal

// Returns none if the label could frame a command.
pub fn Label.of(given: Str) -> Label? {
  claim (result is not none) == reading.is_inert(given)
  claim if result is some(label) { label.is_for(given) }

  if given.bytes.any(byte => byte is '\r' | '\n' | 0x00 | 0x01) { return none }

  // Each line's text expects to start with no formatting, and its codes would undo the label's.
  Label { text: formatting.closed(given) }
}

// It's the label as it was given. Only one that could have a code can have a reset after it.
pub spec fn Label.is_for(self, given: [u8]) -> Bool {
  @text == given or (@text == given + "\u{f}" and has_control_byte(given))
}

pub spec fn has_control_byte(text: [u8]) -> Bool { text.any(byte => byte < ' ') }
