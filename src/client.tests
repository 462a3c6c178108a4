// A plain model of what an IRC client shows, which shares no code with the program.

// Parts to build messages from. Side by side they make every sort of code, whole or broken.
pub table Atom | text: Str {
  letter       | "x"
  word         | "announcement"
  space        | " "
  digit        | "4"
  comma        | ","
  hex          | "ab12ef"
  accent       | "é"
  mark         | "\u{301}"
  wide         | "語"
  emoji        | "👩‍💻"
  bold         | "\u{2}"
  toggles      | "\u{11}\u{16}\u{1d}\u{1e}\u{1f}"
  reset        | "\u{f}"
  color        | "\u{3}"
  red          | "\u{3}4"
  color_pair   | "\u{3}12,08"
  rgb          | "\u{4}"
  rgb_pair     | "\u{4}ff8800,000011"
  line_feed    | "\n"
  injection    | "\r\nQUIT :"
  ctcp         | "\u{1}"
  nul          | "\u{0}"
}

// Repeats the atoms, so that even a few of them make a message that needs splitting.
pub fn message_of(atoms: [Atom]) -> Text { atoms.map(atom => atom.text).join("").repeat(5) }

pub data Pen { toggles: Set<Char> = Set(), foreground: Text = "", background: Text = "" }

// Each character that's shown for this text, apart from blanks, with how it looks.
pub fn shown(text: Str) -> List<(Char, Pen)> {
  var cells = List<(Char, Pen)>(), pen = Pen {}, rest = text
  while rest.next_char() is some(char) {
    match char {
      '\u{2}' | '\u{11}' | '\u{16}' | '\u{1d}' | '\u{1e}' | '\u{1f}' => {
        if pen.toggles.has(char) {
          _ = pen.toggles.swap_remove(char)
        } else {
          pen.toggles.add(char)
        }
      }
      '\u{f}' => pen = Pen {}
      '\u{3}' | '\u{4}' => {
        pen.foreground = take_color(edit rest, char)
        var after_comma = rest.strip_prefix(",") else ""
        background = take_color(edit after_comma, char)
        if pen.foreground == "" {
          pen.background = ""
        } else if background != "" {
          pen.background = background
          rest = after_comma
        }
      }
      ' ' | '\r' | '\n' => {}
      '\u{0}' | '\u{1}' => cells.push(('\u{fffd}', pen))
      else => cells.push((char, pen))
    }
  }

  cells
}

// Returns "" if the text doesn't start with a color.
fn take_color(edit rest: Str, code: Char) -> Text {
  (digits, least, most) = if code == '\u{3}' {
    (rest.bytes.span(ascii_set("0123456789")).size, 1, 2)
  } else {
    (rest.bytes.span(ascii_set("0123456789abcdefABCDEF")).size, 6, 6)
  }

  if digits < least { return "" }
  color = rest[..min(digits, most)].lower_ascii().pad_start(2, '0')
  rest = rest[min(digits, most)..]
  color
}
