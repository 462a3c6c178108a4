// A plain model of what an IRC client shows, which shares no code with the program.

// Parts to build messages from. Side by side they make every sort of code, whole or broken.
pub table Atom | text: Str {
  letter       | "x"
  word         | "announcement"
  space        | " "
  digit        | "4"
  comma        | ","
  hex          | "ab12ef"
  accent       | "é"
  mark         | "\u{301}"
  wide         | "語"
  emoji        | "👩‍💻"
  bold         | "\u{2}"
  toggles      | "\u{11}\u{16}\u{1d}\u{1e}\u{1f}"
  reset        | "\u{f}"
  color        | "\u{3}"
  red          | "\u{3}4"
  color_pair   | "\u{3}12,08"
  rgb          | "\u{4}"
  rgb_pair     | "\u{4}ff8800,000011"
  line_feed    | "\n"
  injection    | "\r\nQUIT :"
  ctcp         | "\u{1}"
  nul          | "\u{0}"
}

// Repeats the atoms, so that even a few of them make a message that needs splitting.
pub fn message_of(atoms: [Atom]) -> Text { atoms.map(atom => atom.text).join("").repeat(5) }

// Leaves out the atoms that a label is refused for.
pub fn label_of(atoms: [Atom]) -> Text {
  allowed = atoms.filter(atom => atom is not :line_feed | :injection | :ctcp | :nul)
  allowed.map(atom => atom.text).join("")
}

pub data Pen { toggles: Set<Char> = Set(), foreground: Text = "", background: Text = "" }

// Each character that's shown for this text, with how it looks. A line break is shown as LF.
pub fn shown(text: Str) -> List<(Char, Pen)> {
  var cells = List<(Char, Pen)>(), pen = Pen {}, rest = text
  while rest.next_char() is some(char) {
    match char {
      '\u{2}' | '\u{11}' | '\u{16}' | '\u{1d}' | '\u{1e}' | '\u{1f}' => {
        if pen.toggles.has(char) {
          _ = pen.toggles.swap_remove(char)
        } else {
          pen.toggles.add(char)
        }
      }
      '\u{f}' => pen = Pen {}
      '\u{3}' | '\u{4}' => {
        pen.foreground = take_color(edit rest, char)
        var after_comma = rest.strip_prefix(",") else ""
        background = take_color(edit after_comma, char)
        if pen.foreground == "" {
          pen.background = ""
        } else if background != "" {
          pen.background = background
          rest = after_comma
        }
      }
      '\r' => cells.push(('\n', pen))
      '\u{0}' | '\u{1}' => cells.push(('\u{fffd}', pen))
      else => cells.push((char, pen))
    }
  }

  cells
}

// True if the lines show the message from start to end, each with a stretch of one of the message's
// own lines. What can't be seen may be missing between two lines, but never within one. Before
// its stretch, each line has the label, which looks as it would alone.
pub fn shows_whole(lines: [Text], message: Str, label: Str = "") -> Bool {
  whole = shown(message)
  tag = shown(label)
  var done = 0
  for line in lines {
    labeled = shown(line)
    if not line.starts_with(label) or labeled.first_items(tag.size) != tag { return false }
    cells = labeled[tag.size..]
    indent = leading_blanks(cells)
    start = done + leading_blanks(whole[done..]) - indent
    if indent == cells.size or start < done or line.has('\n') or line.has('\r') { return false }
    if whole[start..].first_items(cells.size) != cells { return false }
    done = start + cells.size
  }

  done + leading_blanks(whole[done..]) == whole.size
}

fn leading_blanks(cells: [(Char, Pen)]) -> Int {
  cells.find_where(((char, pen)) => is_visible(char, pen)) else cells.size
}

// A space is seen if it's reversed, struck through or underlined, or isn't on the default color.
fn is_visible(char: Char, pen: Pen) -> Bool {
  if char != ' ' { return char != '\n' }
  pen.toggles.any(toggle => toggle is '\u{16}' | '\u{1e}' | '\u{1f}')
    or pen.background is not "" | "99"
}

test "the model tells a whole message from a damaged one" {
  expect shows_whole(["a b ", "\u{2}c", "\u{2} d"], "a b \u{2}c\n\n d ")
  expect not shows_whole(["ab"], each("a b", "a\nb", "a\u{2}b", "abc", "cab", "ba"))
  expect not shows_whole(["a b"], each("ab", "a  b", "a\nb", "a\u{1f} \u{1f}b"))
  expect not shows_whole(["a ", " b"], "a b")
  expect not shows_whole(["a", "a"], "a")
  expect not shows_whole(["a", " "], "a ")
  expect not shows_whole(["a"], each("a\n\u{3}4,4 ", "a\u{1f} "))
}

test "the model notices a label that's missing, or that changes the text" {
  expect shows_whole(["\u{2}>\u{f}a", "\u{2}>\u{f}b"], "a\nb", label: "\u{2}>")
  expect not shows_whole([">a", each("b", ">")], "a\nb", label: ">")
  expect not shows_whole(["\u{2}>a"], "a", label: "\u{2}>")
  expect not shows_whole([">\u{3}5a"], "5a", label: ">\u{3}")
}

// The words that a reader sees.
pub fn words(text: Str) -> List<Text> {
  plain = shown(text).map(((char, _)) => "{char}").join("")
  plain.words().map(word => copy word)
}

// Returns "" if the text doesn't start with a color.
fn take_color(edit rest: Str, code: Char) -> Text {
  (digits, least, most) = if code == '\u{3}' {
    (rest.bytes.span(ascii_set("0123456789")).size, 1, 2)
  } else {
    (rest.bytes.span(ascii_set("0123456789abcdefABCDEF")).size, 6, 6)
  }

  if digits < least { return "" }
  color = rest[..min(digits, most)].lower_ascii().pad_start(2, '0')
  rest = rest[min(digits, most)..]
  color
}
