// IRC's formatting codes, and the style that they leave in effect.
import ./reading

table Toggle    | byte: Ascii | shows_spaces: Bool {
  bold          | 0x02        | false
  monospace     | 0x11        | false
  reversed      | 0x16        | true
  italic        | 0x1d        | false
  strikethrough | 0x1e        | true
  underline     | 0x1f        | true
}

const palette_byte: Ascii = 0x03
const rgb_byte: Ascii = 0x04
const reset_byte: Ascii = 0x0f

type PaletteIndex = Int where 0 <= it <= 99
type Rgb = Int where 0 <= it <= 0xff_ffff
type Color = palette(PaletteIndex) | rgb(Rgb)

const default_color: Color = :palette(99)

// No code can set a background without a foreground.
data Colors { foreground: Color, background: Color? }

type Effect = toggle(Toggle) | set_colors(Colors) | clear_colors | reset

// The longest code is an RGB byte and RRGGBB,RRGGBB.
pub const max_code_size = 14

pub type Code { effect: Effect, pub readonly size: Int } where 1 <= size <= max_code_size

// Returns the code that starts at this byte, if one does.
pub fn code_at(text: [u8], at: Size) -> Code? {
  claim if result is some(code) { at + code.size <= text.size and text[at] < ' ' }
  claim if result is some(code) { text[at + code.size - 1] < 0x80 }
  claim if at <= text.size { (result?.size else 0) == reading.code_size(text[at..]) }

  byte = try text.get(at)
  if byte >= ' ' { return none }
  if byte == palette_byte or byte == rgb_byte { return color_code(text, at) }
  if byte == reset_byte { return Code { effect: :reset, size: 1 } }
  Code { effect: :toggle(try Toggle.all.first_where(toggle => toggle.byte == byte)), size: 1 }
}

// A comma is part of the code only if there's a color on each side of it.
fn color_code(text: [u8], at: Size) -> Code {
  require at < text.size

  is_rgb = text[at] == rgb_byte
  (foreground, foreground_size) = color_at(text, at + 1, is_rgb)
    else return Code { effect: :clear_colors, size: 1 }

  size = 1 + foreground_size
  if text.get(at + size) == ',' and color_at(text, at + size + 1, is_rgb) is some((color, more)) {
    Code { effect: :set_colors(Colors { foreground, background: color }), size: size + 1 + more }
  } else {
    Code { effect: :set_colors(Colors { foreground, background: none }), size }
  }
}

// Reads six hex digits, or else one or two decimal ones. Returns the color and its size.
fn color_at(text: [u8], at: Size, is_rgb: Bool) -> (Color, Int)? {
  claim (if result is some((_, size)) { size } else { 0 }) == reading.color_size(text, at, is_rgb)

  if is_rgb {
    return (:rgb(Rgb(try (try text.slice(at, at + 6)).parse_digits(16))), 6)
  }

  first = Int(try (try text.get(at)).to_digit(10))
  if text.get(at + 1)?.to_digit(10) is some(second) {
    (:palette(first * 10 + Int(second)), 2)
  } else {
    (:palette(first), 1)
  }
}

// Returns the text without its codes.
pub fn strip(text: Str) -> Text {
  claim result == reading.plain(text)

  var plain = "", from = 0, at = 0
  while at < text.size {
    invariant plain + text.bytes[from..at] + reading.plain(text.bytes[at..]) == reading.plain(text)

    if code_at(text, at) is some(code) {
      plain.add(text[from..at])
      at += code.size
      from = at
    } else {
      at += 1
    }
  }

  plain + text[from..]
}

pub type Style { is_on: [Bool; 6] = [false; 6], colors: Colors? = none }

pub Style is Equal

pub fn Style.plain() -> Style { Style {} }

// Applies each of the text's codes.
pub fn Style.follow(edit self, text: Str) {
  claim if text.bytes.all(byte => byte >= ' ') { self == old self }

  var at = 0
  while at < text.size {
    code = code_at(text, at)
    if code is some(found) { @apply(found.effect) }
    at += code?.size else 1
  }
}

fn Style.apply(edit self, effect: Effect) {
  match effect {
    :toggle(toggle) => @is_on[Int(toggle)] = not @is_on[Int(toggle)]
    :set_colors(colors) => @colors = Colors {
      foreground: colors.foreground,
      background: colors.background else @colors?.background,
    }
    :clear_colors => @colors = none
    :reset => self = Style {}
  }
}

// Returns the text, with a reset after it if it leaves any formatting on.
pub fn closed(text: Str) -> Text {
  claim result == text or (result == text + "\u{f}" and text.bytes.any(byte => byte < ' '))

  var style = Style.plain()
  style.follow(text)
  if style == Style.plain() { text } else { "{text}{Char(reset_byte)}" }
}

// True if a line with this text has a space that can be seen, as in a bar or a picture.
pub fn has_visible_space(text: Str) -> Bool {
  var style = Style.plain()
  for index, stretch in text.split(' ').list() {
    if index > 0 and style.shows_spaces() { return true }
    style.follow(stretch)
  }

  false
}

fn Style.shows_spaces(self) -> Bool {
  (@colors?.background else default_color) != default_color
    or Toggle.all.any(toggle => toggle.shows_spaces and @is_on[Int(toggle)])
}

// An RGB pair, a palette foreground and all six toggles.
pub const max_opening_size = 23

// Returns the codes that put this style into effect on a new line, which goes on with `following`.
pub fn Style.opening(self, following: Str) -> Text {
  claim result.size <= max_opening_size
  claim every byte in result.bytes { byte > 0x01 and byte != '\r' and byte != '\n' }

  // However much of `following` is on the line, the codes add nothing to it and swallow none of it.
  claim every end in 0..=following.size {
    reading.plain(result + following.bytes[..end]) == reading.plain(following.bytes[..end])
  }

  colors = if @colors is some(set) { set.codes() } else { "" }
  var toggles = ""
  for toggle in Toggle.all {
    invariant every byte in toggles.bytes { reading.is_lone_code(byte) }

    if @is_on[Int(toggle)] { toggles.push(toggle.byte) }
  }

  // Straight after a color, the text ",5" would be read as a background. Bold on and off parts
  // them.
  if not colors.is_empty() and toggles.is_empty() and following.starts_with(",") {
    toggles = "\u{2}\u{2}"
  }

  prove every end in 0..=following.size {
    reading.plain(colors + toggles + following.bytes[..end])
      == reading.plain(following.bytes[..end])
  } by {
    reading.lone_codes_are_hidden(toggles, following.bytes[..end])
    prove reading.plain(colors + (toggles + following.bytes[..end]))
        == reading.plain(toggles + following.bytes[..end]) by {
      if not colors.is_empty() {
        reading.colors_are_hidden(colors, toggles + following.bytes[..end])
      }
    }
  }

  colors + toggles
}

// The same, for a line that begins with a label which leaves no formatting on.
pub fn Style.opening_after(self, label: Str, following: Str) -> Text {
  claim result.size <= max_opening_size
  claim every byte in result.bytes { byte > 0x01 and byte != '\r' and byte != '\n' }
  claim every end in 0..=following.size {
    reading.plain(result + following.bytes[..end]) == reading.plain(following.bytes[..end])
  }

  claim every end in 0..=following.size {
    reading.is_outside_codes(label + (result + following.bytes[..end]), label.size)
  }

  opening = @opening(following)

  // A label may end its color with a bare color byte, which would swallow the 5 of "5 builds".
  if opening.is_empty() and runs_into(label, following) { "{Char(reset_byte)}" } else { opening }
}

// True if, side by side, they'd have a code that starts in the first and ends in the second.
fn runs_into(first: [u8], second: [u8]) -> Bool {
  claim result or reading.is_outside_codes(first + second, first.size)

  for start in max(first.size - max_code_size, 0)..first.size {
    if first[start] >= ' ' { continue }
    joined = first[start..] + second.first_items(max_code_size)
    if code_at(joined, 0) is some(code) and start + code.size > first.size { return true }
  }

  false
}

fn Colors.codes(self) -> Text {
  claim reading.is_full_colors(result)

  foreground = "{Char(@foreground.code_byte())}{@foreground.digits()}"
  background = @background else return foreground
  if background.code_byte() == @foreground.code_byte() {
    return "{foreground},{background.digits()}"
  }

  // One code can't mix the two kinds, so the first sets the background and the second keeps it.
  "{Char(background.code_byte())}{background.digits()},{background.digits()}{foreground}"
}

fn Color.code_byte(self) -> Ascii {
  if self is :palette(_) { palette_byte } else { rgb_byte }
}

// Always at full width, so that a digit in the text can't join the code.
fn Color.digits(self) -> Text {
  claim result.size == if self is :palette(_) { 2 } else { 6 }
  claim every byte in result.bytes {
    digit_of(byte) < if self is :palette(_) { 10 } else { 16 }
  }

  match self {
    :palette(index) => index.zero_pad(2)
    :rgb(value) => value.hex(6)
  }
}
