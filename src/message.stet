// Parses one line of the IRC protocol, with its IRCv3 tags.
import ./charset

// Part of a line, as the server sent it. Names are compared and measured in this form, since two
// that differ can be shown as the same text.
pub type Raw = List<u8>

// What could be a nick, a user name or a host. A prefix with anything else would fall apart.
pub type Word = Raw where not it.is_empty() and not it.has(' ')

// Who sent a message: nick!user@host for a client, or just a name for a server.
pub data Source { name: Raw, user: Word? = none, host: Word? = none }

// The same as it was written, where a part that's malformed can be told from one that's missing.
pub data Mask { name: [u8], user: [u8]?, host: [u8]? }

pub data Message {
  tags: Map<Text, Text> = Map(),
  source: Source? = none,
  command: Text,  // In upper case.
  params: List<Raw> = [],
}

pub data NotAMessage {}

// Reads NAME!USER@HOST, which may lack its user name or its host.
pub fn Mask.parse(text: [u8]) -> Mask {
  (before_host, host) = text.cut('@')
  (name, user) = before_host.cut('!')
  Mask { name, user, host }
}

// Leaves out each part that's malformed.
pub inline fn Mask.source(self) -> Source {
  Source { name: @name, user: Word.of(@user else ""), host: Word.of(@host else "") }
}

pub fn Source.parse(mask: [u8]) -> Source { Mask.parse(mask).source() }

// Takes a line without its ending.
pub fn parse(line: [u8]) -> Message {
  var rest = line.trim_start_chars(" ")
  var tags = Map<Text, Text>(), source: Source? = none
  if rest.strip_prefix("@") is some(marked) {
    (list, after) = cut_word(marked)
    (tags, rest) = (parse_tags(list), after)
  }

  if rest.strip_prefix(":") is some(marked) {
    (mask, after) = cut_word(marked)
    (source, rest) = (Source.parse(mask), after)
  }

  (word, after_command) = cut_word(rest)
  command = word.utf8() else fail NotAMessage {}
  if not is_command(command) { fail NotAMessage {} }

  var params = List<Raw>()
  rest = after_command
  while not rest.is_empty() {
    if rest.strip_prefix(":") is some(trailing) {
      params.push(trailing)
      break
    }

    (param, after) = cut_word(rest)
    params.push(param)
    rest = after
  }

  Message { tags, source, command: command.upper_ascii(), params }
}

// Returns the first word, and what follows the spaces after it.
fn cut_word(text: [u8]) -> ([u8], [u8]) {
  (word, after) = text.cut(' ')
  (word, (after else "").trim_start_chars(" "))
}

fn is_command(word: Str) -> Bool {
  is_numeric = word.size == 3 and word.bytes.all(byte => byte.is_digit())
  is_numeric or (not word.is_empty() and word.bytes.all(byte => byte.is_letter()))
}

// A tag with no value has an empty one, and the last of a repeated tag counts.
fn parse_tags(list: [u8]) -> Map<Text, Text> {
  var tags = Map<Text, Text>()
  for tag in charset.to_text(list).split(';') {
    (key, value) = tag.cut('=')
    if not key.is_empty() { tags[key] = unescape(value else "") }
  }

  tags
}

fn unescape(value: Str) -> Text {
  var text = "", rest = value
  while rest.next_char() is some(char) {
    text.push_char(if char == '\\' { escaped_char(rest.next_char() else break) } else { char })
  }

  text
}

fn escaped_char(letter: Char) -> Char {
  match letter {
    ':' => ';'
    's' => ' '
    'r' => '\r'
    'n' => '\n'
    else => letter
  }
}
