// Parses one line of the IRC protocol, with its IRCv3 tags.

// What could be a nick, a user name or a host. A prefix with anything else would fall apart.
pub type Word = Text where not it.is_empty() and not it.has(' ')

// Who sent a message: nick!user@host for a client, or just a name for a server.
pub data Source { name: Text, user: Word? = none, host: Word? = none }

pub data Message {
  tags: Map<Text, Text> = Map(),
  source: Source? = none,
  command: Text,  // In upper case.
  params: List<Text> = [],
}

pub data NotAMessage {}

pub fn Source.parse(mask: Str) -> Source {
  (before_host, host) = mask.cut('@')
  (name, user) = before_host.cut('!')
  Source { name, user: Word.of(user else ""), host: Word.of(host else "") }
}

// Takes a line without its ending.
pub fn parse(line: [u8]) -> Message {
  text = to_text(line)
  var rest: Str = text.trim_start_chars(" ")
  tags = if rest.starts_with("@") { parse_tags(next_word(edit rest)[1..]) } else { Map() }
  var source: Source? = none
  if rest.starts_with(":") { source = Source.parse(next_word(edit rest)[1..]) }

  command = next_word(edit rest)
  if not is_command(command) { fail NotAMessage {} }

  var params = List<Text>()
  while not rest.is_empty() {
    if rest.strip_prefix(":") is some(trailing) {
      params.push(trailing)
      break
    }

    params.push(next_word(edit rest))
  }

  Message { tags, source, command: command.upper_ascii(), params }
}

// IRC has no fixed encoding, so a byte that isn't part of a UTF-8 character is read as Latin-1.
// Replacing it with U+FFFD would make different nicks look the same.
fn to_text(line: [u8]) -> Text {
  if line.utf8() is some(valid) { return valid }

  var text = "", at = 0
  while at < line.size {
    (char, size) = line.decode_char(at) else (Char(line[at]), 1)
    text.push_char(char)
    at += size
  }

  text
}

// Removes a word and the spaces after it.
fn next_word(edit rest: Str) -> Text {
  (word, after) = rest.cut(' ')
  taken: Text = word
  rest = (after else "").trim_start_chars(" ")
  taken
}

fn is_command(word: Str) -> Bool {
  is_numeric = word.size == 3 and word.bytes.all(byte => byte.is_digit())
  is_numeric or (not word.is_empty() and word.bytes.all(byte => byte.is_letter()))
}

// A tag with no value has an empty one, and the last of a repeated tag counts.
fn parse_tags(list: Str) -> Map<Text, Text> {
  var tags = Map<Text, Text>()
  for tag in list.split(';') {
    (key, value) = tag.cut('=')
    if not key.is_empty() { tags[key] = unescape(value else "") }
  }

  tags
}

fn unescape(value: Str) -> Text {
  var text = "", rest = value
  while rest.next_char() is some(char) {
    text.push_char(if char == '\\' { escaped_char(rest.next_char() else break) } else { char })
  }

  text
}

fn escaped_char(letter: Char) -> Char {
  match letter {
    ':' => ';'
    's' => ' '
    'r' => '\r'
    'n' => '\n'
    else => letter
  }
}
