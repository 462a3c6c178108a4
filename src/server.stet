// The limits and naming rules that a server announces in its greeting (numeric 005, ISUPPORT).
import ./charset
import ./names { CaseMapping }

pub type Positive = Size where it >= 1

pub table Command | word: Str {
  privmsg         | "PRIVMSG"
  notice          | "NOTICE"
}

// How many recipients one line may name.
pub type TargetLimit = at_most(Positive) | unlimited

pub fn TargetLimit.allows(self, count: Int) -> Bool {
  match self {
    :at_most(limit) => count <= limit
    :unlimited => true
  }
}

// The defaults are what's assumed of a server that says nothing.
pub data Rules {
  line_limit: Positive = 512,  // In bytes, with the CR LF.
  case_mapping: CaseMapping = :rfc1459,
  utf8_mapping: CaseMapping? = none,
  max_user_size: Positive = 10,
  max_host_size: Positive = 64,
  channel_types: Text = "#&",
  status_marks: Text = "",  // Put before a channel, one of these reaches just its operators, say.
  targets_by_command: Map<Text, TargetLimit>? = none,
  targets_of_any_command: TargetLimit = :at_most(1),
}

pub data BadValue {}

// Applies one token, such as LINELEN=1024, or -LINELEN to withdraw it.
pub fn Rules.apply(edit self, token: Str) {
  claim if fails { identical(self, old self) }

  if token.strip_prefix("-") is some(withdrawn) { return @withdraw(withdrawn) }

  (name, given) = token.cut('=')
  value = given else ""
  match name {
    "LINELEN" => @line_limit = parse_positive(value)
    "CASEMAPPING" => @case_mapping = parse_mapping(value)
    "UTF8MAPPING" => @utf8_mapping = parse_mapping(value)
    "USERLEN" => @max_user_size = parse_positive(value)
    "HOSTLEN" => @max_host_size = parse_positive(value)
    "CHANTYPES" => @channel_types = value
    "STATUSMSG" => @status_marks = value
    "TARGMAX" => @targets_by_command = parse_target_limits(value)
    "MAXTARGETS" => @targets_of_any_command = parse_target_limit(value)
    else => {}
  }
}

fn Rules.withdraw(edit self, name: Str) {
  defaults = Rules {}
  match name {
    "LINELEN" => @line_limit = defaults.line_limit
    "CASEMAPPING" => @case_mapping = defaults.case_mapping
    "UTF8MAPPING" => @utf8_mapping = defaults.utf8_mapping
    "USERLEN" => @max_user_size = defaults.max_user_size
    "HOSTLEN" => @max_host_size = defaults.max_host_size
    "CHANTYPES" => @channel_types = defaults.channel_types
    "STATUSMSG" => @status_marks = defaults.status_marks
    "TARGMAX" => @targets_by_command = defaults.targets_by_command
    "MAXTARGETS" => @targets_of_any_command = defaults.targets_of_any_command
    else => {}
  }
}

// A server that allows Unicode names may announce a simpler CASEMAPPING, for older clients.
pub fn Rules.name_rule(self) -> CaseMapping { @utf8_mapping else @case_mapping }

// TARGMAX replaces the older MAXTARGETS, and a command that it leaves out takes one recipient.
pub fn Rules.target_limit(self, command: Command) -> TargetLimit {
  limits = @targets_by_command else return @targets_of_any_command
  limits.get(command.word) else :at_most(1)
}

// Returns the channel that a target such as #room or @#room reaches, or none for a user.
pub fn Rules.channel_of(self, target: [u8]) -> [u8]? {
  if after_one_of(@status_marks, target) is some(unmarked) and @is_channel(unmarked) {
    return unmarked
  }

  if @is_channel(target) { target } else { none }
}

fn Rules.is_channel(self, name: [u8]) -> Bool { after_one_of(@channel_types, name) is not none }

// Returns the rest of the name, if it starts with one of the marks.
fn after_one_of(marks: Str, name: [u8]) -> [u8]? {
  if name.is_empty() { return none }
  (first, size) = charset.char_at(name, 0)
  if marks.contains("{first}") { name[size..] } else { none }
}

fn parse_mapping(label: Str) -> CaseMapping {
  names.mapping_named(label.lower_ascii()) else fail BadValue {}
}

fn parse_positive(digits: Str) -> Positive {
  number = digits.parse_digits(10) else fail BadValue {}
  Positive.of(number) else fail BadValue {}
}

fn parse_target_limit(digits: Str) -> TargetLimit {
  if digits.is_empty() { :unlimited } else { :at_most(parse_positive(digits)) }
}

// Reads a list such as PRIVMSG:4,JOIN: and keeps the commands that carry messages.
fn parse_target_limits(list: Str) -> Map<Text, TargetLimit> {
  var limits = Map<Text, TargetLimit>()
  for entry in list.split(',') {
    (name, digits) = entry.cut(':')
    word = name.upper_ascii()
    if Command.all.any(command => command.word == word) {
      limits[word] = parse_target_limit(digits else fail BadValue {})
    }
  }

  limits
}
