// Sorts IRC messages into conversations that a person can read.
import json
import printf
import time
import ./charset { to_text }
import ./formatting
import ./message { Message, Raw }
import ./multiline { Joiner }
import ./names { CaseMapping }
import ./roster { Roster }
import ./session { Session }

pub type Transcript {
  shows_tags: Bool,
  session: Session = Session.new(),
  joiner: Joiner = Joiner.new(),
  titles: Roster = Roster.new(),
  nicks: Roster = Roster.new(),
  // These two have each name as its roster spells it, which no change of rule can alter.
  conversations: Map<Raw, List<Text>> = Map(),
  // The conversations that each nick was last seen in, live. A QUIT or a NICK doesn't name any.
  whereabouts: Map<Raw, Set<Raw>> = Map(),
}

// The line lacks a parameter that its command needs, or a KICK's two lists don't pair up.
pub data Incomplete {}

pub fn Transcript.new(shows_tags: Bool) -> Transcript { Transcript { shows_tags } }

pub fn Transcript.add(edit self, take line: Message) {
  if line.command == "001" and not @session.is_history(line) { @end_connection() }

  _ = @session.learn(line)  // Most of the server's limits don't matter to a reader.
  for whole in @joiner.add(line) { @add_whole(whole) }
}

// A batch that's still open will never close now.
fn Transcript.end_connection(edit self) {
  for line in @joiner.close_all() {
    @add_whole(line) catch Incomplete {} { panic("a batch holds only lines that have their text") }
  }
}

fn Transcript.add_whole(edit self, line: Message) {
  match line.command {
    "PRIVMSG" | "NOTICE" => @add_speech(line)
    "JOIN" | "PART" | "KICK" | "TOPIC" => @add_channel_event(line)
    "NICK" | "QUIT" => @add_user_event(line)
    else => {}
  }
}

// The conversations in the order that they began, a line at a time.
pub fn Transcript.finish(take self) -> List<Text> {
  claim every line in result {
    every char in line.chars { not char.is_unsafe_to_print() }
  }

  @end_connection()

  var lines = List<Text>()
  for title, edit entries in @conversations {
    if not lines.is_empty() { lines.push("") }
    lines.push("== {to_text(title)} ==")
    lines.append(replace(edit entries, []))
  }

  for edit line in lines { line = printf.replace_control_chars(line) }
  lines
}

fn Transcript.add_speech(edit self, line: Message) {
  [targets, text, ..] = line.params else fail Incomplete {}
  speaker = to_text(@speaker(line))
  for target in targets.split(',') {
    channel = @session.rules.channel_of(target)
    is_for_some_members = channel is some(name) and name != target
    label = if is_for_some_members { "{speaker} to {to_text(target)}" } else { speaker }
    title = if channel is some(name) { copy name } else { @private_title(line, target) }
    @record(title, line, describe_speech(line.command, label, text))
  }
}

fn Transcript.add_channel_event(edit self, line: Message) {
  actor = @speaker(line)
  events = channel_events(line, actor)
  for event in events {
    @record(event.channel, line, "-- {to_text(actor)} {event.deed}")
  }

  // This comes last, since each entry counts the actor as seen, and a kicker may be in the list.
  if @session.is_history(line) { return }
  for event in events {
    if event.leaver is some(nick) { @note_absence(nick, event.channel) }
  }
}

data ChannelEvent { channel: [u8], deed: Text, leaver: [u8]? }

fn channel_events(line: Message, actor: [u8]) -> List<ChannelEvent> {
  [channels, ..] = line.params else fail Incomplete {}
  (deed, leaver): (Text, [u8]?) = match (line.command[..], line.params[1..]) {
    ("JOIN", _) => ("joined", none)
    ("PART", rest) => ("left{reason(rest)}", actor)
    ("KICK", [nicks, ..]) => return kicks(channels, nicks, line.params[2..])
    ("TOPIC", ["", ..]) => ("cleared the topic", none)
    ("TOPIC", [topic, ..]) => ("set the topic: {readable(topic)}", none)
    else => fail Incomplete {}
  }

  channels.split(',').map(channel => ChannelEvent { channel, deed, leaver })
}

// A KICK names one channel for all of its nicks, or one for each.
fn kicks(channel_list: [u8], nick_list: [u8], rest: [Raw]) -> List<ChannelEvent> {
  (channels, nicks) = (channel_list.split(',').list(), nick_list.split(',').list())
  if channels.size != 1 and channels.size != nicks.size { fail Incomplete {} }

  List.filled_by(nicks.size, at => ChannelEvent {
    channel: if channels is [only] { only } else { channels[at] },
    deed: "kicked {to_text(nicks[at])}{reason(rest)}",
    leaver: nicks[at],
  })
}

fn Transcript.add_user_event(edit self, line: Message) {
  actor = @speaker(line)
  var new_nick: Raw? = none
  if line.command == "NICK" { new_nick = line.params.first() else fail Incomplete {} }
  event = if new_nick is some(nick) {
    "is now {to_text(nick)}"
  } else {
    "quit{reason(line.params)}"
  }

  description = "-- {to_text(actor)} {event}"

  if @session.replayed_from(line) is some(title) { return @record(title, line, description) }

  known = @nicks.find([actor], @rule()) else return
  previous_holder = if new_nick is some(nick) { @nicks.find([nick], @rule()) } else { none }
  places = @free_nick(known) else panic("each known nick has whereabouts")
  entry = @entry(line, description)
  for place in places {
    edit entries = @conversations.get(place) else panic("a conversation is never removed")
    entries.push(entry)
  }

  if previous_holder is some(holder) { _ = @free_nick(holder) }
  if new_nick is some(nick) {
    @nicks.add(nick)
    @whereabouts[nick] = places
  }
}

// Returns the conversations that the nick was in.
fn Transcript.free_nick(edit self, known: [u8]) -> Set<Raw>? {
  @nicks.remove(known)
  @whereabouts.swap_remove(known)
}

fn Transcript.note_absence(edit self, nick: [u8], title: [u8]) {
  place = @titles.find([title], @rule()) else return
  known = @nicks.find([nick], @rule()) else return
  if edit @whereabouts.get(known) is some(places) { _ = places.swap_remove(place) }
}

fn reason(params: [Raw]) -> Text {
  if params is [text, ..] and not text.is_empty() { " ({readable(text)})" } else { "" }
}

// A line with no source is the bot's own, as the encoder writes it, unless it's a server's
// greeting.
fn Transcript.speaker(self, line: Message) -> Raw {
  if line.source is some(source) { return source.name }
  if is_before_registration(line) { "server" } else { @session.bot?.name else "me" }
}

fn is_before_registration(line: Message) -> Bool {
  line.command == "NOTICE" and line.params.first() is some("*" | "AUTH")
}

// A private conversation is named for the other party, or for both if neither is known as the bot.
fn Transcript.private_title(edit self, line: Message, target: [u8]) -> Raw {
  speaker = @speaker(line)
  if is_before_registration(line) or @session.is_bot(target) { return speaker }
  if line.source is none or @session.is_bot(speaker) { return target }

  // They go in the order of their names as shown, and either may be the speaker.
  rule = @rule()
  var parties: List<Raw> = [speaker, target]
  parties.sort_by(name => (rule.key(to_text(name)), rule.key(name)))
  title = parties.join(" and ")

  // An earlier rule may have sorted them the other way.
  @titles.find([title, parties.reversed().join(" and ")], rule) else title
}

fn Transcript.rule(self) -> CaseMapping { @session.rules.name_rule() }

fn Transcript.record(edit self, title: [u8], line: Message, description: Str) {
  place = @titles.enter(title, @rule())
  entry = @entry(line, description)
  @conversations.get_or_insert(place, []).push(entry)
  if not @session.is_history(line) {
    @whereabouts.get_or_insert(@nicks.enter(@speaker(line), @rule()), Set()).add(place)
  }
}

fn Transcript.entry(self, line: Message, description: Str) -> Text {
  timestamp(line) + description + if @shows_tags { describe_tags(line) } else { "" }
}

fn describe_speech(command: Str, speaker: Str, text: [u8]) -> Text {
  is_notice = command == "NOTICE"
  opened = text.strip_prefix("\u{1}") else {
    return if is_notice { "-{speaker}- {readable(text)}" } else { "<{speaker}> {readable(text)}" }
  }

  request = opened.strip_suffix("\u{1}") else opened
  (verb, rest) = request.cut(' ')
  if verb == "ACTION" and not is_notice { return "* {speaker} {readable(rest else "")}" }
  "-- {speaker} sent CTCP {if is_notice { "reply " } else { "" }}{readable(request)}"
}

fn readable(text: [u8]) -> Text {
  // Most text is UTF-8, and needn't be copied first.
  plain = if text.utf8() is some(valid) {
    formatting.strip(valid)
  } else {
    formatting.strip(to_text(text))
  }

  plain.replace("\t", " ")
}

// In UTC, or nothing if the line has no valid time tag.
fn timestamp(line: Message) -> Text {
  moment = time.parse(line.tags.get("time") else return "") else return ""
  "[{time.date(moment)} {"{time.time_of_day(moment)}".cut('.').0}] "
}

fn describe_tags(line: Message) -> Text {
  if line.tags.is_empty() { "" } else { "  {json.encode(line.tags)}" }
}
