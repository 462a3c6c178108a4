// Sorts IRC messages into conversations that a person can read.
import printf
import ./charset { to_text }
import ./message { Message, Raw }
import ./multiline { Joiner }
import ./names { CaseMapping }
import ./roster { Roster }
import ./session { Session }
import ./wording { Deed }

pub type Transcript {
  shows_tags: Bool,
  session: Session = Session.new(),
  joiner: Joiner = Joiner.new(),
  titles: Roster = Roster.new(),
  nicks: Roster = Roster.new(),
  // These two have each name as its roster spells it, which no change of rule can alter.
  conversations: Map<Raw, List<Text>> = Map(),
  // The conversations that each nick was last seen in, live. A QUIT or a NICK doesn't name any.
  whereabouts: Map<Raw, Set<Raw>> = Map(),
}

pub type Undecodable = missing_parameter | unpaired_kick

pub fn Transcript.new(shows_tags: Bool) -> Transcript { Transcript { shows_tags } }

pub fn Transcript.add(edit self, take line: Message) {
  if line.command == "001" and not @session.is_history(line) { @end_connection() }

  _ = @session.learn(line)  // Most of the server's limits don't matter to a reader.
  for whole in @joiner.add(line) { @add_whole(whole) }
}

// A batch that's still open will never close now.
fn Transcript.end_connection(edit self) {
  for line in @joiner.close_all() {
    @add_whole(line) catch Undecodable(_) { panic("a batch holds only lines that have their text") }
  }
}

// The conversations in the order that they began, a line at a time.
pub fn Transcript.finish(take self) -> List<Text> {
  claim every line in result {
    every char in line.chars { not char.is_unsafe_to_print() }
  }

  @end_connection()

  var lines = List<Text>()
  for title, edit entries in @conversations {
    if not lines.is_empty() { lines.push("") }
    lines.push(wording.heading(title))
    lines.append(replace(edit entries, []))
  }

  for edit line in lines { line = printf.replace_control_chars(line) }
  lines
}

fn Transcript.add_whole(edit self, line: Message) {
  match (line.command[..], line.params[..]) {
    ("PRIVMSG" | "NOTICE", [targets, text, ..]) => @add_speech(line, targets, text)
    ("JOIN", [channels, ..]) => @add_to_each(channels, line, :join)
    ("TOPIC", [channels, topic, ..]) => @add_to_each(channels, line, :set_topic(topic))
    ("PART", [channels, ..]) => @add_part(line, channels, reason: line.params.get(1))
    ("KICK", [channels, nicks, ..]) => @add_kicks(line, channels, nicks, reason: line.params.get(2))

    // These two name no conversation. A replay of one belongs to that of its history alone.
    ("NICK", [nick, ..]) if @session.replayed_from(line) is some(title) => {
      @add_to(title, line, :change_nick(nick))
    }
    ("QUIT", params) if @session.replayed_from(line) is some(title) => {
      @add_to(title, line, :quit(params.first()))
    }
    ("NICK", [nick, ..]) => @add_nick_change(line, nick)
    ("QUIT", params) => @add_quit(line, reason: params.first())

    ("PRIVMSG" | "NOTICE" | "JOIN" | "TOPIC" | "PART" | "KICK" | "NICK", _) => {
      fail Undecodable.missing_parameter
    }
    else => {}
  }
}

fn Transcript.add_speech(edit self, line: Message, targets: [u8], text: [u8]) {
  speaker = @speaker(line)
  for target in targets.split(',') {
    channel = @session.rules.channel_of(target)
    audience = if channel is some(name) and name != target { target } else { none }
    title = if channel is some(name) { copy name } else { @private_title(line, target) }
    @record(title, line, wording.describe_speech(line.command, speaker, audience, text))
  }
}

fn Transcript.add_to(edit self, title: [u8], line: Message, deed: Deed) {
  @record(title, line, wording.describe_deed(@speaker(line), deed))
}

fn Transcript.add_to_each(edit self, channels: [u8], line: Message, deed: Deed) {
  description = wording.describe_deed(@speaker(line), deed)
  for channel in channels.split(',') { @record(channel, line, description) }
}

fn Transcript.add_part(edit self, line: Message, channels: [u8], reason: [u8]?) {
  @add_to_each(channels, line, :part(reason))
  if @session.is_history(line) { return }

  leaver = @speaker(line)
  for channel in channels.split(',') { @note_absence(leaver, channel) }
}

fn Transcript.add_kicks(edit self, line: Message, channels: [u8], nicks: [u8], reason: [u8]?) {
  kicks = pair_up(channels, nicks)
  for (channel, nick) in kicks { @add_to(channel, line, :kick(nick, reason)) }
  if @session.is_history(line) { return }

  // This comes last, since each entry counts the kicker as seen, and the kicker may be in the list.
  for (channel, nick) in kicks { @note_absence(nick, channel) }
}

// A KICK names one channel for all of its nicks, or one for each.
fn pair_up(channel_list: [u8], nick_list: [u8]) -> List<([u8], [u8])> {
  (channels, nicks) = (channel_list.split(',').list(), nick_list.split(',').list())
  if channels is [only] { return nicks.map(nick => (only, nick)) }
  if channels.size != nicks.size { fail Undecodable.unpaired_kick }
  List.filled_by(nicks.size, at => (channels[at], nicks[at]))
}

fn Transcript.add_nick_change(edit self, line: Message, nick: [u8]) {
  known = @nicks.find([@speaker(line)], @rule()) else return
  previous_holder = @nicks.find([nick], @rule())
  places = @add_departure(known, line, :change_nick(nick))
  if previous_holder is some(holder) { _ = @free_nick(holder) }
  @nicks.add(nick)
  @whereabouts[nick] = places
}

fn Transcript.add_quit(edit self, line: Message, reason: [u8]?) {
  known = @nicks.find([@speaker(line)], @rule()) else return
  _ = @add_departure(known, line, :quit(reason))
}

// Shows the deed wherever the nick has been seen, frees the nick, and returns those conversations.
fn Transcript.add_departure(edit self, known: [u8], line: Message, deed: Deed) -> Set<Raw> {
  places = @free_nick(known) else panic("each known nick has whereabouts")
  entry = wording.entry(line, wording.describe_deed(@speaker(line), deed), @shows_tags)
  for place in places {
    edit entries = @conversations.get(place) else panic("a conversation is never removed")
    entries.push(entry)
  }

  places
}

// Returns the conversations that the nick was in.
fn Transcript.free_nick(edit self, known: [u8]) -> Set<Raw>? {
  @nicks.remove(known)
  @whereabouts.swap_remove(known)
}

fn Transcript.note_absence(edit self, nick: [u8], title: [u8]) {
  place = @titles.find([title], @rule()) else return
  known = @nicks.find([nick], @rule()) else return
  if edit @whereabouts.get(known) is some(places) { _ = places.swap_remove(place) }
}

// A line with no source is the bot's own, as the encoder writes it, unless it's a server's
// greeting.
fn Transcript.speaker(self, line: Message) -> Raw {
  if line.source is some(source) { return source.name }
  if is_before_registration(line) { "server" } else { @session.bot?.name else "me" }
}

fn is_before_registration(line: Message) -> Bool {
  line.command == "NOTICE" and line.params.first() is some("*" | "AUTH")
}

// A private conversation is named for the other party, or for both if neither is known as the bot.
fn Transcript.private_title(edit self, line: Message, target: [u8]) -> Raw {
  speaker = @speaker(line)
  if is_before_registration(line) or @session.is_bot(target) { return speaker }
  if line.source is none or @session.is_bot(speaker) { return target }

  // They go in the order of their names as shown, and either may be the speaker.
  rule = @rule()
  var parties: List<Raw> = [speaker, target]
  parties.sort_by(name => (rule.key(to_text(name)), rule.key(name)))
  title = parties.join(" and ")

  // An earlier rule may have sorted them the other way.
  @titles.find([title, parties.reversed().join(" and ")], rule) else title
}

fn Transcript.rule(self) -> CaseMapping { @session.rules.name_rule() }

fn Transcript.record(edit self, title: [u8], line: Message, description: Str) {
  place = @titles.enter(title, @rule())
  entry = wording.entry(line, description, @shows_tags)
  @conversations.get_or_insert(place, []).push(entry)
  if not @session.is_history(line) {
    @whereabouts.get_or_insert(@nicks.enter(@speaker(line), @rule()), Set()).add(place)
  }
}
