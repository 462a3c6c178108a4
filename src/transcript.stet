// Sorts IRC messages into conversations that a person can read.
import printf
import ./charset { to_text }
import ./message { Message, Raw }
import ./multiline { Joiner }
import ./names { CaseMapping }
import ./roster { Id, Roster }
import ./session { Session }
import ./wording { Deed }

pub type Transcript {
  shows_tags: Bool,
  session: Session = Session.new(),
  joiner: Joiner = Joiner.new(),
  conversations: Roster<List<Text>> = Roster.new(),  // Each title, and its entries.
  nicks: Roster<Whereabouts> = Roster.new(),
}

// The conversations that a nick has been seen in, live, and hasn't left.
type Whereabouts = Set<Id>

pub type Undecodable = missing_parameter | unpaired_kick

pub fn Transcript.new(shows_tags: Bool) -> Transcript { Transcript { shows_tags } }

pub fn Transcript.add(edit self, take line: Message) {
  if line.command == "001" and not @session.is_history(line) { @end_connection() }

  _ = @session.learn(line)  // Most of the server's limits don't matter to a reader.
  for whole in @joiner.add(line) { @add_whole(whole) }
}

// A batch that's still open will never close now.
fn Transcript.end_connection(edit self) {
  for line in @joiner.close_all() { @add_speech(line, line.params[0], line.params[1]) }
}

// The conversations in the order that they began, a line at a time.
pub fn Transcript.finish(take self) -> List<Text> {
  claim every line in result {
    every char in line.chars { not char.is_unsafe_to_print() }
  }

  @end_connection()

  var lines = List<Text>()
  for conversation in take @conversations.into_members() {
    if not lines.is_empty() { lines.push("") }
    lines.push(wording.heading(conversation.name))
    lines.append(conversation.value)
  }

  for edit line in lines { line = printf.replace_control_chars(line) }
  lines
}

fn Transcript.add_whole(edit self, line: Message) {
  match line.command {
    "PRIVMSG" | "NOTICE" => @add_speech(line, targets: param(line, 0), text: param(line, 1))
    "JOIN" => @add_to_each(param(line, 0), line, :join)
    "TOPIC" => @add_to_each(param(line, 0), line, :set_topic(param(line, 1)))
    "PART" => @add_part(line, channels: param(line, 0))
    "KICK" => @add_kicks(line, channels: param(line, 0), nicks: param(line, 1))

    // These two name no conversation. A replay of one belongs to that of its history alone.
    "NICK" => match @session.replayed_from(line) {
      some(title) => @add_to(title, line, :change_nick(param(line, 0)))
      none => @add_nick_change(line, nick: param(line, 0))
    }
    "QUIT" => match @session.replayed_from(line) {
      some(title) => @add_to(title, line, :quit(reason: line.params.first()))
      none => @add_quit(line)
    }
    else => {}
  }
}

fn param(line: Message, at: Size) -> [u8] {
  line.params.get(at) else fail Undecodable.missing_parameter
}

fn Transcript.add_speech(edit self, line: Message, targets: [u8], text: [u8]) {
  speaker = @speaker(line)
  for target in targets.split(',') {
    channel = @session.rules.channel_of(target)
    audience = if channel is some(name) and name != target { target } else { none }
    conversation = if channel is some(name) {
      @titled(copy name)
    } else {
      @private_conversation(line, target)
    }

    @record(conversation, line, wording.describe_speech(line.command, speaker, audience, text))
  }
}

fn Transcript.add_to(edit self, title: [u8], line: Message, deed: Deed) {
  @record(@titled(title), line, wording.describe_deed(@speaker(line), deed))
}

fn Transcript.add_to_each(edit self, channels: [u8], line: Message, deed: Deed) {
  description = wording.describe_deed(@speaker(line), deed)
  for channel in channels.split(',') { @record(@titled(channel), line, description) }
}

fn Transcript.add_part(edit self, line: Message, channels: [u8]) {
  @add_to_each(channels, line, :part(reason: line.params.get(1)))
  if @session.is_history(line) { return }

  leaver = @speaker(line)
  for channel in channels.split(',') { @note_absence(leaver, channel) }
}

fn Transcript.add_kicks(edit self, line: Message, channels: [u8], nicks: [u8]) {
  kicks = pair_up(channels, nicks)
  reason = line.params.get(2)
  for (channel, nick) in kicks { @add_to(channel, line, :kick(nick, reason)) }
  if @session.is_history(line) { return }

  // This comes last, since each entry counts the kicker as seen, and the kicker may be in the list.
  for (channel, nick) in kicks { @note_absence(nick, channel) }
}

// A KICK names one channel for all of its nicks, or one for each.
fn pair_up(channel_list: [u8], nick_list: [u8]) -> List<([u8], [u8])> {
  (channels, nicks) = (channel_list.split(',').list(), nick_list.split(',').list())
  if channels is [only] { return nicks.map(nick => (only, nick)) }
  if channels.size != nicks.size { fail Undecodable.unpaired_kick }
  List.filled_by(nicks.size, at => (channels[at], nicks[at]))
}

fn Transcript.add_nick_change(edit self, line: Message, nick: [u8]) {
  person = @find_nick(@speaker(line)) else return
  previous_holder = @find_nick(nick)
  whereabouts = @free_nick(person)
  @show_in_all(whereabouts, line, :change_nick(nick))
  if previous_holder is some(holder) { _ = @free_nick(holder) }
  _ = @nicks.add(nick, whereabouts)
}

fn Transcript.add_quit(edit self, line: Message) {
  person = @find_nick(@speaker(line)) else return
  @show_in_all(@free_nick(person), line, :quit(reason: line.params.first()))
}

// Adds an entry, and counts its speaker as seen there unless it's replayed.
fn Transcript.record(edit self, conversation: Id, line: Message, description: Str) {
  @conversations.value(conversation).push(wording.entry(line, description, @shows_tags))
  if @session.is_history(line) { return }

  speaker = @speaker(line)
  person = @find_nick(speaker) else @nicks.add(speaker, Set())
  @nicks.value(person).add(conversation)
}

// Unlike `record`, this counts nobody as seen.
fn Transcript.show_in_all(edit self, whereabouts: Whereabouts, line: Message, deed: Deed) {
  entry = wording.entry(line, wording.describe_deed(@speaker(line), deed), @shows_tags)
  for conversation in whereabouts { @conversations.value(conversation).push(entry) }
}

fn Transcript.find_nick(edit self, nick: [u8]) -> Id? { @nicks.find([nick], @rule()) }

fn Transcript.free_nick(edit self, person: Id) -> Whereabouts {
  @nicks.remove(person)
  replace(edit @nicks.value(person), Set())
}

fn Transcript.note_absence(edit self, nick: [u8], channel: [u8]) {
  conversation = @conversations.find([channel], @rule()) else return
  person = @find_nick(nick) else return
  _ = @nicks.value(person).swap_remove(conversation)
}

// A line with no source is the bot's own, as the encoder writes it, unless it's a server's
// greeting.
fn Transcript.speaker(self, line: Message) -> Raw {
  if line.source is some(source) { return source.name }
  if is_before_registration(line) { "server" } else { @session.bot?.name else "me" }
}

fn is_before_registration(line: Message) -> Bool {
  line.command == "NOTICE" and line.params.first() is some("*" | "AUTH")
}

// The conversation that has this title, which begins now if it's new.
fn Transcript.titled(edit self, title: [u8]) -> Id {
  @conversations.find([title], @rule()) else @conversations.add(title, [])
}

// A private conversation is named for the other party, or for both if neither is known as the bot.
fn Transcript.private_conversation(edit self, line: Message, target: [u8]) -> Id {
  speaker = @speaker(line)
  if is_before_registration(line) or @session.is_bot(target) { return @titled(speaker) }
  if line.source is none or @session.is_bot(speaker) { return @titled(target) }

  // They go in the order of their names as shown, and either may be the speaker.
  rule = @rule()
  var parties: List<Raw> = [speaker, target]
  parties.sort_by(name => (rule.key(to_text(name)), rule.key(name)))
  title = parties.join(" and ")

  // An earlier rule may have sorted them the other way.
  @conversations.find([title, parties.reversed().join(" and ")], rule)
    else @conversations.add(title, [])
}

fn Transcript.rule(self) -> CaseMapping { @session.rules.name_rule() }
