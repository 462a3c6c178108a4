// What a session's incoming lines reveal about the bot and its server.
part session_claims

import ./address { Part }
import ./charset
import ./message { Message, Raw, Source, Word }
import ./names { CaseMapping }
import ./replies
import ./server { Rules }

pub data Bot { name: Word, user: Part = Part.unknown(), host: Part = Part.unknown() }

// A connection is ready for messages once its greeting has ended.
type Stage = closed | greeting | ready

pub type Session {
  pub readonly rules: Rules = Rules {},
  pub readonly bot: Bot? = none,            // None until the server has welcomed the bot.
  history_batches: Map<Text, Raw> = Map(),  // The channel or nick that each open one replays.
  stage: Stage = :closed,
  early_addresses: List<Source> = [],  // What's been shown of the bot for the next welcome.
}

// Batches that replay the past, when the bot's nick or host may have been someone else's.
const history_batch_types: List<Text> = ["chathistory", "draft/chathistory", "znc.in/playback"]

pub fn Session.new() -> Session { Session {} }

// The bot, if the server is ready for its messages.
pub fn Session.ready_bot(self) -> read Bot? {
  if @stage is :ready { @bot } else { none }
}

fn Session.awaits_welcome(self) -> Bool { @stage is :closed or @bot is none }

pub fn Session.is_bot(self, nick: [u8]) -> Bool {
  @bot is some(bot) and @rules.name_rule().is_same(bot.name, nick)
}

pub fn Session.is_history(self, line: Message) -> Bool {
  line.tags.get("batch") is some(id) and @history_batches.has(id)
}

// The channel or nick whose history has this line, or none if the line is live.
pub fn Session.replayed_from(self, line: Message) -> Raw? {
  @history_batches.get(try line.tags.get("batch"))
}

// Takes in the next line, and returns any of the server's tokens that couldn't be understood.
// What's proved of this is in session_claims.stet.
pub fn Session.learn(edit self, line: Message) -> List<Text> {
  // This is asked first, since a BATCH line may close the batch that it's in.
  is_history = @is_history(line)
  if line.command == "BATCH" { @track_batch(line) }
  if is_history { return [] }

  // A line's prefix is from before any change that the line reports.
  is_own = @is_own(line)
  if is_own { @learn_from_own_prefix(line) }

  match (line.command[..], line.params[..]) {
    ("001", params) => @start_connection(params)
    ("005", params) => return @learn_rules(params)
    ("396", [nick, shown, ..]) => {
      @hold_early_address(line)
      changed = replies.parse_host_change(nick, shown)
      @set_address(changed.user, changed.host)
    }
    _ if replies.addresses(line) is some(addresses) => {
      if line.command == "900" { @hold_early_address(line) }
      @learn_from_reply(addresses)
    }
    ("376" | "422", _) if @stage is :greeting => @stage = :ready
    ("ERROR", _) => @end_connection()
    ("NICK", [nick, ..]) if is_own => @set_nick(nick)
    ("CHGHOST", [user, host, ..]) if is_own => @set_address(user, host)
    // User mode x hides or shows the host, and not every server says what the new one is.
    ("MODE", [target, modes, ..]) if @is_bot(target) and modes.has('x') => @forget_host()
    else => {}
  }

  []
}

// True if the line would change what's known of the bot or the server's rules.
pub fn Session.would_learn_from(self, line: Message) -> Bool {
  later = @after(line)
  later.known_prefix() != @known_prefix() or later.rules != @rules
}

fn Session.after(self, line: Message) -> Session {
  var later = copy self
  _ = later.learn(line)
  later
}

// What's known of the prefix, and the room that's kept for it.
fn Session.known_prefix(self) -> (Source, Int)? {
  bot = try @bot
  (Source { name: bot.name, user: bot.user.known, host: bot.host.known }, prefix_size(bot, @rules))
}

fn Session.track_batch(edit self, line: Message) {
  claim identical(self, Session { ..old self, history_batches: @history_batches })

  marked_id = charset.to_text(line.params.first() else return)
  if marked_id.strip_prefix("-") is some(id) { _ = @history_batches.swap_remove(id) }

  id = marked_id.strip_prefix("+") else return
  if line.params.get(1) is some(kind) and history_batch_types.has(charset.to_text(kind)) {
    @history_batches[id] = line.params.get(2) else "*"
  } else if @replayed_from(line) is some(target) {
    @history_batches[id] = target
  }
}

// A welcome, a list of rules or a reply comes from the server, whatever its prefix says.
fn Session.is_own(self, line: Message) -> Bool {
  line.command is not "001" | "005"
    and not replies.is_reply(line)
    and line.source is some(source)
    and @is_bot(source.name)
}

fn Session.learn_from_own_prefix(edit self, line: Message) {
  claim if line.source is some(source) and old @bot is not none {
    @bot is some(bot) and allows_for(bot, source)
  }

  source = line.source else return

  // A message may be history that has no batch, and so may the BATCH lines around a multiline one.
  may_be_old = line.command is "PRIVMSG" | "NOTICE" | "TAGMSG" | "BATCH"
  if may_be_old { @doubt_address(source) } else { @set_address(source.user, source.host) }
}

// A log may span several connections. Only the early addresses carry over from before a welcome,
// and one with no usable nick leaves them for the next.
fn Session.start_connection(edit self, params: [Raw]) {
  claim @stage is :greeting and @rules == Rules {} and @bot?.name == Word.of(params.first() else "")
  claim @early_addresses == if @bot is none { old @early_addresses } else { [] }
  claim if @bot is some(bot) {
    every shown in old @early_addresses { allows_for(bot, shown) }
  }

  self = Session { stage: :greeting, early_addresses: replace(edit @early_addresses, []) }
  nick = Word.of(params.first() else "") else return
  @bot = Bot { name: nick }
  @learn_from_welcome(params)

  // These are the bot's whatever nick they name, since it may have had none yet.
  early = replace(edit @early_addresses, [])
  for shown in early { @doubt_address(shown) }
}

// Any early addresses were for a connection that has now failed.
fn Session.end_connection(edit self) {
  @stage = :closed
  @early_addresses = []
}

// A server may hide the bot's host, or log it in, while it's still registering.
fn Session.hold_early_address(edit self, line: Message) {
  claim identical(self, Session { ..old self, early_addresses: @early_addresses })

  if @awaits_welcome() and replies.own_address(line) is some(shown) { @early_addresses.push(shown) }
}

// Many servers end their welcome with the bot's whole prefix. Anything less may be a mail address,
// so a malformed part spoils all of it, though in a login it wouldn't.
fn Session.learn_from_welcome(edit self, params: [Raw]) {
  [_, .., welcome] = params else return
  mask = Source.parse(welcome.words().last() else return)
  is_whole = mask.user is not none and mask.host is not none
  if is_whole and @is_bot(mask.name) { @set_address(mask.user, mask.host) }
}

fn Session.learn_rules(edit self, params: [Raw]) -> List<Text> {
  var ignored = List<Text>()
  for index, param in params {
    // The first parameter is the bot's nick, and the last is usually a sentence.
    if index == 0 or param.has(' ') { continue }
    token = charset.to_text(param)
    @rules.apply(token) catch server.BadValue {} { ignored.push(token) }
  }

  ignored
}

fn Session.learn_from_reply(edit self, addresses: [Source]) {
  claim only_adds_doubt(old @bot, @bot) and identical(self, Session { ..old self, bot: @bot })
  claim @bot == old @bot or any shown in addresses { (old self).is_bot(shown.name) }
  claim every shown in addresses {
    if (old self).is_bot(shown.name) { @bot is some(bot) and allows_for(bot, shown) }
  }

  for shown in addresses {
    invariant only_adds_doubt(old @bot, @bot)

    if @is_bot(shown.name) { @doubt_address(shown) }
  }
}

fn Session.set_nick(edit self, nick: [u8]) {
  if Word.of(nick) is some(name) and edit @bot is some(bot) { bot.name = name }
}

fn Session.forget_host(edit self) {
  if edit @bot is some(bot) { bot.host.forget() }
}

// A part that's none stays as it was, and one that's malformed becomes unknown.
fn Session.set_address(edit self, user: [u8]?, host: [u8]?) {
  edit bot = @bot else return
  if user is some(given) { bot.user.believe(given) }
  if host is some(given) { bot.host.believe(given) }
}

// Takes in an address that may be old, or hidden from everyone but the bot. If it isn't the known
// one, either of the two could be wrong.
fn Session.doubt_address(edit self, shown: Source) {
  edit bot = @bot else return
  if shown.user is some(user) { bot.user.compare_with(user) }
  if shown.host is some(host) { bot.host.compare_with(host) }
}

// The most bytes that the server may put in front of the bot's lines as it relays them.
pub fn prefix_size(bot: Bot, rules: Rules) -> Int {
  claim if bot.user.known is some(user) and bot.host.known is some(host) {
    result == ":!@ ".size + bot.name.size + user.size + host.size
  }

  // Whatever user name and host the server may have chosen, there's room for them.
  claim every user: Raw {
    every host: Raw {
      if may_be(user, bot.user, rules.max_user_size + "~".size)
          and may_be(host, bot.host, rules.max_host_size) {
        result >= ":!@ ".size + bot.name.size + user.size + host.size
      }
    }
  }

  // It keeps no more room than that takes.
  claim result
    <= ":!@ ".size
      + bot.name.size
      + (bot.user.known?.size else max(rules.max_user_size + 1, bot.user.longest))
      + (bot.host.known?.size else max(rules.max_host_size, bot.host.longest))

  // Not every server counts the ~ before an unverified user name toward its limit.
  user_size = bot.user.room(rules.max_user_size + "~".size)
  host_size = bot.host.room(rules.max_host_size)
  ":!@ ".size + bot.name.size + user_size + host_size
}

spec fn may_be(actual: [u8], part: Part, max_size: Int) -> Bool {
  if part.known is some(value) { return actual == value }
  actual.size <= max_size or actual.size <= part.longest
}
