// A model server, which knows the bot's real prefix and writes the session that the bot would
// receive. It shares no code with the program.

// Nicks with the same number are one nick, under that column's rule.
pub table Nick | text: Str            | by_ascii: Int | by_rfc1459: Int {
  short        | "b["                 | 0             | 0
  upper        | "B["                 | 0             | 0
  brace        | `b{`                 | 1             | 0
  long         | "a-much-longer-nick" | 2             | 2
}

// The longest of each is all that a server allows by default, but services can set an oversized
// one.
pub table User | text: Str {
  short        | "u"
  longest      | "~0123456789"
  oversized    | "release-announcer"
}

pub table Host | text: Str {
  short        | "h"
  address      | "2001:db8::1"
  longest      | "a-name.that-takes-all-of.the-sixty-four-bytes.it-may.example.org"
  oversized    | "project/example/a-cloak-that-takes-more-than-the-sixty-four-bytes/bots"
}

pub table Speech | text: Str {
  privmsg        | "PRIVMSG #room :hi"
  notice         | "NOTICE #room :hi"
  tags_only      | "TAGMSG #room"
  batch_opening  | "BATCH +own draft/multiline #room"
  batch_closing  | "BATCH -own"
}

pub type Reply = whois | who | login | userhost | userhost_of_away_operator
pub type Welcome = plain | with_nick | with_prefix | with_mail_address
pub type LineLimit = Int where 190 <= it <= 300
pub type MaxTargets = Int where 1 <= it <= 4

// What may come before a welcome. A nick that's none is *, as it is until the server accepts one.
pub type Prelude =
  | set_host(Nick?, Host)
  | set_address(Nick?, User, Host)
  | login(Nick?, User, Host)
  | replayed_login(User, Host)
  | replayed_error
  | whois(User, Host)
  | set_limit(LineLimit)
  | error

pub type Preludes = List<Prelude> where it.size <= 4

pub data Connection {
  nick: Nick,
  user: User,
  host: Host,
  welcome: Welcome,
  is_ascii: Bool,
  preludes: Preludes,
}

pub type Event =
  | connect(Connection)
  | set_limits(LineLimit, MaxTargets)
  | withdraw_limits
  | join
  | rename(Nick)
  | refuse_nick(Nick)
  | set_host(Host)
  | set_address(User, Host)
  | change_host(User, Host)
  | hide_host(Host)
  | set_other_modes
  | echo(Speech)
  | unmarked_replay(User, Host, Speech)
  | stranger(Nick, Deed)
  | reply(Reply, Nick, User, Host)
  | unreported_change(User, Host, Reply)

pub type Deed = join | rename | change_host | set_mode | forge

// What a replay shows did happen once, but says nothing of the present.
pub type Step = live(Event) | replay(Event)

pub data Network {
  has_connected: Bool = false,
  nick: Nick = :short,
  user: User = :short,
  host: Host = :short,
  has_shown_user: Bool = false,
  has_shown_host: Bool = false,
  // The most that a user name or host of the bot's has been allowed, or seen, to take.
  user_room: Int = User.longest.text.size,
  host_room: Int = Host.longest.text.size,
  is_ascii: Bool = false,
  line_limit: Int = 512,
  max_targets: Int = 1,
}

pub fn Network.mask(self) -> Text { "{@nick.text}!{@user.text}@{@host.text}" }

pub fn Network.is_same(self, first: Nick, second: Nick) -> Bool {
  if @is_ascii { first.by_ascii == second.by_ascii } else { first.by_rfc1459 == second.by_rfc1459 }
}

// Takes the step, and returns the lines that the bot receives.
pub fn Network.run(edit self, step: Step) -> List<Text> {
  match step {
    :live(event) => {
      var lines = @announce(event)

      // No bot could allow for an oversized address that it's never been shown.
      if @user.text.size > @user_room or @host.text.size > @host_room {
        lines.append(@announce(:echo(:privmsg)))
      }

      lines
    }
    :replay(event) => {
      var past = copy self
      as_history(past.announce(event), id: "old")
    }
  }
}

// Connects, takes the steps, and returns all the lines that the bot receives.
pub fn Network.run_session(edit self, first: Connection, steps: [Step]) -> List<Text> {
  var lines = @run(:live(:connect(first)))
  for step in steps { lines.append(@run(step)) }
  lines
}

fn Network.announce(edit self, event: Event) -> List<Text> {
  me = @nick.text
  from_me = ":{@mask()}"
  if event is :join | :rename(_) | :set_address(_, _) | :change_host(_, _) {
    (@has_shown_user, @has_shown_host) = (true, true)
  }

  if event is :join | :rename(_) | :change_host(_, _) | :hide_host(_) | :echo(_) {
    @show(@user, @host)
  }

  match event {
    :connect(connection) => @connect(connection)
    :set_limits(line_limit, max_targets) => {
      (@line_limit, @max_targets) = (line_limit, max_targets)
      [":s 005 {me} LINELEN={line_limit} TARGMAX=JOIN:,PRIVMSG:{max_targets} :are supported"]
    }
    :withdraw_limits => {
      (@line_limit, @max_targets) = (512, 1)
      [":s 005 {me} -LINELEN -TARGMAX :are supported"]
    }
    :join => ["{from_me} JOIN #room"]
    :rename(nick) => {
      @nick = nick
      ["{from_me} NICK :{nick.text}"]
    }
    :refuse_nick(nick) => [":s 433 {me} {nick.text} :Nickname is in use"]
    :set_host(host) => {
      (@host, @has_shown_host) = (host, true)
      @show(:short, host)
      [":s 396 {me} {host.text} :is now your host"]
    }
    :set_address(user, host) => {
      (@user, @host) = (user, host)
      @show(user, host)
      [":s 396 {me} {user.text}@{host.text} :is now your host"]
    }
    :change_host(user, host) => {
      (@user, @host) = (user, host)
      @show(user, host)
      ["{from_me} CHGHOST {user.text} {host.text}"]
    }
    :hide_host(host) => {
      (@host, @has_shown_user, @has_shown_host) = (host, true, false)
      ["{from_me} MODE {me} :+ix"]
    }
    :set_other_modes => [":{me} MODE {me} :+iw", ":s MODE {me} +s +x", ":s MODE #room +x {me}"]
    :echo(speech) => ["{from_me} {speech.text}"]
    // To the bot, this could as well be an echo that shows a new address.
    :unmarked_replay(user, host, speech) => {
      @cast_doubt(user, host)
      [":{me}!{user.text}@{host.text} {speech.text}"]
    }
    :stranger(nick, deed) => if @is_same(nick, @nick) { [] } else { [@by_stranger(nick, deed)] }
    // About the bot, this may show an address that's hidden from everyone else.
    :reply(reply, nick, user, host) => {
      if @is_same(nick, @nick) { @cast_doubt(user, host) }
      [@reply(reply, nick, user, host)]
    }
    :unreported_change(user, host, reply) => {
      @cast_doubt(user, host)
      (@user, @host) = (user, host)
      [@reply(reply, @nick, user, host)]
    }
  }
}

// The bot sees an address that may or may not be the real one.
fn Network.cast_doubt(edit self, user: User, host: Host) {
  if user != @user { @has_shown_user = false }
  if host != @host { @has_shown_host = false }
  @show(user, host)
}

fn Network.show(edit self, user: User, host: Host) {
  @user_room = max(@user_room, user.text.size)
  @host_room = max(@host_room, host.text.size)
}

fn Network.reply(self, reply: Reply, nick: Nick, user: User, host: Host) -> Text {
  me = @nick.text
  address = "{user.text}@{host.text}"
  match reply {
    :whois => ":s 311 {me} {nick.text} {user.text} {host.text} * :{me}"
    :who => ":s 352 {me} #room {user.text} {host.text} s {nick.text} H :0 {me}"
    :login => ":s 900 {me} {nick.text}!{address} {me} :You are now logged in"
    :userhost => ":s 302 {me} :{nick.text}=+{address}"
    :userhost_of_away_operator => ":s 302 {me} :x=+y@z {nick.text}*=-{address} z*=+y@z "
  }
}

fn Network.connect(edit self, connection: Connection) -> List<Text> {
  Connection { nick, user, host, welcome, is_ascii, preludes } = connection

  // With no ERROR, no bot could tell which connection the preludes are about.
  var lines = List<Text>()
  if @has_connected and not preludes.is_empty() { lines.push("ERROR :Closing link") }
  for prelude in preludes { lines.append(prelude.lines(nick)) }

  self = Network { has_connected: true, nick, user, host, is_ascii }
  is_shown = welcome is :with_prefix
  (@has_shown_user, @has_shown_host) = (is_shown, is_shown)
  if is_shown { @show(user, host) }
  ending = match welcome {
    :plain => "to the network"
    :with_nick => "{nick.text}"
    :with_prefix => @mask()
    :with_mail_address => "and send your questions to {nick.text}@x.org"
  }

  last_attempt = preludes[(preludes.find_last_where(prelude => prelude is :error) else 0)..]
  for prelude in last_attempt {
    match prelude {
      :set_host(_, new_host) => @take_early_address(none, new_host)
      :set_address(_, new_user, new_host) | :login(_, new_user, new_host) => {
        @take_early_address(new_user, new_host)
      }
      else => {}
    }
  }

  lines + [
    ":s NOTICE * :Looking up your host",
    ":s 001 {nick.text} :Welcome {ending}",
    ":s 005 {nick.text} {if is_ascii { "CASEMAPPING=ascii" } else { "SAFELIST" }} :are supported",
  ]
}

// The welcome may give the address that the bot came from, while other people see this one.
fn Network.take_early_address(edit self, user: User?, host: Host) {
  if user is some(given) and given != @user { (@user, @has_shown_user) = (given, false) }
  if host != @host { (@host, @has_shown_host) = (host, false) }
  @show(user else :short, host)
}

fn Prelude.lines(self, bot: Nick) -> List<Text> {
  match self {
    :set_host(nick, host) => [":s 396 {nick?.text else "*"} {host.text} :is now your host"]
    :set_address(nick, user, host) => {
      [":s 396 {nick?.text else "*"} {user.text}@{host.text} :is now your host"]
    }
    :login(nick, user, host) => [early_login(nick, user, host)]
    :replayed_login(user, host) => as_history([early_login(bot, user, host)])
    :replayed_error => as_history(["ERROR :Closing link"])
    :whois(user, host) => [":s 311 * {bot.text} {user.text} {host.text} * :Someone else"]
    :set_limit(line_limit) => [":s 005 * LINELEN={line_limit} :are supported"]
    :error => ["ERROR :Registration timed out"]
  }
}

fn early_login(nick: Nick?, user: User, host: Host) -> Text {
  name = nick?.text else "*"
  ":s 900 {name} {name}!{user.text}@{host.text} account :You are now logged in"
}

// A line that's already in a batch stays there, and that batch goes inside this one.
fn as_history(lines: [Text], id: Str = "early") -> List<Text> {
  tagged = lines.map(line => {
    if line.starts_with("@") { line } else { "@batch={id};time=2027-01-05T10:00:00Z {line}" }
  })

  opening: List<Text> = [":s BATCH +{id} chathistory #room"]
  opening + tagged + [":s BATCH -{id}"]
}

// The stranger may have a nick that the bot once had, or one that another rule would call the same.
fn Network.by_stranger(self, nick: Nick, deed: Deed) -> Text {
  rest = match deed {
    :join => "JOIN #room"
    :rename => "NICK :z"
    :change_host => "CHGHOST y z"
    :set_mode => "MODE {nick.text} +x"
    :forge => "PRIVMSG {@nick.text} ::{@nick.text}!y@z NICK z"
  }

  ":{nick.text}!y@z {rest}"
}

// Relays the bot's PRIVMSG lines as a server would, and returns the texts that reach one person.
// Whatever is past the line limit is lost.
pub fn Network.relay(self, sent: Str, person: Nick) -> List<Text> {
  var received = List<Text>()
  lines = sent.strip_suffix("\r\n") else panic("the last line has no ending")
  for line in lines.split_text("\r\n") {
    relayed = ":{@mask()} {line}"
    [_, "PRIVMSG", targets, trailing] =
      relayed.first_bytes(@line_limit - 2).split_n(' ', 4) else panic("not a message")
    if targets.split(',').count() > @max_targets { panic("too many recipients") }
    for target in targets.split(',') {
      nick = Nick.all.first_where(known => known.text == target) else panic("no such nick")
      text = trailing.strip_prefix(":") else panic("the text has no colon")
      if @is_same(nick, person) { received.push(text) }
    }
  }

  received
}

// All that one person should be shown of these announcements, as a single message.
pub fn Network.meant_for(self, queue: [(List<Nick>, Text)], person: Nick) -> Text {
  theirs = queue.filter(((nicks, _)) => nicks.any(nick => @is_same(nick, person)))
  theirs.map(((_, text)) => text).join("\u{f}\n")
}
