import ./message
import ./network { Connection, Network, Step }

const welcome = ":irc.example 001 bot :Welcome to the network"

fn after(lines: [Str]) -> Session {
  var session = Session.new()
  for line in lines { _ = session.learn(message.parse(line)) }
  session
}

// The bot's prefix, with ? for what's unknown.
fn mask_after(lines: [Str]) -> Text {
  bot = after(lines).bot else return "nobody"
  charset.to_text(concat([bot.name, "!", bot.user.known else "?", "@", bot.host.known else "?"]))
}

test "the welcome names the bot" {
  expect mask_after([":bot!u@h JOIN #room"]) == "nobody"
  expect mask_after([welcome]) == "bot!?@?"
  expect mask_after([":s 001 bot :Welcome, bot!~u@h"]) == "bot!~u@h"
  expect mask_after([":s 001 bot :Questions go to help@example.org"]) == "bot!?@?"
  expect mask_after([":s 001 help :Questions go to help@example.org"]) == "help!?@?"
  expect mask_after([":s 001 bot :Welcome, ann!u@h"]) == "bot!?@?"
}

test "the bot's own lines show its address, and other people's don't" {
  expect mask_after([welcome, ":BOT!u@h JOIN #room", ":ann!a@b JOIN #room"]) == "bot!u@h"
  expect mask_after([welcome, ":bot!u@h JOIN #room", ":bot MODE bot +i"]) == "bot!u@h"
  expect mask_after([welcome, ":ann!a@b PRIVMSG bot ::bot!u@h NICK x"]) == "bot!?@?"
}

test "nick changes are followed" {
  expect mask_after([welcome, ":bot!u@h NICK :robot", ":bot!x@y NICK other"]) == "robot!u@h"
  expect mask_after([welcome, ":s 433 bot robot :Nickname is in use"]) == "bot!?@?"
}

test "the bot is recognized by the server's rule for names" {
  rename = `:bot{!u@h NICK robot`
  expect mask_after([":s 001 bot[ :Hi", rename]) == "robot!u@h"
  expect mask_after([":s 001 bot[ :Hi", ":s 005 bot[ CASEMAPPING=ascii", rename]) == "bot[!?@?"
}

test "host changes are followed" {
  join = ":bot!u@h JOIN #room"
  expect mask_after([welcome, join, ":s 396 bot cloak :is now your host"]) == "bot!u@cloak"
  expect mask_after([welcome, join, ":s 396 bot v@cloak :is now your host"]) == "bot!v@cloak"
  expect mask_after([welcome, ":bot!u@h CHGHOST v w", ":ann!a@b CHGHOST c d"]) == "bot!v@w"
  expect mask_after([welcome, join, ":bot!u@h MODE bot :+ix"]) == "bot!u@?"
  expect mask_after([welcome, join, ":bot!u@h MODE #room +x"]) == "bot!u@h"
}

test "a missing nick, user name or host isn't believed" {
  joined = [welcome, ":bot!u@h JOIN #room"]
  no_host = each(
    ":s 396 bot :",
    ":s 396 bot :is now your host",
    ":s 396 bot u@ :is now your host",
    ":bot!u@h CHGHOST u :",
  )

  expect mask_after(joined[..] + [no_host]) == "bot!u@?"
  expect mask_after(joined[..] + [":s 396 bot @cloak :is now your host"]) == "bot!?@cloak"
  expect mask_after(joined[..] + [":bot!u@h NICK :"]) == "bot!u@h"
  expect mask_after(joined[..] + [each(":s 001", ":s 001 :", ":s 001 :Hi there")]) == "nobody"
}

test "replayed history teaches nothing" {
  history = [
    welcome,
    ":s BATCH +1 chathistory #room",
    "@batch=1 :bot!old@old NICK gone",
    "@batch=1 :s BATCH +2 draft/multiline #room",
    "@batch=2 :bot!old@old PRIVMSG #room :hi",
    "@batch=1 :s BATCH -2",
    ":s BATCH -1",
  ]

  expect mask_after(history) == "bot!?@?"
  live = [":s BATCH +1 labeled-response", "@batch=1 :bot!u@h NICK robot"]
  expect mask_after(history[..] + live) == "robot!u@h"
}

test "a replayed greeting teaches nothing either" {
  opening = [welcome, ":s BATCH +1 {each("chathistory", "draft/chathistory", "znc.in/playback")}"]
  replayed = each("@batch=1 :s 001 b :Welcome b!u@h", "@batch=1 :s 005 bot LINELEN=1024")
  expect after(opening[..] + [replayed]) == after(opening)
}

test "an old message of the bot's, replayed with no batch, doesn't shorten its prefix" {
  session = after([
    welcome,
    ":bot!u@bots.example.org JOIN #room",
    ":s NOTICE #room :Replaying up to 10 lines of pre-join history",
    ":bot!u@old PRIVMSG #room :Yesterday's news",
  ])

  bot = session.bot else panic("the bot has been welcomed")
  expect prefix_size(bot, session.rules) >= ":bot!u@bots.example.org ".size
}

test "a new connection starts afresh" {
  first = [welcome, ":s 005 bot LINELEN=1024 :are supported", ":bot!u@h JOIN #room"]
  expect after(first).rules.line_limit == 1024
  expect after(first[..] + [welcome]) == after([welcome])
}

test "a bad token is reported, and the ones beside it still count" {
  var session = after([welcome])
  line = message.parse(":s 005 LINELEN USERLEN=many :LINELEN=600")
  expect session.learn(line) == ["USERLEN=many"]
  expect session.rules == Rules { line_limit: 600 }
}

test "what's learned is all that a model server has shown, and is true" (
  first: Connection,
  steps: List<Step>,
) {
  var real = Network {}, session = Session.new()
  for step in [Step.live(:connect(first))] + steps {
    for line in real.run(step) { expect session.learn(message.parse(line)).is_empty() }

    bot = session.bot else panic("the bot has been welcomed")
    expect bot.name == real.nick.text
    expect bot.user.known == if real.has_shown_user { real.user.text.bytes } else { none }
    expect bot.host.known == if real.has_shown_host { real.host.text.bytes } else { none }

    expect prefix_size(bot, session.rules) >= ":{real.mask()} ".size
    user_size = if real.has_shown_user { real.user.text.size } else { real.user_room }
    host_size = if real.has_shown_host { real.host.text.size } else { real.host_room }
    expect prefix_size(bot, session.rules) == ":{real.nick.text}!@ ".size + user_size + host_size
    expect session.rules.line_limit == real.line_limit
    expect session.rules.target_limit(:privmsg) == :at_most(real.max_targets)
    expect session.rules.name_rule() == if real.is_ascii { :ascii } else { :rfc1459 }
  }
}

fn prefix_size_after(lines: [Str]) -> Int {
  session = after(lines)
  prefix_size(session.bot else panic("the bot has been welcomed"), session.rules)
}

expect prefix_size_after([":s 001 bot :Welcome bot!~u@host"]) == 13
expect prefix_size_after([welcome]) == 82

test "the bot's own batch shows its address, unless it's replayed" {
  batch = ":bot!release-announcer@h BATCH +2 draft/multiline #a"
  expect mask_after([welcome, batch]) == "bot!?@?"
  expect prefix_size_after([welcome, batch]) == 88
  expect prefix_size_after([welcome, ":s BATCH +1 chathistory #a", "@batch=1 {batch}"]) == 82
}

test "a value that isn't the bot's address takes no room" {
  long = "x".repeat(99)
  line = each(
    ":s 001 bot :Write to bot@{long}",
    ":s 396 bot :{long} is now your host",
    ":bot CHGHOST u :{long} x",
    ":s 311 bot bot u :{long} x",
    ":s 900 bot bot@{long}",
    ":ann!u@{long} CHGHOST u {long}",
  )

  expect prefix_size_after([welcome, line, ":bot!other@h PRIVMSG #a :hi"]) == 82
}

test "an address that isn't believed is news only if it takes more room" {
  session = after([welcome])
  expect not session.would_learn_from(message.parse(":bot!~0123456789@h PRIVMSG #a :hi"))
  expect session.would_learn_from(message.parse(":bot!~0123456789a@h PRIVMSG #a :hi"))
}

test "an address from before the welcome is read as a reply just after it" {
  addressed = ":s 001 bot :Welcome bot!u@h"
  expect mask_after([":s 396 ann v@h :is now your host", addressed]) == "bot!?@h"
  expect mask_after([":s 396 * cloak :hidden", ":s 396 * h :shown", addressed]) == "bot!u@?"
  expect mask_after([":s 900 * *!u@h bot :logged in", welcome]) == "bot!?@?"

  lacking = each(":s 396 *", ":s 396 * :is now your host", ":s 396 * u@", ":s 900 * *@cloak")
  expect mask_after([lacking, addressed]) == "bot!u@h"
}

test "an early address counts for one welcome, and with no ERROR it's the old connection's" {
  (hidden, addressed) = (":s 396 bot cloak :hidden", ":s 001 bot :Welcome bot!u@h")
  expect mask_after([hidden, addressed, addressed]) == "bot!u@h"
  expect mask_after([addressed, hidden, addressed]) == "bot!u@h"
  expect mask_after([addressed, "ERROR :Bye", hidden, addressed]) == "bot!u@?"

  // A 001 with no nick welcomes nobody.
  expect mask_after(each([hidden, ":s 001 :", addressed], [":s 001 :", hidden, addressed]))
    == "bot!u@?"
}

const motd_end = ":s 376 bot :End of MOTD"

fn is_ready_after(lines: [Str]) -> Bool { after(lines).ready_bot() is not none }

test "the server is ready once a welcome is followed by the end of its greeting" {
  expect is_ready_after([welcome, each(motd_end, ":s 422 bot :No MOTD")])
  expect not is_ready_after([motd_end, welcome, ":s 375 bot :Message of the day"])
  expect not is_ready_after([":s 001 :", motd_end])
}

test "an error or a new welcome ends the connection" {
  expect not is_ready_after([welcome, motd_end, each(welcome, "ERROR :Closing link")])
  expect not is_ready_after([welcome, "ERROR :Closing link", motd_end])
  expect is_ready_after([welcome, motd_end, "ERROR :Closing link", welcome, motd_end])
}

test "history neither starts nor ends a connection" {
  history = ":s BATCH +1 chathistory #a"
  expect is_ready_after([welcome, motd_end, history, "@batch=1 {each(welcome, "ERROR :Bye")}"])
  expect not is_ready_after([welcome, history, "@batch=1 {motd_end}"])
}
