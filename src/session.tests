import ./message

const welcome = ":irc.example 001 bot :Welcome to the network"

fn after(lines: [Str]) -> Session {
  var session = Session.new()
  for line in lines { _ = session.learn(message.parse(line)) }
  session
}

// The bot's prefix, with ? for what's unknown.
fn mask_after(lines: [Str]) -> Text {
  bot = after(lines).bot else return "nobody"
  "{bot.name}!{bot.user else "?"}@{bot.host else "?"}"
}

test "the welcome names the bot" {
  expect mask_after([":bot!u@h JOIN #room"]) == "nobody"
  expect mask_after([welcome]) == "bot!?@?"
  expect mask_after([":s 001 bot :Welcome, bot!~u@h"]) == "bot!~u@h"
  expect mask_after([":s 001 bot :Questions go to help@example.org"]) == "bot!?@?"
}

test "the bot's own lines show its address, and other people's don't" {
  expect mask_after([welcome, ":BOT!u@h JOIN #room", ":ann!a@b JOIN #room"]) == "bot!u@h"
  expect mask_after([welcome, ":bot!u@h JOIN #room", ":bot MODE bot +i"]) == "bot!u@h"
  expect mask_after([welcome, ":ann!a@b PRIVMSG bot ::bot!u@h NICK x"]) == "bot!?@?"
}

test "nick changes are followed" {
  expect mask_after([welcome, ":bot!u@h NICK :robot", ":bot!x@y NICK other"]) == "robot!u@h"
  expect mask_after([welcome, ":s 433 bot robot :Nickname is in use"]) == "bot!?@?"
}

test "the bot is recognized by the server's rule for names" {
  rename = `:bot{!u@h NICK robot`
  expect mask_after([":s 001 bot[ :Hi", rename]) == "robot!u@h"
  expect mask_after([":s 001 bot[ :Hi", ":s 005 bot[ CASEMAPPING=ascii", rename]) == "bot[!?@?"
}

test "host changes are followed" {
  join = ":bot!u@h JOIN #room"
  expect mask_after([welcome, join, ":s 396 bot cloak :is now your host"]) == "bot!u@cloak"
  expect mask_after([welcome, join, ":s 396 bot v@cloak :is now your host"]) == "bot!v@cloak"
  expect mask_after([welcome, ":bot!u@h CHGHOST v w", ":ann!a@b CHGHOST c d"]) == "bot!v@w"
  expect mask_after([welcome, join, ":bot!u@h MODE bot :+ix"]) == "bot!u@?"
  expect mask_after([welcome, join, ":bot!u@h MODE #room +x"]) == "bot!u@h"
}

test "replayed history teaches nothing" {
  history = [
    welcome,
    ":s BATCH +1 chathistory #room",
    "@batch=1 :bot!old@old NICK gone",
    "@batch=1 :s BATCH +2 draft/multiline #room",
    "@batch=2 :bot!old@old PRIVMSG #room :hi",
    "@batch=1 :s BATCH -2",
    ":s BATCH -1",
  ]

  expect mask_after(history) == "bot!?@?"
  live = [":s BATCH +1 labeled-response", "@batch=1 :bot!u@h NICK robot"]
  expect mask_after(history[..] + live) == "robot!u@h"
}

test "a new connection starts afresh" {
  first = [welcome, ":s 005 bot LINELEN=1024 :are supported", ":bot!u@h JOIN #room"]
  expect after(first).rules.line_limit == 1024
  expect after(first[..] + [welcome]) == after([welcome])
}

test "a bad token is reported, and the ones beside it still count" {
  var session = after([welcome])
  line = message.parse(":s 005 LINELEN USERLEN=many :LINELEN=600")
  expect session.learn(line) == ["USERLEN=many"]
  expect session.rules == Rules { line_limit: 600 }
}

expect prefix_size(Source.parse("bot!~u@host"), Rules {}) == 13
expect prefix_size(Source.parse("bot"), Rules {}) == 82
