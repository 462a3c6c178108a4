import ./message

const welcome = ":irc.example 001 bot :Welcome"

fn decoded(lines: [Str], shows_tags: Bool = false) -> List<Text> {
  var transcript = Transcript.new(shows_tags)
  for line in lines { transcript.add(message.parse(line)) }
  transcript.finish()
}

test "each kind of speech" {
  expect decoded([
    ":ann!a@h PRIVMSG #a :\u{2}big\u{2}\t\u{3}04,01news",
    ":ann!a@h NOTICE #a :note",
    ":ann!a@h PRIVMSG #a :\u{1}ACTION waves\u{1}",
    ":ann!a@h PRIVMSG #a :\u{1}ACTION was cut of",
    ":ann!a@h PRIVMSG #a :\u{1}VERSION\u{1}",
    ":ann!a@h NOTICE #a :\u{1}PING 1\u{1}",
    "PING :irc.example",
  ])
    == [
      "== #a ==",
      "<ann> big news",
      "-ann- note",
      "* ann waves",
      "* ann was cut of",
      "-- ann sent CTCP VERSION",
      "-- ann sent CTCP reply PING 1",
    ]
}

test "a valid time tag is shown in UTC" {
  expect decoded([
    "@time=2027-01-06T10:00:05.250Z :ann PRIVMSG #a :one",
    "@time=2027-01-06T00:30:00+01:00 :ann PRIVMSG #a :two",
    "@time=noon :ann PRIVMSG #a :three",
  ])[1..] == ["[2027-01-06 10:00:05] <ann> one", "[2027-01-05 23:30:00] <ann> two", "<ann> three"]
}

test "channels are told apart by the server's rules" {
  expect decoded([
    welcome,
    ":irc.example 005 bot STATUSMSG=@ :are supported",
    ":ann PRIVMSG #A[ :one",
    ":ann PRIVMSG #b :two",
    `:ann PRIVMSG @#a{ :three`,
  ]) == ["== #A[ ==", "<ann> one", `<ann to @#a{> three`, "", "== #b ==", "<ann> two"]
}

test "both sides of a private conversation stay together" {
  talk = [":ann!a@h PRIVMSG bot :hi", ":bot!b@h PRIVMSG Ann :hello"]
  expect decoded([welcome][..] + talk) == ["== ann ==", "<ann> hi", "<bot> hello"]
  expect decoded(talk) == ["== ann and bot ==", "<ann> hi", "<bot> hello"]
}

test "a line with no source" {
  expect decoded(["PRIVMSG ann :hi"]) == ["== ann ==", "<me> hi"]
  expect decoded(["NOTICE AUTH :Hold on"]) == ["== server ==", "-server- Hold on"]
}

test "nothing from the log can control the terminal" {
  lines = decoded(["@a=\\n\u{9b} :a\u{1b}nn PRIVMSG #\u{7} :\u{1b}[2J\rx\u{202e}"], true)
  expect lines
    == ["== #\u{fffd} ==", "<a\u{fffd}nn> \u{fffd}[2J\u{fffd}x\u{fffd}  \{\"a\":\"\\n\u{fffd}\"}"]
}

test "what happens in a channel" {
  expect decoded([
    ":ann!a@h JOIN #a account :Ann Example",
    ":ann!a@h TOPIC #a :\u{2}News",
    ":ann!a@h TOPIC #a :",
    ":ann!a@h KICK #a bob :spam",
    ":ann!a@h PART #a",
  ])[1..]
    == [
      "-- ann joined",
      "-- ann set the topic: News",
      "-- ann cleared the topic",
      "-- ann kicked bob (spam)",
      "-- ann left",
    ]
}

test "a nick change or a quit shows where that person still is" {
  expect decoded([
    ":ann JOIN #a",
    ":ann JOIN #b",
    ":bob KICK #b ANN",
    ":ann NICK anna",
    ":anna QUIT :bye",
    ":stranger QUIT",
  ])
    == [
      "== #a ==",
      "-- ann joined",
      "-- ann is now anna",
      "-- anna quit (bye)",
      "",
      "== #b ==",
      "-- ann joined",
      "-- bob kicked ANN",
    ]
}

test "a line that lacks a parameter is refused" {
  line = each("PRIVMSG #a", "NOTICE", "JOIN", "KICK #a", "TOPIC #a", "NICK")
  expect decoded([":ann {line}"]) fails Incomplete {}
}
