// What the commands learn from a session, and the room that they keep for the bot's prefix.
import server/scenarios { CommandResult, run_command }
import /src/main {
  addressed_welcome, entry, expect_encode, expect_live, expect_status, log_of, long_host, motd_end,
  release_news, with_tool,
}

test "status shows what was learned" with scenarios {
  expected = """
    nick: herald
    user: ~b
    host: example.org
    prefix: 23 bytes
    line limit: 100 bytes
    case mapping: rfc1459
    PRIVMSG recipients: 2
    NOTICE recipients: unlimited

    """

  with_tool(() => {
    expect run_command("status session") == CommandResult { stdout: expected }
  })
}

test "status shows the tokens that override others, and doubts a malformed host" with scenarios {
  log = log_of([
    ":s 396 * @h.example :is now your host",
    addressed_welcome,
    ":s 005 bot TARGMAX=PRIVMSG:4,NOTICE: MAXTARGETS=9 UTF8MAPPING=rfc8265 CASEMAPPING=ascii "
      + "LINELEN=x :are supported",
    ":s 396 bot :is now your host",
  ])

  expected = """
    nick: bot
    user: ~bot
    host: unknown
    prefix: 75 bytes
    line limit: 512 bytes
    case mapping: rfc8265
    PRIVMSG recipients: 4
    NOTICE recipients: unlimited

    """

  with_tool(() => {
    expect run_command("status -", input: log) == CommandResult {
      stdout: expected,
      stderr: "linebudget: -:3: ignored LINELEN=x, whose value isn't understood\n",
    }
  })
}

test "lines leave room for a host that only a reply shows" with scenarios {
  log = log_of([
    addressed_welcome,
    ":s 005 bot LINELEN=160 :are supported",
    ":s 311 bot bot ~bot {long_host} * :A bot",
  ])

  expect_encode(
    log,
    [entry(["#a"], release_news)],
    [
      "PRIVMSG #a :Version 2.0 is out, with faster builds, smaller downloads, a new theme ",
      "PRIVMSG #a :and many fixes.",
    ],
  )
}

test "a reply makes each part that differs unknown" with scenarios {
  lines: List<Text> = [
    addressed_welcome,
    ":s 352 bot #a news h.example s BOT H :0 A bot",
    ":s 900 bot bot!~bot@user/bot bot :You are now logged in",
  ]

  expect_status(lines, user: "unknown", host: "unknown", prefix: 82)
}

test "a reply that agrees, is about someone else or lacks a field changes nothing" with scenarios {
  lines: List<Text> = [
    addressed_welcome,
    ":s 311 bot bot ~bot h.example * :A bot",
    ":s 311 bot ann ann a.example * :Ann",
    ":s 352 bot #a bot b.example s ann H :0 Ann",
    ":s 302 bot :",
    ":s 311 bot bot",
  ]

  expect_status(lines, user: "~bot", host: "h.example", prefix: 20)
}

test "a host that a reply shows has room, though it's over the server's limit" with scenarios {
  lines: List<Text> = [
    addressed_welcome,
    ":s 005 bot HOSTLEN=10 :are supported",
    ":s 302 bot :ann=+ann@a.very.long.host.example.org Bot*=-~bot@2001:db8::1234:5678",
  ]

  expect_status(lines, user: "~bot", host: "unknown", prefix: 30)
}

test "lines leave room for a host that only the bot's own batch shows" with scenarios {
  log = log_of([
    addressed_welcome,
    ":s 005 bot LINELEN=140 :are supported",
    ":bot!~bot@{long_host} BATCH {each("+1 draft/multiline #a", "-1")}",
  ])

  expect_encode(
    log,
    [entry(["#a"], release_news)],
    [
      "PRIVMSG #a :Version 2.0 is out, with faster builds, smaller ",
      "PRIVMSG #a :downloads, a new theme and many fixes.",
    ],
  )
}

test "doubt about a long user name leaves room for it" with scenarios {
  lines: List<Text> = [
    ":s 001 bot :Welcome",
    ":bot!release-announcer@h.example JOIN #a",
    ":bot!~bot@h.example PRIVMSG #a :old news",
  ]

  expect_status(lines, user: "unknown", host: "h.example", prefix: 33)
}

test "no room is kept for what an earlier connection or history showed" with scenarios {
  lines: List<Text> = [
    ":s 001 bot :Welcome bot!release-announcer@h.example",
    ":s 001 bot :Welcome back",
    ":s BATCH +1 chathistory #a",
    "@batch=1 :bot!release-announcer@h.example PRIVMSG #a :old news",
    ":s BATCH -1",
    ":s 311 bot bot ~bot h.example * :A bot",
  ]

  expect_status(lines, user: "unknown", host: "unknown", prefix: 82)
}

test "a host that's shown before the welcome counts, though a limit doesn't" with scenarios {
  lines: List<Text> = [
    ":s 005 * LINELEN=300 :are supported",
    ":s 396 * {long_host} :is now your host",
    addressed_welcome,
    ":s 005 bot HOSTLEN=20 :are supported",
  ]

  expect_status(lines, user: "~bot", host: "unknown", prefix: 41)
}

test "a login between two connections counts for the second" with scenarios {
  input: List<Text> = [
    addressed_welcome,
    motd_end,
    "ERROR :Closing link",
    entry(["#a"], release_news),
    ":s 900 * *!~bot@{long_host} bot :You are now logged in",
    addressed_welcome,
    ":s 005 bot LINELEN=140 :are supported",
    motd_end,
    ":bot!~bot@{long_host} JOIN #a",
    entry(["#a"], release_news),
  ]

  expect_live("--interval 0", input, [
    "PRIVMSG #a :Version 2.0 is out, with faster builds, smaller ",
    "PRIVMSG #a :downloads, a new theme and many fixes.",
    "PRIVMSG #a :Version 2.0 is out, with faster builds, smaller downloads, a new theme and many ",
    "PRIVMSG #a :fixes.",
  ])
}

test "an error discards an early host, and one that agrees leaves no doubt" with scenarios {
  lines: List<Text> = [
    addressed_welcome,
    "ERROR :Closing link",
    ":s 396 bot {long_host} :is now your host",
    "ERROR :Registration timed out",
    ":s 900 bot bot!~bot@h.example bot :You are now logged in",
    addressed_welcome,
  ]

  expect_status(lines, user: "~bot", host: "h.example", prefix: 20)
}
