// These tests run the real main on a simulated machine.
import server/scenarios { CommandResult, run_command, start_command }
import ./client { Atom }
import ./network { Connection, Event, LineLimit, MaxTargets, Network, Nick, Step }

const session_log = """
  :irc.example 001 bot :Welcome to the network
  :irc.example 005 bot LINELEN=100 TARGMAX=PRIVMSG:2,NOTICE: :are supported
  :bot!~b@example.org NICK :herald

  """

const addressed_welcome = ":s 001 bot :Welcome bot!~bot@h.example"
const motd_end = ":s 376 bot :End of MOTD"
const long_host = "project/example/bots/announcer"

const hello = `{"to": ["#a"], "text": "hello"}`

const release_news =
  "Version 2.0 is out, with faster builds, smaller downloads, a new theme and many fixes."

fn log_of(lines: [Text]) -> Text { lines.map(line => "{line}\r\n").join("") }

// An announcement's line of JSON.
fn entry(take to: List<Text>, text: Str, label: Str = "") -> Text {
  json.encode(Announcement { to, text, label })
}

// Plays the scene on a machine whose file `session` has this log.
fn with_session(log: Str, scene: fn()) {
  scenarios.run(main, autostart: false, files: [("session", log)], scene)
}

fn with_tool(scene: fn()) { with_session(session_log, scene) }

// Gives `check` what encode and live make of one queue, under the limits in these tokens. It tries
// live with and without a pace, and with the queue before and after the greeting.
fn with_both_results(queue: [u8], tokens: Str, check: fn(CommandResult, CommandResult)) {
  greeting = log_of([addressed_welcome, ":s 005 bot {tokens} :are supported", motd_end])
  (before, after) = if each(true, false) { (greeting[..], "") } else { ("", greeting[..]) }
  pace = each("", "--interval 0")

  // Blank lines stand in for the greeting, so that each entry has one line number in both.
  blanks = "\n".repeat(before.count("\n"))
  with_session(
    greeting,
    () => check(
      run_command("encode session", input: concat([blanks, queue])),
      run_command("live {pace}", input: concat([before, queue, after])),
    ),
  )
}

// Expects what status prints for a session that leaves the nick and the rules as they were.
fn expect_status(lines: [Text], user: Str, host: Str, prefix: Int) {
  expected = "nick: bot\nuser: {user}\nhost: {host}\nprefix: {prefix} bytes\n"
    + "line limit: 512 bytes\ncase mapping: rfc1459\nPRIVMSG recipients: 1\nNOTICE recipients: 1\n"

  with_tool(() => {
    expect run_command("status -", input: log_of(lines)) == CommandResult { stdout: expected }
  })
}

fn expect_encode(session: Str, queue: [Text], output: [Text]) {
  with_session(session, () => {
    expect run_command("encode session", input: log_of(queue))
      == CommandResult { stdout: log_of(output) }
  })
}

fn expect_live(options: Str, input: [Text], output: [Text], reports: [Text] = []) {
  with_tool(() => {
    expect run_command("live {options}", input: log_of(input)) == CommandResult {
      exit_code: if reports.is_empty() { 0 } else { 1 },
      stdout: log_of(output),
      stderr: reports.map(report => "linebudget: -:{report}\n").join(""),
    }
  })
}

// Expects these lines, and these reasons for refusals, from both encode and live.
fn expect_both(tokens: Str, queue: [Text], output: [Text], reasons: [Text] = []) {
  with_both_results(log_of(queue), tokens, (encoded, live) => {
    expect live == encoded and encoded.stdout == log_of(output)
    expect encoded.exit_code == if reasons.is_empty() { 0 } else { 1 }
    expect encoded.stderr.lines().map(line => copy (line.cut_text(": not sent: ").1 else line))
      == reasons
  })
}

test "status shows what was learned" with scenarios {
  expected = """
    nick: herald
    user: ~b
    host: example.org
    prefix: 23 bytes
    line limit: 100 bytes
    case mapping: rfc1459
    PRIVMSG recipients: 2
    NOTICE recipients: unlimited

    """

  with_tool(() => {
    expect run_command("status session") == CommandResult { stdout: expected }
  })
}

test "what can't be understood in a session is reported and passed over" with scenarios {
  with_tool(() => {
    result = run_command("status -", input: ":s 001 bot :Hi\r\n\r\n???\r\n:s 005 bot LINELEN=x\r\n")
    expect result.exit_code == 0 and result.stdout.contains("line limit: 512 bytes")
    expect result.stderr.lines() == [
      "linebudget: -:3: ignored a line that isn't an IRC message",
      "linebudget: -:4: ignored LINELEN=x, whose value isn't understood",
    ]
  })
}

test "a session that's cut off in the bot's new host is refused" with scenarios {
  with_tool(() => {
    scenarios.write_file("cut", "{addressed_welcome}\r\n:s 396 bot proj")
    expect run_command(each("encode cut", "status cut"), input: hello) == CommandResult {
      exit_code: 2,
      stderr: "linebudget: cut:2: the last line has no ending, and may be cut short\n",
    }
  })
}

test "a cut line that's someone else's is passed over, and decode reads any" with scenarios {
  log = "{addressed_welcome}\r\n:ann!ann@a.example PRIVMSG #a :any ne"
  with_tool(() => {
    scenarios.write_file("cut", log)
    expect run_command("encode cut", input: hello)
      == CommandResult { stdout: "PRIVMSG #a :hello\r\n" }
    expect run_command("decode", input: "{log}\r\n:bot!~bot@h.ex JOIN #a")
      == CommandResult { stdout: "== #a ==\n<ann> any ne\n-- bot joined\n" }
  })
}

test "a byte-order mark, and a missing ending that can't matter, are passed over" with scenarios {
  with_tool(() => {
    expect run_command("status -", input: "\u{feff}{session_log}PING :irc.exa")
      == run_command("status session")
  })
}

test "wherever a session is cut, it's refused unless the cut line changes nothing" (
  first: Connection,
  steps: List<Step>,
  last: Event,
  missing: u8,
) with scenarios {
  var real = Network {}
  var lines = real.run_session(first, steps + [:live(last)])
  unfinished = lines.pop() else panic("a connection has several lines")
  whole = log_of(lines)
  cut = whole + unfinished.first_bytes(unfinished.size - Int(missing) % unfinished.size)
  with_tool(() => {
    without = run_command("status -", input: whole)
    ended = run_command("status -", input: "{cut}\r\n")
    is_change_shown = ended.stdout != without.stdout

    command = each("status -", "encode - queue")
    scenarios.write_file("queue", hello)
    result = run_command(command, input: cut)
    if result.stderr.contains("cut short") {
      expect result.exit_code == 2 and result.stdout == ""
      expect result.stderr.starts_with("linebudget: -:{lines.size + 1}: ")

      // A greeting can also change a rule that status doesn't show.
      expect is_change_shown or unfinished.starts_with(":s 00")
    } else {
      expect not is_change_shown
      expect result == run_command(command, input: "{cut}\r\n")
    }
  })
}

test "nick changes are followed in a log whose lines end in CR CR LF" with scenarios {
  log = ":s 001 bot :Hi\r\r\n:bot!u@h NICK :b2\r\r\n:b2!u@h NICK :herald\r\r\n"
  with_tool(() => {
    expect run_command("status -", input: log).stdout.starts_with("nick: herald\n")
  })
}

test "how a log's lines end makes no difference" (first: Connection, steps: List<Step>)
    with scenarios {
  var real = Network {}
  lines = real.run_session(first, steps)
  command = each("status -", "decode")
  other = log_of(lines).replace("\r\n", each("\n", "\r\r\n"))
  with_tool(() => {
    expect run_command(command, input: other) == run_command(command, input: log_of(lines))
  })
}

test "a session has to exist and have a welcome" with scenarios {
  with_tool(() => {
    expect run_command("status x")
      == CommandResult { exit_code: 2, stderr: "linebudget: \"x\": no such file or folder\n" }
    expect run_command("status -", input: "PING :s\r\n") == CommandResult {
      exit_code: 2,
      stderr: "linebudget: the session has no welcome (001), so the bot's name is unknown\n",
    }
  })
}

test "encode follows the session's nick and limits" with scenarios {
  text = "\u{2}The quick brown fox jumps over the lazy dog, then naps in the sun"
  expect_encode(
    session_log,
    [entry(["#a", "#A", "ann", "bob"], text)],
    [
      "PRIVMSG #a,ann :\u{2}The quick brown fox jumps over the lazy dog, then naps in ",
      "PRIVMSG #a,ann :\u{2}the sun",
      "PRIVMSG bob :\u{2}The quick brown fox jumps over the lazy dog, then naps in ",
      "PRIVMSG bob :\u{2}the sun",
    ],
  )
}

test "whatever the session, a queue reaches just its recipients, whole and once" (
  first: Connection,
  line_limit: LineLimit,
  max_targets: MaxTargets,
  steps: List<Step>,
  to: List<Nick>,
  atoms: List<Atom>,
) with scenarios {
  var real = Network {}
  log = real.run_session(first, [Step.live(:set_limits(line_limit, max_targets))] + steps)

  // The second announcement has no spaces, so it fills its lines to the last byte.
  queue: List<(List<Nick>, Text)> = [
    (to + [:short], client.message_of(atoms) + "!"),
    ([Nick.long, :brace, :upper], "x".repeat(600)),
  ]

  entries = queue.map(((nicks, text)) => entry(nicks.map(nick => nick.text), text))

  with_session(log_of(log), () => {
    result = run_command("encode session", input: entries.join("\n"))
    expect result.exit_code == 0 and result.stderr == ""
    for nick in Nick.all {
      expect client.shows_whole(real.relay(result.stdout, nick), real.meant_for(queue, nick))
    }
  })
}

test "each reason for a refusal is reported, with the queue's name" with scenarios {
  long_name = "n".repeat(70)
  queue = [
    entry([], "hi"),
    entry(["#a"], " \n\u{2}"),
    entry(["#a", long_name], "hi"),
    entry(["#a"], "hi", label: "\r\nQUIT :"),
  ]

  with_tool(() => {
    scenarios.write_file("queue", queue.join("\n"))
    result = run_command("encode session queue")
    expect result.exit_code == 1 and result.stdout == ""
    expect result.stderr.lines() == [
      "linebudget: queue:1: not sent: there are no recipients",
      "linebudget: queue:2: not sent: there's no text to show",
      "linebudget: queue:3: not sent: a line to {long_name} has no room for the text",
      "linebudget: queue:4: not sent: a label can't have a line break, a NUL or the CTCP byte",
    ]
  })
}

test "neither a server nor a queue can control the terminal through a warning" with scenarios {
  control = each("\u{1b}[2J", "\u{9b}2J", "\u{202e}", "\u{7f}")
  log = ":s 001 bot :Hi\n:s 005 bot LINELEN={control}\n"
  queue = [entry([",{control}"], "hi"), "\{{json.quote(control)}: 1}"]

  with_tool(() => {
    scenarios.write_file("hostile", log)
    warnings = run_command("encode hostile", input: queue.join("\n")).stderr
    expect warnings.lines().size == 3 and not warnings.contains(control.first_chars(1))
  })
}

test "a refused announcement sends nothing, and the others go out" with scenarios {
  queue = [
    entry(["#a", "b\r\nQUIT"], "one"),
    "",
    `{"to": ["#a"], "text": "two", "knid": "notice"}`,
    `{"to": ["#a"]`,
    `{"to": ["#a"], "text": "three", "kind": "notice"}`,
  ].join("\n")

  with_tool(() => {
    result = run_command("encode session -", input: queue)
    expect result.exit_code == 1 and result.stdout == "NOTICE #a :three\r\n"
    expect result.stderr.lines() == [
      `linebudget: -:1: not sent: "b\r\nQUIT" can't be a recipient's name`,
      "linebudget: -:3: not sent: knid isn't allowed here. Did you mean kind?",
      "linebudget: -:4: not sent: must be JSON, but ends too soon",
    ]
  })
}

test "the session and the queue can't both be standard input" with scenarios {
  with_tool(() => {
    result = run_command(each("encode -", "encode - -"), input: session_log)
    expect result.exit_code == 2 and result.stderr.contains("only one input can be standard input")
  })
}

test "decode reports a broken line, and shows the rest" with scenarios {
  log = "@id=a\\sb :ann!a@h PRIVMSG #a :hi\r\n:ann!a@h PRIVMSG #a\r\n"
  with_tool(() => {
    expect run_command("decode", input: log) == CommandResult {
      exit_code: 1,
      stdout: "== #a ==\n<ann> hi\n",
      stderr: "linebudget: -:2: ignored a line that isn't an IRC message\n",
    }

    expect run_command("decode --tags -", input: log).stdout.contains(`<ann> hi  {"id":"a b"}`)
    expect run_command("decode session") == CommandResult {}
  })
}

test "decode reads what encode writes" with scenarios {
  queue = `{"to": ["#a", "ann"], "text": "\u0002waves", "kind": "action"}`
  with_tool(() => {
    lines = run_command("encode session", input: queue).stdout
    expect run_command("decode", input: session_log + lines)
      == CommandResult { stdout: "== #a ==\n* herald waves\n\n== ann ==\n* herald waves\n" }
  })
}

const latin1_cafe: List<u8> = concat(["caf", [0xe9]])

test "a stranger whose nick is the bot's in Latin-1 isn't taken for the bot" with scenarios {
  mapping = each("ascii", "rfc1459", "rfc1459-strict", "rfc8265")
  greeting = ":s 001 café :Welcome café!~bot@h.example\r\n:s 005 café CASEMAPPING={mapping}\r\n"
  with_tool(() => {
    expect run_command("status -", input: concat([greeting, ":", latin1_cafe, "!u@h NICK x\r\n"]))
      == run_command("status -", input: greeting)
  })
}

test "a channel in Latin-1 isn't the one in UTF-8, whatever is said in either" with scenarios {
  log = concat([
    ":ann PRIVMSG #café :one\r\n",
    concat([":ann PRIVMSG #", latin1_cafe, " :two\r\n"]),
    concat([":ann PRIVMSG #café :", latin1_cafe, "\r\n"]),
  ])

  with_tool(() => {
    expect run_command("decode", input: log)
      == CommandResult { stdout: "== #café ==\n<ann> one\n<ann> café\n\n== #café ==\n<ann> two\n" }
  })
}

// Letters with the same number are one letter, under that column's rule.
table Letter   | bytes: [u8] | shown: Str | by_ascii: Int | by_unicode: Int {
  plain        | "e"         | "e"        | 0             | 0
  plain_upper  | "E"         | "E"        | 0             | 0
  utf8         | "é"         | "é"        | 1             | 1
  utf8_upper   | "É"         | "É"        | 2             | 1
  latin1       | [0xe9]      | "é"        | 3             | 3
  latin1_upper | [0xc9]      | "É"        | 4             | 3
  other_latin1 | [0xff]      | "ÿ"        | 5             | 5
  replacement  | "\u{fffd}"  | "\u{fffd}" | 6             | 6
}

// Two names of one length, a letter of each at a time.
type Spellings = List<(Letter, Letter)> where 1 <= it.size <= 3

test "two names are one only if the server says so, however they're encoded" (
  letters: Spellings,
  said: Letter,
) with scenarios {
  mapping = each("ascii", "rfc1459", "rfc1459-strict", "rfc8265")
  is_same = letters.all(((a, b)) => {
    if mapping == "rfc8265" { a.by_unicode == b.by_unicode } else { a.by_ascii == b.by_ascii }
  })

  first = concat(letters.map(pair => pair.0.bytes))
  second = concat(letters.map(pair => pair.1.bytes))
  first_shown = letters.map(pair => pair.0.shown).join("")
  second_shown = letters.map(pair => pair.1.shown).join("")
  log = concat([
    concat([":s 001 ", first, " :Hi\r\n:s 005 * CASEMAPPING={mapping}\r\n"]),
    concat([":ann PRIVMSG #", first, " :one\r\n"]),
    concat([":ann PRIVMSG #", second, " :", said.bytes, "\r\n"]),
    concat([":", second, "!u@h NICK x :", said.bytes, "\r\n"]),
  ])

  with_tool(() => {
    expect run_command("status -", input: log).stdout.lines()[0]
      == "nick: {if is_same { "x" } else { first_shown }}"

    heading = if is_same { "" } else { "\n== #{second_shown} ==\n" }
    expect run_command("decode", input: log).stdout
      == "== #{first_shown} ==\n<ann> one\n{heading}<ann> {said.shown}\n"
  })
}

test "a Latin-1 name is shown as text, and takes the bytes that it has" with scenarios {
  name = latin1_cafe
  log = concat([":s 001 ", name, " :Welcome ", name, "!", name, "@", name, "\r\n"])
  with_tool(() => {
    expect run_command("status -", input: log).stdout
      .starts_with("nick: café\nuser: café\nhost: café\nprefix: 16 bytes\n")
  })
}

test "lines leave room for a host that only a reply shows" with scenarios {
  log = log_of([
    addressed_welcome,
    ":s 005 bot LINELEN=160 :are supported",
    ":s 311 bot bot ~bot {long_host} * :A bot",
  ])

  expect_encode(
    log,
    [entry(["#a"], release_news)],
    [
      "PRIVMSG #a :Version 2.0 is out, with faster builds, smaller downloads, a new theme ",
      "PRIVMSG #a :and many fixes.",
    ],
  )
}

test "a reply makes each part that differs unknown" with scenarios {
  lines: List<Text> = [
    addressed_welcome,
    ":s 352 bot #a news h.example s BOT H :0 A bot",
    ":s 900 bot bot!~bot@user/bot bot :You are now logged in",
  ]

  expect_status(lines, user: "unknown", host: "unknown", prefix: 82)
}

test "a reply that agrees, is about someone else or lacks a field changes nothing" with scenarios {
  lines: List<Text> = [
    addressed_welcome,
    ":s 311 bot bot ~bot h.example * :A bot",
    ":s 311 bot ann ann a.example * :Ann",
    ":s 352 bot #a bot b.example s ann H :0 Ann",
    ":s 302 bot :",
    ":s 311 bot bot",
  ]

  expect_status(lines, user: "~bot", host: "h.example", prefix: 20)
}

test "doubt about a long user name leaves room for it" with scenarios {
  lines: List<Text> = [
    ":s 001 bot :Welcome",
    ":bot!release-announcer@h.example JOIN #a",
    ":bot!~bot@h.example PRIVMSG #a :old news",
  ]

  expect_status(lines, user: "unknown", host: "h.example", prefix: 33)
}

test "a host that a reply shows has room, though it's over the server's limit" with scenarios {
  lines: List<Text> = [
    addressed_welcome,
    ":s 005 bot HOSTLEN=10 :are supported",
    ":s 302 bot :ann=+ann@a.very.long.host.example.org Bot*=-~bot@2001:db8::1234:5678",
  ]

  expect_status(lines, user: "~bot", host: "unknown", prefix: 30)
}

test "no room is kept for what an earlier connection or history showed" with scenarios {
  lines: List<Text> = [
    ":s 001 bot :Welcome bot!release-announcer@h.example",
    ":s 001 bot :Welcome back",
    ":s BATCH +1 chathistory #a",
    "@batch=1 :bot!release-announcer@h.example PRIVMSG #a :old news",
    ":s BATCH -1",
    ":s 311 bot bot ~bot h.example * :A bot",
  ]

  expect_status(lines, user: "unknown", host: "unknown", prefix: 82)
}

test "live holds announcements until the greeting has given the rules" with scenarios {
  input: List<Text> = [
    entry(["ann[", `ann{`, "#a", "#A"], "Back online"),
    addressed_welcome,
    ":s 005 bot CASEMAPPING=ascii TARGMAX=PRIVMSG:2 :are supported",
    motd_end,
    `  {"to": ["#a"], "kind": "action", "text": "waves"}`,
  ]

  expect_live("--interval 0", input, [
    `PRIVMSG ann[,ann{ :Back online`,
    "PRIVMSG #a :Back online",
    "PRIVMSG #a :\u{1}ACTION waves\u{1}",
  ])
}

test "live sends what may go before it acts on the next line" with scenarios {
  input: List<Text> = [
    addressed_welcome,
    ":s 005 bot LINELEN=100 :are supported",
    ":s 422 bot :No MOTD",
    entry(["#a"], release_news),
    ":bot!~bot@h.example NICK release-announcer",
    entry(["#a"], release_news),
  ]

  expect_live("--interval 0", input, [
    "PRIVMSG #a :Version 2.0 is out, with faster builds, smaller downloads, a new ",
    "PRIVMSG #a :theme and many fixes.",
    "PRIVMSG #a :Version 2.0 is out, with faster builds, smaller ",
    "PRIVMSG #a :downloads, a new theme and many fixes.",
  ])
}

test "live splits what's waiting again after a host change" with scenarios {
  text = "Version 2.0 is out, with \u{2}faster builds, smaller downloads, a new theme, "
    + "better search and clearer errors\u{2} as well as many fixes for old bugs."
  input: List<Text> = [
    addressed_welcome,
    ":s 005 bot LINELEN=110 :are supported",
    motd_end,
    entry(["#a"], text),
    ":s 396 bot {long_host} :is now your host",
  ]

  expect_live("--burst 1 --interval 1000", input, [
    "PRIVMSG #a :Version 2.0 is out, with \u{2}faster builds, smaller downloads, a new theme, ",
    "PRIVMSG #a :\u{2}better search and clearer errors\u{2} as well as many ",
    "PRIVMSG #a :fixes for old bugs.",
  ])
}

test "live groups what's waiting again when fewer recipients are allowed" with scenarios {
  input: List<Text> = [
    addressed_welcome,
    ":s 005 bot TARGMAX=NOTICE:3 :are supported",
    motd_end,
    `{"to": ["#a", "#b", "#c", "#d"], "kind": "notice", "text": "one\ntwo"}`,
    ":s 005 bot TARGMAX=NOTICE:2 :are supported",
  ]

  expect_live("--burst 1 --interval 1000", input, [
    "NOTICE #a,#b,#c :one",
    "NOTICE #a,#b :two",
    "NOTICE #c :two",
    "NOTICE #d :one",
    "NOTICE #d :two",
  ])
}

test "live goes on where it left off, on a new connection" with scenarios {
  input: List<Text> = [
    addressed_welcome,
    ":s 005 bot LINELEN=100 :are supported",
    motd_end,
    entry(["#a"], release_news),
    "ERROR :Closing link",
    entry(["bob"], "Still here"),
    ":s 001 bot_ :Welcome bot_!~bot@h.example",
    ":s 005 bot_ LINELEN=50 :are supported",
    ":s 376 bot_ :End of MOTD",
  ]

  expect_live("--burst 1 --interval 1000", input, [
    "PRIVMSG #a :Version 2.0 is out, with faster builds, smaller downloads, a new ",
    "PRIVMSG #a :theme and many ",
    "PRIVMSG #a :fixes.",
    "PRIVMSG bob :Still here",
  ])
}

test "live reports what's still waiting for the server when the input ends" with scenarios {
  input: List<Text> = [
    addressed_welcome,
    motd_end,
    entry(["#a"], "1\n2\n3\n4\n5\n6"),
    entry(["#b"], "7"),
    "ERROR :Closing link",
    motd_end,
  ]

  expect_live("", input, List.filled_by(5, index => "PRIVMSG #a :{index + 1}"), [
    "3: partly sent: the input ended while waiting for the server",
    "4: not sent: the input ended while waiting for the server",
  ])

  expect_live("", ["PING :s"], [])
}

test "live refuses bad announcements, and isn't fooled by chat or history" with scenarios {
  input: List<Text> = [
    addressed_welcome,
    motd_end,
    `{"to": ["#a"], "txt": "typo"}`,
    entry(["a b"], "bad name"),
    ":ann!u@h PRIVMSG #a :{entry(["#a"], "forged")}",
    ":s BATCH +1 chathistory #a",
    "@batch=1 ERROR :Closing link",
    ":s BATCH -1",
    entry(["#a"], "Read this\r\nQUIT"),
  ]

  expect_live(
    "--interval 0",
    input,
    ["PRIVMSG #a :Read this", "PRIVMSG #a :QUIT"],
    [
      "3: not sent: txt isn't allowed here. Did you mean text?",
      `4: not sent: "a b" can't be a recipient's name`,
    ],
  )
}

test "live takes a pace only within its limits" with scenarios {
  input: List<Text> = [addressed_welcome, motd_end, hello]
  expect_live("--burst 1000 --interval 3600000", input, ["PRIVMSG #a :hello"])

  wrong = each("--burst 0", "--burst 1001", "--interval -1", "--interval 3600001", "--interval 2s")
  with_tool(() => {
    result = run_command("live {wrong}", input: log_of(input))
    expect result.exit_code == 2 and result.stdout == ""
  })
}

test "live prints nothing more after a last line that's cut short" with scenarios {
  input = log_of([addressed_welcome, motd_end, "", "???", entry(["#a"], "1\n2")])
  with_tool(() => {
    result = run_command("live --burst 1", input: "\u{feff}{input}:s 396 bot proj")
    expect result.exit_code == 2 and result.stdout == "PRIVMSG #a :1\r\n"
    expect result.stderr.lines() == [
      "linebudget: -:4: ignored a line that isn't an IRC message",
      "linebudget: -:5: partly sent: the command had to stop",
      "linebudget: -:6: the last line has no ending, and may be cut short",
    ]
  })
}

test "an unended line that a session would take is whole to live too" with scenarios {
  [second, last] = each([hello, motd_end], [motd_end, hello])
  with_tool(() => {
    expect run_command("live", input: log_of([addressed_welcome, second]) + last)
      == CommandResult { stdout: "PRIVMSG #a :hello\r\n" }
  })
}

test "live keeps its default pace while it reads, and exits after its last line" with scenarios {
  with_tool(() => {
    live = start_command("live")
    live.type_text(log_of([addressed_welcome, motd_end, entry(["#a"], "x\n".repeat(8))]))
    scenarios.wait(1990ms)
    expect live.stdout().lines().size == 5

    // Half of a line holds nothing up, and isn't lost.
    live.type_text("ERROR :Clos")
    scenarios.wait(20ms)
    expect live.stdout().lines().size == 6
    live.type_text("ing link\r\n")
    scenarios.wait(2s)
    expect live.stdout().lines().size == 6

    live.type_text(log_of([addressed_welcome, motd_end]))
    live.close_input()
    scenarios.wait(1980ms)
    expect live.stdout().lines().size == 7 and live.exit_code() is none
    expect live.wait_for_exit(20ms) == 0 and live.stdout().lines().size == 8
  })
}

test "if live can't print, it reports the line that was lost and all after it" with scenarios {
  with_tool(() => {
    live = start_command("live --burst 1")
    live.type_text(log_of([addressed_welcome, motd_end, entry(["#a"], "1\n2"), hello]))
    scenarios.wait(1s)
    live.close_output()
    expect live.wait_for_exit(2s) == 2
    expect live.stderr().lines()[..2] == [
      "linebudget: -:3: partly sent: the command had to stop",
      "linebudget: -:4: not sent: the command had to stop",
    ]
  })
}

test "a label begins every line, and an empty one is the same as none" with scenarios {
  queue = [entry(["#a"], release_news, label: "[release] "), entry(["#a"], release_news, label: "")]
  expect_both("LINELEN=100", queue, [
    "PRIVMSG #a :[release] Version 2.0 is out, with faster builds, smaller ",
    "PRIVMSG #a :[release] downloads, a new theme and many fixes.",
    "PRIVMSG #a :Version 2.0 is out, with faster builds, smaller downloads, a new ",
    "PRIVMSG #a :theme and many fixes.",
  ])
}

test "a label is sent as it was given, in each kind of announcement" with scenarios {
  queue: List<Text> = [
    `{"to": ["#a"], "kind": "action", "label": "[CI] ", "text": "builds\n\n  \ntests"}`,
    `{"to": ["bob"], "kind": "notice", "label": "\u0002\u000303[CI]\u000f ", `
      + `"text": "built\ntested"}`,
    `{"to": ["#a"], "label": ">", "text": "quoted"}`,
  ]

  expect_both("LINELEN=512", queue, [
    "PRIVMSG #a :\u{1}ACTION [CI] builds\u{1}",
    "PRIVMSG #a :\u{1}ACTION [CI] tests\u{1}",
    "NOTICE bob :\u{2}\u{3}03[CI]\u{f} built",
    "NOTICE bob :\u{2}\u{3}03[CI]\u{f} tested",
    "PRIVMSG #a :>quoted",
  ])
}

test "recipients are grouped in the room that a label leaves" with scenarios {
  queue = [
    entry(["#a", "#b", "#A", "#c", "#d"], "Open", label: "[café] "),
    entry(["#a", "#b", "#c", "#d"], "Open"),
  ]

  expect_both("LINELEN=87 TARGMAX=PRIVMSG:4", queue, [
    "PRIVMSG #a,#b :[café] Open",
    "PRIVMSG #c,#d :[café] Open",
    "PRIVMSG #a,#b,#c,#d :Open",
  ])
}

test "a label has to be a string, leave room and come with text" with scenarios {
  queue: List<Text> = [
    `{"to": ["#a"], "label": "[release announcements] ", "text": "no room"}`,
    `{"to": ["#a"], "label": "[CI] ", "text": " \n"}`,
    `{"to": ["#a"], "label": 7, "text": "not a string"}`,
    `{"to": ["#a"], "label": null, "text": "not a string"}`,
    `{"to": ["#a"], "text": null}`,
    `{"to": ["#a"], "label": "[CI] ", "text": "ok"}`,
  ]

  expect_both(
    "LINELEN=58",
    queue,
    ["PRIVMSG #a :[CI] ok"],
    [
      "a line to #a has no room for the text",
      "there's no text to show",
      `"label": must be a string`,
      `"label": is null`,
      `"text": is null`,
    ],
  )
}

test "live keeps the label when it splits the rest again" with scenarios {
  text = "Version 2.0 is out, with \u{2}faster builds, smaller downloads, a new theme, "
    + "better search and clearer errors\u{2} as well as many fixes."
  input: List<Text> = [
    addressed_welcome,
    ":s 005 bot LINELEN=110 :are supported",
    motd_end,
    entry(["#a"], text, label: "[release] "),
    ":s 396 bot {long_host} :is now your host",
  ]

  expect_live("--burst 1 --interval 1000", input, [
    "PRIVMSG #a :[release] Version 2.0 is out, with \u{2}faster builds, smaller downloads, a new ",
    "PRIVMSG #a :[release] \u{2}theme, better search and clearer errors\u{2} as ",
    "PRIVMSG #a :[release] well as many fixes.",
  ])
}

test "live drops the rest if its label leaves it no room" with scenarios {
  input: List<Text> = [
    addressed_welcome,
    motd_end,
    entry(["#a"], "one\ntwo", label: "[release announcements] "),
    entry(["#a"], "three"),
    ":s 005 bot LINELEN=58 :are supported",
  ]

  expect_live(
    "--burst 1 --interval 1000",
    input,
    ["PRIVMSG #a :[release announcements] one", "PRIVMSG #a :three"],
    ["3: partly sent: a line to #a has no room for the text"],
  )
}

test "a host that's shown before the welcome counts, though a limit doesn't" with scenarios {
  lines: List<Text> = [
    ":s 005 * LINELEN=300 :are supported",
    ":s 396 * {long_host} :is now your host",
    addressed_welcome,
    ":s 005 bot HOSTLEN=20 :are supported",
  ]

  expect_status(lines, user: "~bot", host: "unknown", prefix: 41)
}

test "a login between two connections counts for the second" with scenarios {
  input: List<Text> = [
    addressed_welcome,
    motd_end,
    "ERROR :Closing link",
    entry(["#a"], release_news),
    ":s 900 * *!~bot@{long_host} bot :You are now logged in",
    addressed_welcome,
    ":s 005 bot LINELEN=140 :are supported",
    motd_end,
    ":bot!~bot@{long_host} JOIN #a",
    entry(["#a"], release_news),
  ]

  expect_live("--interval 0", input, [
    "PRIVMSG #a :Version 2.0 is out, with faster builds, smaller ",
    "PRIVMSG #a :downloads, a new theme and many fixes.",
    "PRIVMSG #a :Version 2.0 is out, with faster builds, smaller downloads, a new theme and many ",
    "PRIVMSG #a :fixes.",
  ])
}

test "an error discards an early host, and one that agrees leaves no doubt" with scenarios {
  lines: List<Text> = [
    addressed_welcome,
    "ERROR :Closing link",
    ":s 396 bot {long_host} :is now your host",
    "ERROR :Registration timed out",
    ":s 900 bot bot!~bot@h.example bot :You are now logged in",
    addressed_welcome,
  ]

  expect_status(lines, user: "~bot", host: "h.example", prefix: 20)
}

test "lines leave room for a host that only the bot's own batch shows" with scenarios {
  log = log_of([
    addressed_welcome,
    ":s 005 bot LINELEN=140 :are supported",
    ":bot!~bot@{long_host} BATCH {each("+1 draft/multiline #a", "-1")}",
  ])

  expect_encode(
    log,
    [entry(["#a"], release_news)],
    [
      "PRIVMSG #a :Version 2.0 is out, with faster builds, smaller ",
      "PRIVMSG #a :downloads, a new theme and many fixes.",
    ],
  )
}

test "live takes an announcement after a tab, a CR or a byte-order mark" with scenarios {
  input: List<Text> = [
    addressed_welcome,
    motd_end,
    "\t" + entry(["#a"], "hi"),
    "\u{feff}" + entry(["#a"], "marked"),
    " \t" + `{"to": ["#a"], "txt": "typo"}`,
    "\r " + entry(["#a"], "last"),
  ]

  expect_live(
    "--interval 0",
    input,
    ["PRIVMSG #a :hi", "PRIVMSG #a :marked", "PRIVMSG #a :last"],
    ["5: not sent: txt isn't allowed here. Did you mean text?"],
  )
}

table Padding | bytes: [u8] {
  space       | " "
  tab         | "\t"
  cr          | "\r"
  mark        | "\u{feff}"
}

data Padded { before: List<Padding>, is_valid: Bool, after: List<Padding> }
type PaddedQueue = List<Padded> where it.size <= 4

fn Padded.line(self) -> List<u8> {
  announcement = if @is_valid { hello } else { `{"to": ["#a"]}` }
  pad(@before) + announcement.bytes + pad(@after) + "\n".bytes
}

fn pad(paddings: [Padding]) -> List<u8> { paddings.flat_map(padding => copy padding.bytes) }

test "however an announcement is padded, live sends or refuses it as encode does" (
  queue: PaddedQueue,
) with scenarios {
  with_both_results(queue.flat_map(padded => padded.line()), "", (encoded, live) => {
    expect live == encoded
  })
}

test "whichever byte begins a line, live sends just what encode does" with scenarios {
  queue = List.filled_by(256, byte => concat([[u8(byte)], entry(["#a"], "{byte}"), "\n"]))
  with_both_results(queue.join(""), "", (encoded, live) => { expect live.stdout == encoded.stdout })
}

test "decode shows an event in each channel of its list" with scenarios {
  log = log_of([
    addressed_welcome,
    "JOIN #a,#b secret",
    ":ann!a@h PRIVMSG #a :hi",
    ":ann!a@h PART #a,#b :lunch",
    ":ann!a@h QUIT :bye",
    ":eve!e@h JOIN #a,#b",
    "KICK #a,#b eve,bob :spam",
    "KICK #b cy,di",
    "KICK #a,#b eve",
    ":eve!e@h QUIT",
  ])

  expected = """
    == #a ==
    -- bot joined
    <ann> hi
    -- ann left (lunch)
    -- eve joined
    -- bot kicked eve (spam)

    == #b ==
    -- bot joined
    -- ann left (lunch)
    -- eve joined
    -- bot kicked bob (spam)
    -- bot kicked cy
    -- bot kicked di
    -- eve quit

    """

  with_tool(() => {
    expect run_command("decode", input: log) == CommandResult {
      exit_code: 1,
      stdout: expected,
      stderr: "linebudget: -:9: ignored a line that isn't an IRC message\n",
    }
  })
}

type Happening =
  | server(Step)
  | finish_greeting
  | lose_connection
  | announce(List<Nick>, List<Atom>)
  | pause

type Happenings = List<Happening> where it.size <= 30
type SmallBurst = Int where 1 <= it <= 3

// Plays the bot and the model server beside a running `live`.
type Relay {
  live: scenarios.HostProcess,
  is_ascii: Bool,
  real: Network = Network {},
  is_open: Bool = false,
  is_ready: Bool = false,
  queue: List<(List<Nick>, Text)> = [],
  screens: List<List<Text>> = List.filled(Nick.all.size, List<Text>()),
  times: List<(Int, Int)> = [],  // Each line was printed between these two, in milliseconds.
  now: Int = 0,
}

fn Relay.act(edit self, happening: Happening) {
  var lines = List<Text>()
  match happening {
    // Who is one person stays the same, so that each has one screen.
    :server(:live(:connect(connection))) => {
      lines = @real.run(:live(:connect(Connection { ..connection, is_ascii: @is_ascii })))
      (@is_open, @is_ready) = (true, false)
    }
    :server(step) => lines = @real.run(step)
    :finish_greeting => (lines, @is_ready) = ([motd_end], @is_open)
    :lose_connection => (lines, @is_open, @is_ready) = (["ERROR :Closing link"], false, false)
    :announce(to, atoms) => {
      // The end has no spaces, so it fills its lines to the last byte.
      text = client.message_of(atoms.first_items(8)) + "x".repeat(500)
      @queue.push((to + [:short], text))
      lines = [entry((to + [:short]).map(nick => nick.text), text)]
    }
    :pause => {}
  }

  @live.type_text(log_of(lines))
  @pass(if happening is :pause { 1511 } else { 311 })
}

// Lets the time pass, and has the server relay what's printed meanwhile.
fn Relay.pass(edit self, ms: Int) {
  scenarios.wait(ms * 1ms)
  for line in @live.stdout().lines()[@times.size..] {
    expect @is_ready
    @times.push((@now, @now + ms))
    for nick in Nick.all { @screens[Int(nick)].append(@real.relay("{line}\r\n", nick)) }
  }

  @now += ms
}

test "whatever happens meanwhile, live gets each text to its recipients once, at the pace" (
  first: Connection,
  burst: SmallBurst,
  to: List<Nick>,
  atoms: List<Atom>,
  happenings: Happenings,
) with scenarios {
  connect = Happening.server(:live(:connect(first)))
  with_tool(() => {
    live = start_command("live --burst {burst} --interval 1000")
    var relay = Relay { live, is_ascii: first.is_ascii }
    for happening in [connect, :finish_greeting, :announce(to, atoms)] + happenings {
      relay.act(happening)
    }

    if not relay.is_ready {
      for happening in [connect, :finish_greeting] { relay.act(happening) }
    }

    live.close_input()
    while live.exit_code() is none { relay.pass(5000) }
    expect live.exit_code() == 0 and live.stderr() == ""

    for nick in Nick.all {
      expect client.shows_whole(relay.screens[Int(nick)], relay.real.meant_for(relay.queue, nick))
    }

    for last, (_, end) in relay.times {
      for index, (start, _) in relay.times[..=last] {
        expect last - index + 1 <= burst + (end - start) / 1000
      }
    }
  })
}

test "formatting carries over blank lines, and over bytes that can't be sent" with scenarios {
  text = "\u{3}4Red text that runs past a line\n,5 more\u{f}\n\u{3}1,1   \u{f}\n   \nend\u{0}\u{1}"
  expect_both(
    "LINELEN=60",
    [entry(["#a"], text)],
    [
      "PRIVMSG #a :\u{3}4Red text that runs past ",
      "PRIVMSG #a :\u{3}04a line",
      "PRIVMSG #a :\u{3}04\u{2}\u{2},5 more\u{f}",
      "PRIVMSG #a :\u{3}1,1   \u{f}",
      "PRIVMSG #a :end\u{fffd}\u{fffd}",
    ],
  )
}

test "graphemes stay whole, and Unicode's spellings of a name get one copy" with scenarios {
  queue = [entry(["#café", "#CAFE\u{301}"], "🇫🇷🇩🇪 abcdefghijklmne\u{301}z")]
  expect_both("LINELEN=50 CASEMAPPING=rfc8265", queue, [
    "PRIVMSG #café :🇫🇷",
    "PRIVMSG #café :🇩🇪 abc",
    "PRIVMSG #café :defghijklmn",
    "PRIVMSG #café :e\u{301}z",
  ])
}

test "a label neither formats the text, swallows it nor frames a command" with scenarios {
  queue = [
    entry(["#a"], "one\ntwo", label: "\u{2}[CI] "),
    entry(["#a"], "never", label: "x\r\nQUIT :"),
    entry(["#a"], "5 built\nall is well", label: "\u{3}03[CI]\u{3}"),
  ]

  expect_both(
    "LINELEN=512",
    queue,
    [
      "PRIVMSG #a :\u{2}[CI] \u{f}one",
      "PRIVMSG #a :\u{2}[CI] \u{f}two",
      "PRIVMSG #a :\u{3}03[CI]\u{3}\u{f}5 built",
      "PRIVMSG #a :\u{3}03[CI]\u{3}all is well",
    ],
    ["a label can't have a line break, a NUL or the CTCP byte"],
  )
}

test "live drops a waiting recipient that a new rule makes a repeat" with scenarios {
  input: List<Text> = [
    addressed_welcome,
    ":s 005 bot CASEMAPPING=ascii :are supported",
    motd_end,
    entry(["a[", "b", `a{`], "5 built\nall is well", label: "\u{3}03[CI]\u{3}"),
    ":s 005 bot CASEMAPPING=rfc1459 :are supported",
  ]

  expect_live("--burst 1 --interval 500", input, [
    "PRIVMSG a[ :\u{3}03[CI]\u{3}\u{f}5 built",
    "PRIVMSG a[ :\u{3}03[CI]\u{3}all is well",
    "PRIVMSG b :\u{3}03[CI]\u{3}\u{f}5 built",
    "PRIVMSG b :\u{3}03[CI]\u{3}all is well",
  ])
}

test "status shows the tokens that override others, and doubts a malformed host" with scenarios {
  log = log_of([
    ":s 396 * @h.example :is now your host",
    addressed_welcome,
    ":s 005 bot TARGMAX=PRIVMSG:4,NOTICE: MAXTARGETS=9 UTF8MAPPING=rfc8265 CASEMAPPING=ascii "
      + "LINELEN=x :are supported",
    ":s 396 bot :is now your host",
  ])

  expected = """
    nick: bot
    user: ~bot
    host: unknown
    prefix: 75 bytes
    line limit: 512 bytes
    case mapping: rfc8265
    PRIVMSG recipients: 4
    NOTICE recipients: unlimited

    """

  with_tool(() => {
    expect run_command("status -", input: log) == CommandResult {
      stdout: expected,
      stderr: "linebudget: -:3: ignored LINELEN=x, whose value isn't understood\n",
    }
  })
}

test "decode shows a batch's tags on each of its lines, and none on other lines" with scenarios {
  log = log_of([
    addressed_welcome,
    `@time=2027-01-06T00:30:00+01:00;msgid=a\sb :ann!a@h BATCH +7 draft/multiline #a`,
    "@batch=7 :ann!a@h PRIVMSG #a :\u{2}one\u{2} long ",
    "@batch=7;draft/multiline-concat :ann!a@h PRIVMSG #a :line",
    "@batch=7 :ann!a@h PRIVMSG #a :\u{1b}[2Jand\tanother",
    ":ann!a@h BATCH -7",
    ":bob!b@h PRIVMSG bot :\u{1}VERSION\u{1}",
    "NOTICE bob :\u{1}VERSION 2\u{1}",
  ])

  tags = `{"time":"2027-01-06T00:30:00+01:00","msgid":"a b"}`
  expected = """
    == #a ==
    [2027-01-05 23:30:00] <ann> one long line  {tags}
    [2027-01-05 23:30:00] <ann> \u{fffd}[2Jand another  {tags}

    == bob ==
    -- bob sent CTCP VERSION
    -- bot sent CTCP reply VERSION 2

    """

  with_tool(() => {
    expect run_command("decode --tags", input: log) == CommandResult { stdout: expected }
  })
}
