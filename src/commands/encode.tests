// The lines that `encode` prints for a queue, and the announcements that it refuses.
import server/scenarios { run_command }
import /src/client { Atom }
import /src/main { entry, expect_both, expect_encode, log_of, session_log, with_session, with_tool }
import /src/network { Connection, LineLimit, MaxTargets, Network, Nick, Step }

test "encode follows the session's nick and limits" with scenarios {
  text = "\u{2}The quick brown fox jumps over the lazy dog, then naps in the sun"
  expect_encode(
    session_log,
    [entry(["#a", "#A", "ann", "bob"], text)],
    [
      "PRIVMSG #a,ann :\u{2}The quick brown fox jumps over the lazy dog, then naps in ",
      "PRIVMSG #a,ann :\u{2}the sun",
      "PRIVMSG bob :\u{2}The quick brown fox jumps over the lazy dog, then naps in ",
      "PRIVMSG bob :\u{2}the sun",
    ],
  )
}

test "formatting carries over blank lines, and over bytes that can't be sent" with scenarios {
  text = "\u{3}4Red text that runs past a line\n,5 more\u{f}\n\u{3}1,1   \u{f}\n   \nend\u{0}\u{1}"
  expect_both(
    "LINELEN=60",
    [entry(["#a"], text)],
    [
      "PRIVMSG #a :\u{3}4Red text that runs past ",
      "PRIVMSG #a :\u{3}04a line",
      "PRIVMSG #a :\u{3}04\u{2}\u{2},5 more\u{f}",
      "PRIVMSG #a :\u{3}1,1   \u{f}",
      "PRIVMSG #a :end\u{fffd}\u{fffd}",
    ],
  )
}

test "graphemes stay whole, and Unicode's spellings of a name get one copy" with scenarios {
  queue = [entry(["#café", "#CAFE\u{301}"], "🇫🇷🇩🇪 abcdefghijklmne\u{301}z")]
  expect_both("LINELEN=50 CASEMAPPING=rfc8265", queue, [
    "PRIVMSG #café :🇫🇷",
    "PRIVMSG #café :🇩🇪 abc",
    "PRIVMSG #café :defghijklmn",
    "PRIVMSG #café :e\u{301}z",
  ])
}

test "whatever the session, a queue reaches just its recipients, whole and once" (
  first: Connection,
  line_limit: LineLimit,
  max_targets: MaxTargets,
  steps: List<Step>,
  to: List<Nick>,
  atoms: List<Atom>,
) with scenarios {
  var real = Network {}
  log = real.run_session(first, [Step.live(:set_limits(line_limit, max_targets))] + steps)

  // The second announcement has no spaces, so it fills its lines to the last byte.
  queue: List<(List<Nick>, Text)> = [
    (to + [:short], client.message_of(atoms) + "!"),
    ([Nick.long, :brace, :upper], "x".repeat(600)),
  ]

  entries = queue.map(((nicks, text)) => entry(nicks.map(nick => nick.text), text))

  with_session(log_of(log), () => {
    result = run_command("encode session", input: entries.join("\n"))
    expect result.exit_code == 0 and result.stderr == ""
    for nick in Nick.all {
      expect client.shows_whole(real.relay(result.stdout, nick), real.meant_for(queue, nick))
    }
  })
}

test "each reason for a refusal is reported, with the queue's name" with scenarios {
  long_name = "n".repeat(70)
  queue = [
    entry([], "hi"),
    entry(["#a"], " \n\u{2}"),
    entry(["#a", long_name], "hi"),
    entry(["#a"], "hi", label: "\r\nQUIT :"),
  ]

  with_tool(() => {
    scenarios.write_file("queue", queue.join("\n"))
    result = run_command("encode session queue")
    expect result.exit_code == 1 and result.stdout == ""
    expect result.stderr.lines() == [
      "linebudget: queue:1: not sent: there are no recipients",
      "linebudget: queue:2: not sent: there's no text to show",
      "linebudget: queue:3: not sent: a line to {long_name} has no room for the text",
      "linebudget: queue:4: not sent: a label can't have a line break, a NUL or the CTCP byte",
    ]
  })
}

test "a refused announcement sends nothing, and the others go out" with scenarios {
  queue = [
    entry(["#a", "b\r\nQUIT"], "one"),
    "",
    `{"to": ["#a"], "text": "two", "knid": "notice"}`,
    `{"to": ["#a"]`,
    `{"to": ["#a"], "text": "three", "kind": "notice"}`,
  ].join("\n")

  with_tool(() => {
    result = run_command("encode session -", input: queue)
    expect result.exit_code == 1 and result.stdout == "NOTICE #a :three\r\n"
    expect result.stderr.lines() == [
      `linebudget: -:1: not sent: "b\r\nQUIT" can't be a recipient's name`,
      "linebudget: -:3: not sent: knid isn't allowed here. Did you mean kind?",
      "linebudget: -:4: not sent: must be JSON, but ends too soon",
    ]
  })
}
