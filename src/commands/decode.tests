// What `decode` prints and reports. ../transcript.tests has the details of conversations.
import server/scenarios { CommandResult, run_command }
import /src/main { addressed_welcome, log_of, session_log, with_tool }

test "decode reads what encode writes" with scenarios {
  queue = `{"to": ["#a", "ann"], "text": "\u0002waves", "kind": "action"}`
  with_tool(() => {
    lines = run_command("encode session", input: queue).stdout
    expect run_command("decode", input: session_log + lines)
      == CommandResult { stdout: "== #a ==\n* herald waves\n\n== ann ==\n* herald waves\n" }
  })
}

test "decode shows a batch's tags on each of its lines, and none on other lines" with scenarios {
  log = log_of([
    addressed_welcome,
    `@time=2027-01-06T00:30:00+01:00;msgid=a\sb :ann!a@h BATCH +7 draft/multiline #a`,
    "@batch=7 :ann!a@h PRIVMSG #a :\u{2}one\u{2} long ",
    "@batch=7;draft/multiline-concat :ann!a@h PRIVMSG #a :line",
    "@batch=7 :ann!a@h PRIVMSG #a :\u{1b}[2Jand\tanother",
    ":ann!a@h BATCH -7",
    ":bob!b@h PRIVMSG bot :\u{1}VERSION\u{1}",
    "NOTICE bob :\u{1}VERSION 2\u{1}",
  ])

  tags = `{"time":"2027-01-06T00:30:00+01:00","msgid":"a b"}`
  expected = """
    == #a ==
    [2027-01-05 23:30:00] <ann> one long line  {tags}
    [2027-01-05 23:30:00] <ann> \u{fffd}[2Jand another  {tags}

    == bob ==
    -- bob sent CTCP VERSION
    -- bot sent CTCP reply VERSION 2

    """

  with_tool(() => {
    expect run_command("decode --tags", input: log) == CommandResult { stdout: expected }
  })
}

test "decode shows an event in each channel of its list" with scenarios {
  log = log_of([
    addressed_welcome,
    "JOIN #a,#b secret",
    ":ann!a@h PRIVMSG #a :hi",
    ":ann!a@h PART #a,#b :lunch",
    ":ann!a@h QUIT :bye",
    ":eve!e@h JOIN #a,#b",
    "KICK #a,#b eve,bob :spam",
    "KICK #b cy,di",
    "KICK #a,#b eve",
    ":eve!e@h QUIT",
  ])

  expected = """
    == #a ==
    -- bot joined
    <ann> hi
    -- ann left (lunch)
    -- eve joined
    -- bot kicked eve (spam)

    == #b ==
    -- bot joined
    -- ann left (lunch)
    -- eve joined
    -- bot kicked bob (spam)
    -- bot kicked cy
    -- bot kicked di
    -- eve quit

    """

  with_tool(() => {
    expect run_command("decode", input: log) == CommandResult {
      exit_code: 1,
      stdout: expected,
      stderr: "linebudget: -:9: ignored a line that isn't an IRC message\n",
    }
  })
}

test "decode reports a broken line, and shows the rest" with scenarios {
  log = "@id=a\\sb :ann!a@h PRIVMSG #a :hi\r\n:ann!a@h PRIVMSG #a\r\n"
  with_tool(() => {
    expect run_command("decode", input: log) == CommandResult {
      exit_code: 1,
      stdout: "== #a ==\n<ann> hi\n",
      stderr: "linebudget: -:2: ignored a line that isn't an IRC message\n",
    }

    expect run_command("decode --tags -", input: log).stdout.contains(`<ann> hi  {"id":"a b"}`)
    expect run_command("decode session") == CommandResult {}
  })
}
