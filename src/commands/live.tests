// When `live` prints, what it does as the server changes, and what it reports.
import server/scenarios { run_command, start_command }
import /src/main {
  addressed_welcome, entry, expect_live, hello, log_of, long_host, motd_end, release_news,
  with_tool,
}

test "live holds announcements until the greeting has given the rules" with scenarios {
  input: List<Text> = [
    entry(["ann[", `ann{`, "#a", "#A"], "Back online"),
    addressed_welcome,
    ":s 005 bot CASEMAPPING=ascii TARGMAX=PRIVMSG:2 :are supported",
    motd_end,
    `  {"to": ["#a"], "kind": "action", "text": "waves"}`,
  ]

  expect_live("--interval 0", input, [
    `PRIVMSG ann[,ann{ :Back online`,
    "PRIVMSG #a :Back online",
    "PRIVMSG #a :\u{1}ACTION waves\u{1}",
  ])
}

test "live sends what may go before it acts on the next line" with scenarios {
  input: List<Text> = [
    addressed_welcome,
    ":s 005 bot LINELEN=100 :are supported",
    ":s 422 bot :No MOTD",
    entry(["#a"], release_news),
    ":bot!~bot@h.example NICK release-announcer",
    entry(["#a"], release_news),
  ]

  expect_live("--interval 0", input, [
    "PRIVMSG #a :Version 2.0 is out, with faster builds, smaller downloads, a new ",
    "PRIVMSG #a :theme and many fixes.",
    "PRIVMSG #a :Version 2.0 is out, with faster builds, smaller ",
    "PRIVMSG #a :downloads, a new theme and many fixes.",
  ])
}

test "live takes a pace only within its limits" with scenarios {
  input: List<Text> = [addressed_welcome, motd_end, hello]
  expect_live("--burst 1000 --interval 3600000", input, ["PRIVMSG #a :hello"])

  wrong = each("--burst 0", "--burst 1001", "--interval -1", "--interval 3600001", "--interval 2s")
  with_tool(() => {
    result = run_command("live {wrong}", input: log_of(input))
    expect result.exit_code == 2 and result.stdout == ""
  })
}

test "live keeps its default pace while it reads, and exits after its last line" with scenarios {
  with_tool(() => {
    live = start_command("live")
    live.type_text(log_of([addressed_welcome, motd_end, entry(["#a"], "x\n".repeat(8))]))
    scenarios.wait(1990ms)
    expect live.stdout().lines().size == 5

    // Half of a line holds nothing up, and isn't lost.
    live.type_text("ERROR :Clos")
    scenarios.wait(20ms)
    expect live.stdout().lines().size == 6
    live.type_text("ing link\r\n")
    scenarios.wait(2s)
    expect live.stdout().lines().size == 6

    live.type_text(log_of([addressed_welcome, motd_end]))
    live.close_input()
    scenarios.wait(1980ms)
    expect live.stdout().lines().size == 7 and live.exit_code() is none
    expect live.wait_for_exit(20ms) == 0 and live.stdout().lines().size == 8
  })
}

test "live splits what's waiting again after a host change" with scenarios {
  text = "Version 2.0 is out, with \u{2}faster builds, smaller downloads, a new theme, "
    + "better search and clearer errors\u{2} as well as many fixes for old bugs."
  input: List<Text> = [
    addressed_welcome,
    ":s 005 bot LINELEN=110 :are supported",
    motd_end,
    entry(["#a"], text),
    ":s 396 bot {long_host} :is now your host",
  ]

  expect_live("--burst 1 --interval 1000", input, [
    "PRIVMSG #a :Version 2.0 is out, with \u{2}faster builds, smaller downloads, a new theme, ",
    "PRIVMSG #a :\u{2}better search and clearer errors\u{2} as well as many ",
    "PRIVMSG #a :fixes for old bugs.",
  ])
}

test "live groups what's waiting again when fewer recipients are allowed" with scenarios {
  input: List<Text> = [
    addressed_welcome,
    ":s 005 bot TARGMAX=NOTICE:3 :are supported",
    motd_end,
    `{"to": ["#a", "#b", "#c", "#d"], "kind": "notice", "text": "one\ntwo"}`,
    ":s 005 bot TARGMAX=NOTICE:2 :are supported",
  ]

  expect_live("--burst 1 --interval 1000", input, [
    "NOTICE #a,#b,#c :one",
    "NOTICE #a,#b :two",
    "NOTICE #c :two",
    "NOTICE #d :one",
    "NOTICE #d :two",
  ])
}

test "live drops a waiting recipient that a new rule makes a repeat" with scenarios {
  input: List<Text> = [
    addressed_welcome,
    ":s 005 bot CASEMAPPING=ascii :are supported",
    motd_end,
    entry(["a[", "b", `a{`], "5 built\nall is well", label: "\u{3}03[CI]\u{3}"),
    ":s 005 bot CASEMAPPING=rfc1459 :are supported",
  ]

  expect_live("--burst 1 --interval 500", input, [
    "PRIVMSG a[ :\u{3}03[CI]\u{3}\u{f}5 built",
    "PRIVMSG a[ :\u{3}03[CI]\u{3}all is well",
    "PRIVMSG b :\u{3}03[CI]\u{3}\u{f}5 built",
    "PRIVMSG b :\u{3}03[CI]\u{3}all is well",
  ])
}

test "live goes on where it left off, on a new connection" with scenarios {
  input: List<Text> = [
    addressed_welcome,
    ":s 005 bot LINELEN=100 :are supported",
    motd_end,
    entry(["#a"], release_news),
    "ERROR :Closing link",
    entry(["bob"], "Still here"),
    ":s 001 bot_ :Welcome bot_!~bot@h.example",
    ":s 005 bot_ LINELEN=50 :are supported",
    ":s 376 bot_ :End of MOTD",
  ]

  expect_live("--burst 1 --interval 1000", input, [
    "PRIVMSG #a :Version 2.0 is out, with faster builds, smaller downloads, a new ",
    "PRIVMSG #a :theme and many ",
    "PRIVMSG #a :fixes.",
    "PRIVMSG bob :Still here",
  ])
}

test "live refuses bad announcements, and isn't fooled by chat or history" with scenarios {
  input: List<Text> = [
    addressed_welcome,
    motd_end,
    `{"to": ["#a"], "txt": "typo"}`,
    entry(["a b"], "bad name"),
    ":ann!u@h PRIVMSG #a :{entry(["#a"], "forged")}",
    ":s BATCH +1 chathistory #a",
    "@batch=1 ERROR :Closing link",
    ":s BATCH -1",
    entry(["#a"], "Read this\r\nQUIT"),
  ]

  expect_live(
    "--interval 0",
    input,
    ["PRIVMSG #a :Read this", "PRIVMSG #a :QUIT"],
    [
      "3: not sent: txt isn't allowed here. Did you mean text?",
      `4: not sent: "a b" can't be a recipient's name`,
    ],
  )
}

test "live reports what's still waiting for the server when the input ends" with scenarios {
  input: List<Text> = [
    addressed_welcome,
    motd_end,
    entry(["#a"], "1\n2\n3\n4\n5\n6"),
    entry(["#b"], "7"),
    "ERROR :Closing link",
    motd_end,
  ]

  expect_live("", input, List.filled_by(5, index => "PRIVMSG #a :{index + 1}"), [
    "3: partly sent: the input ended while waiting for the server",
    "4: not sent: the input ended while waiting for the server",
  ])

  expect_live("", ["PING :s"], [])
}

test "if live can't print, it reports the line that was lost and all after it" with scenarios {
  with_tool(() => {
    live = start_command("live --burst 1")
    live.type_text(log_of([addressed_welcome, motd_end, entry(["#a"], "1\n2"), hello]))
    scenarios.wait(1s)
    live.close_output()
    expect live.wait_for_exit(2s) == 2
    expect live.stderr().lines()[..2] == [
      "linebudget: -:3: partly sent: the command had to stop",
      "linebudget: -:4: not sent: the command had to stop",
    ]
  })
}
