// Labels, in both `encode` and `live`.
import server/scenarios
import /src/main {
  addressed_welcome, entry, expect_both, expect_live, long_host, motd_end, release_news,
}

test "a label begins every line, and an empty one is the same as none" with scenarios {
  queue = [entry(["#a"], release_news, label: "[release] "), entry(["#a"], release_news, label: "")]
  expect_both("LINELEN=100", queue, [
    "PRIVMSG #a :[release] Version 2.0 is out, with faster builds, smaller ",
    "PRIVMSG #a :[release] downloads, a new theme and many fixes.",
    "PRIVMSG #a :Version 2.0 is out, with faster builds, smaller downloads, a new ",
    "PRIVMSG #a :theme and many fixes.",
  ])
}

test "a label is sent as it was given, in each kind of announcement" with scenarios {
  queue: List<Text> = [
    `{"to": ["#a"], "kind": "action", "label": "[CI] ", "text": "builds\n\n  \ntests"}`,
    `{"to": ["bob"], "kind": "notice", "label": "\u0002\u000303[CI]\u000f ", `
      + `"text": "built\ntested"}`,
    `{"to": ["#a"], "label": ">", "text": "quoted"}`,
  ]

  expect_both("LINELEN=512", queue, [
    "PRIVMSG #a :\u{1}ACTION [CI] builds\u{1}",
    "PRIVMSG #a :\u{1}ACTION [CI] tests\u{1}",
    "NOTICE bob :\u{2}\u{3}03[CI]\u{f} built",
    "NOTICE bob :\u{2}\u{3}03[CI]\u{f} tested",
    "PRIVMSG #a :>quoted",
  ])
}

test "a label neither formats the text, swallows it nor frames a command" with scenarios {
  queue = [
    entry(["#a"], "one\ntwo", label: "\u{2}[CI] "),
    entry(["#a"], "never", label: "x\r\nQUIT :"),
    entry(["#a"], "5 built\nall is well", label: "\u{3}03[CI]\u{3}"),
  ]

  expect_both(
    "LINELEN=512",
    queue,
    [
      "PRIVMSG #a :\u{2}[CI] \u{f}one",
      "PRIVMSG #a :\u{2}[CI] \u{f}two",
      "PRIVMSG #a :\u{3}03[CI]\u{3}\u{f}5 built",
      "PRIVMSG #a :\u{3}03[CI]\u{3}all is well",
    ],
    ["a label can't have a line break, a NUL or the CTCP byte"],
  )
}

test "recipients are grouped in the room that a label leaves" with scenarios {
  queue = [
    entry(["#a", "#b", "#A", "#c", "#d"], "Open", label: "[café] "),
    entry(["#a", "#b", "#c", "#d"], "Open"),
  ]

  expect_both("LINELEN=87 TARGMAX=PRIVMSG:4", queue, [
    "PRIVMSG #a,#b :[café] Open",
    "PRIVMSG #c,#d :[café] Open",
    "PRIVMSG #a,#b,#c,#d :Open",
  ])
}

test "a label has to be a string, leave room and come with text" with scenarios {
  queue: List<Text> = [
    `{"to": ["#a"], "label": "[release announcements] ", "text": "no room"}`,
    `{"to": ["#a"], "label": "[CI] ", "text": " \n"}`,
    `{"to": ["#a"], "label": 7, "text": "not a string"}`,
    `{"to": ["#a"], "label": null, "text": "not a string"}`,
    `{"to": ["#a"], "text": null}`,
    `{"to": ["#a"], "label": "[CI] ", "text": "ok"}`,
  ]

  expect_both(
    "LINELEN=58",
    queue,
    ["PRIVMSG #a :[CI] ok"],
    [
      "a line to #a has no room for the text",
      "there's no text to show",
      `"label": must be a string`,
      `"label": is null`,
      `"text": is null`,
    ],
  )
}

test "live keeps the label when it splits the rest again" with scenarios {
  text = "Version 2.0 is out, with \u{2}faster builds, smaller downloads, a new theme, "
    + "better search and clearer errors\u{2} as well as many fixes."
  input: List<Text> = [
    addressed_welcome,
    ":s 005 bot LINELEN=110 :are supported",
    motd_end,
    entry(["#a"], text, label: "[release] "),
    ":s 396 bot {long_host} :is now your host",
  ]

  expect_live("--burst 1 --interval 1000", input, [
    "PRIVMSG #a :[release] Version 2.0 is out, with \u{2}faster builds, smaller downloads, a new ",
    "PRIVMSG #a :[release] \u{2}theme, better search and clearer errors\u{2} as ",
    "PRIVMSG #a :[release] well as many fixes.",
  ])
}

test "live drops the rest if its label leaves it no room" with scenarios {
  input: List<Text> = [
    addressed_welcome,
    motd_end,
    entry(["#a"], "one\ntwo", label: "[release announcements] "),
    entry(["#a"], "three"),
    ":s 005 bot LINELEN=58 :are supported",
  ]

  expect_live(
    "--burst 1 --interval 1000",
    input,
    ["PRIVMSG #a :[release announcements] one", "PRIVMSG #a :three"],
    ["3: partly sent: a line to #a has no room for the text"],
  )
}
