// How the commands read their files: missing ones, line endings and a last line that's cut.
import json
import server/scenarios { CommandResult, run_command }
import /src/main { addressed_welcome, entry, hello, log_of, motd_end, session_log, with_tool }
import /src/network { Connection, Event, Network, Step }

test "a session has to exist and have a welcome" with scenarios {
  with_tool(() => {
    expect run_command("status x")
      == CommandResult { exit_code: 2, stderr: "linebudget: \"x\": no such file or folder\n" }
    expect run_command("status -", input: "PING :s\r\n") == CommandResult {
      exit_code: 2,
      stderr: "linebudget: the session has no welcome (001), so the bot's name is unknown\n",
    }
  })
}

test "the session and the queue can't both be standard input" with scenarios {
  with_tool(() => {
    result = run_command(each("encode -", "encode - -"), input: session_log)
    expect result.exit_code == 2 and result.stderr.contains("only one input can be standard input")
  })
}

test "what can't be understood in a session is reported and passed over" with scenarios {
  with_tool(() => {
    result = run_command("status -", input: ":s 001 bot :Hi\r\n\r\n???\r\n:s 005 bot LINELEN=x\r\n")
    expect result.exit_code == 0 and result.stdout.contains("line limit: 512 bytes")
    expect result.stderr.lines() == [
      "linebudget: -:3: ignored a line that isn't an IRC message",
      "linebudget: -:4: ignored LINELEN=x, whose value isn't understood",
    ]
  })
}

test "neither a server nor a queue can control the terminal through a warning" with scenarios {
  control = each("\u{1b}[2J", "\u{9b}2J", "\u{202e}", "\u{7f}")
  log = ":s 001 bot :Hi\n:s 005 bot LINELEN={control}\n"
  queue = [entry([",{control}"], "hi"), "\{{json.quote(control)}: 1}"]

  with_tool(() => {
    scenarios.write_file("hostile", log)
    warnings = run_command("encode hostile", input: queue.join("\n")).stderr
    expect warnings.lines().size == 3 and not warnings.contains(control.first_chars(1))
  })
}

test "nick changes are followed in a log whose lines end in CR CR LF" with scenarios {
  log = ":s 001 bot :Hi\r\r\n:bot!u@h NICK :b2\r\r\n:b2!u@h NICK :herald\r\r\n"
  with_tool(() => {
    expect run_command("status -", input: log).stdout.starts_with("nick: herald\n")
  })
}

test "how a log's lines end makes no difference" (first: Connection, steps: List<Step>)
    with scenarios {
  var real = Network {}
  lines = real.run_session(first, steps)
  command = each("status -", "decode")
  other = log_of(lines).replace("\r\n", each("\n", "\r\r\n"))
  with_tool(() => {
    expect run_command(command, input: other) == run_command(command, input: log_of(lines))
  })
}

test "a byte-order mark, and a missing ending that can't matter, are passed over" with scenarios {
  with_tool(() => {
    expect run_command("status -", input: "\u{feff}{session_log}PING :irc.exa")
      == run_command("status session")
  })
}

test "a session that's cut off in the bot's new host is refused" with scenarios {
  with_tool(() => {
    scenarios.write_file("cut", "{addressed_welcome}\r\n:s 396 bot proj")
    expect run_command(each("encode cut", "status cut"), input: hello) == CommandResult {
      exit_code: 2,
      stderr: "linebudget: cut:2: the last line has no ending, and may be cut short\n",
    }
  })
}

test "a cut line that's someone else's is passed over, and decode reads any" with scenarios {
  log = "{addressed_welcome}\r\n:ann!ann@a.example PRIVMSG #a :any ne"
  with_tool(() => {
    scenarios.write_file("cut", log)
    expect run_command("encode cut", input: hello)
      == CommandResult { stdout: "PRIVMSG #a :hello\r\n" }
    expect run_command("decode", input: "{log}\r\n:bot!~bot@h.ex JOIN #a")
      == CommandResult { stdout: "== #a ==\n<ann> any ne\n-- bot joined\n" }
  })
}

test "wherever a session is cut, it's refused unless the cut line changes nothing" (
  first: Connection,
  steps: List<Step>,
  last: Event,
  missing: u8,
) with scenarios {
  var real = Network {}
  var lines = real.run_session(first, steps + [:live(last)])
  unfinished = lines.pop() else panic("a connection has several lines")
  whole = log_of(lines)
  cut = whole + unfinished.first_bytes(unfinished.size - Int(missing) % unfinished.size)
  with_tool(() => {
    without = run_command("status -", input: whole)
    ended = run_command("status -", input: "{cut}\r\n")
    is_change_shown = ended.stdout != without.stdout

    command = each("status -", "encode - queue")
    scenarios.write_file("queue", hello)
    result = run_command(command, input: cut)
    if result.stderr.contains("cut short") {
      expect result.exit_code == 2 and result.stdout == ""
      expect result.stderr.starts_with("linebudget: -:{lines.size + 1}: ")

      // A greeting can also change a rule that status doesn't show.
      expect is_change_shown or unfinished.starts_with(":s 00")
    } else {
      expect not is_change_shown
      expect result == run_command(command, input: "{cut}\r\n")
    }
  })
}

test "live prints nothing more after a last line that's cut short" with scenarios {
  input = log_of([addressed_welcome, motd_end, "", "???", entry(["#a"], "1\n2")])
  with_tool(() => {
    result = run_command("live --burst 1", input: "\u{feff}{input}:s 396 bot proj")
    expect result.exit_code == 2 and result.stdout == "PRIVMSG #a :1\r\n"
    expect result.stderr.lines() == [
      "linebudget: -:4: ignored a line that isn't an IRC message",
      "linebudget: -:5: partly sent: the command had to stop",
      "linebudget: -:6: the last line has no ending, and may be cut short",
    ]
  })
}

test "an unended line that a session would take is whole to live too" with scenarios {
  [second, last] = each([hello, motd_end], [motd_end, hello])
  with_tool(() => {
    expect run_command("live", input: log_of([addressed_welcome, second]) + last)
      == CommandResult { stdout: "PRIVMSG #a :hello\r\n" }
  })
}
