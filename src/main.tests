// Helpers that run the real main on a simulated machine, for the tests in commands/.
import server/scenarios { CommandResult, run_command }

pub const session_log = """
  :irc.example 001 bot :Welcome to the network
  :irc.example 005 bot LINELEN=100 TARGMAX=PRIVMSG:2,NOTICE: :are supported
  :bot!~b@example.org NICK :herald

  """

pub const addressed_welcome = ":s 001 bot :Welcome bot!~bot@h.example"
pub const motd_end = ":s 376 bot :End of MOTD"
pub const long_host = "project/example/bots/announcer"

pub const hello = `{"to": ["#a"], "text": "hello"}`

pub const release_news =
  "Version 2.0 is out, with faster builds, smaller downloads, a new theme and many fixes."

pub fn log_of(lines: [Text]) -> Text { lines.map(line => "{line}\r\n").join("") }

// An announcement's line of JSON.
pub fn entry(take to: List<Text>, text: Str, label: Str = "") -> Text {
  json.encode(Announcement { to, text, label })
}

// Plays the scene on a machine whose file `session` has this log.
pub fn with_session(log: Str, scene: fn()) {
  scenarios.run(main, autostart: false, files: [("session", log)], scene)
}

pub fn with_tool(scene: fn()) { with_session(session_log, scene) }

// Gives `check` what encode and live make of one queue, under the limits in these tokens. It tries
// live with and without a pace, and with the queue before and after the greeting.
pub fn with_both_results(queue: [u8], tokens: Str, check: fn(CommandResult, CommandResult)) {
  greeting = log_of([addressed_welcome, ":s 005 bot {tokens} :are supported", motd_end])
  (before, after) = if each(true, false) { (greeting[..], "") } else { ("", greeting[..]) }
  pace = each("", "--interval 0")

  // Blank lines stand in for the greeting, so that each entry has one line number in both.
  blanks = "\n".repeat(before.count("\n"))
  with_session(
    greeting,
    () => check(
      run_command("encode session", input: concat([blanks, queue])),
      run_command("live {pace}", input: concat([before, queue, after])),
    ),
  )
}

// Expects what status prints for a session that leaves the nick and the rules as they were.
pub fn expect_status(lines: [Text], user: Str, host: Str, prefix: Int) {
  expected = "nick: bot\nuser: {user}\nhost: {host}\nprefix: {prefix} bytes\n"
    + "line limit: 512 bytes\ncase mapping: rfc1459\nPRIVMSG recipients: 1\nNOTICE recipients: 1\n"

  with_tool(() => {
    expect run_command("status -", input: log_of(lines)) == CommandResult { stdout: expected }
  })
}

pub fn expect_encode(session: Str, queue: [Text], output: [Text]) {
  with_session(session, () => {
    expect run_command("encode session", input: log_of(queue))
      == CommandResult { stdout: log_of(output) }
  })
}

pub fn expect_live(options: Str, input: [Text], output: [Text], reports: [Text] = []) {
  with_tool(() => {
    expect run_command("live {options}", input: log_of(input)) == CommandResult {
      exit_code: if reports.is_empty() { 0 } else { 1 },
      stdout: log_of(output),
      stderr: reports.map(report => "linebudget: -:{report}\n").join(""),
    }
  })
}

// Expects these lines, and these reasons for refusals, from both encode and live.
pub fn expect_both(tokens: Str, queue: [Text], output: [Text], reasons: [Text] = []) {
  with_both_results(log_of(queue), tokens, (encoded, live) => {
    expect live == encoded and encoded.stdout == log_of(output)
    expect encoded.exit_code == if reasons.is_empty() { 0 } else { 1 }
    expect encoded.stderr.lines().map(line => copy (line.cut_text(": not sent: ").1 else line))
      == reasons
  })
}
