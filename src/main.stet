// The command line, and all of the program's input and output.
must only panic explicitly

import cli
import io
import json
import streams
import system
import tasks
import ./encoding { Announcement, Line }
import ./input { CutShort, InputLine }
import ./message
import ./outbox { Outbox }
import ./pace { Instant, Pace }
import ./reports { Report, warn }
import ./server { Rules }
import ./session { Bot, Session }
import ./status
import ./transcript { Transcript }

// Encodes long messages into IRC lines that survive relaying, and decodes logs of such lines.
data Options { command: Command }

type Command =
  // print IRC lines for a queue of announcements, each a line of JSON
  | encode(session: cli.FileOrDash, queue: cli.FileOrDash?)
  // read a server's lines and announcements as they arrive, and print IRC lines at a safe pace
  | live(LiveOptions)
  // print IRC lines as readable conversations
  | decode(log: cli.FileOrDash?, DecodeOptions)
  // show what a session says about the bot and the server
  | status(session: cli.FileOrDash)

data DecodeOptions {
  tags: Bool,  // show each line's tags, as JSON
}

data LiveOptions {
  burst: pace.Burst = 5,           // print up to N lines at once
  interval: pace.Interval = 2000,  // and then one every MS milliseconds, or with 0 don't wait
}

Options is cli.Cli { command as "COMMAND" }
LiveOptions is cli.Cli { burst as "--burst N", interval as "--interval MS" }

const some_skipped: u8 = 1
const cannot_run: u8 = 2

const read_size = 64 * 1024
const json_spaces = ascii_set(" \t\r")

data NoWelcome {}

// These lines hold other people's words, which mustn't be able to control a terminal.
fn print_lines(lines: [Text]) {
  proved require every line in lines {
    every char in line.chars { not char.is_unsafe_to_print() }
  }

  claim if succeeds { io.printed() == lines.flat_map(line => "{line}\n".bytes) }

  io.with_stdout(add => for line in lines { add("{line}\n") })
}

// Returns the bot and the server's rules as they are at the end of the session.
fn read_session(file: cli.FileOrDash) -> (Bot, Rules) {
  var learned = Session.new()
  input.each_line(file.path(), line => input.learn_line(edit learned, file.text(), line))
  (learned.bot else fail NoWelcome {}, learned.rules)
}

fn send(lines: [Line]) {
  claim if succeeds { io.printed() == lines.flat_map(line => line.wire().bytes) }

  io.with_stdout(add => for line in lines { add(line.wire()) })
}

fn encode_queue(session_file: cli.FileOrDash, queue: cli.FileOrDash?) -> u8 {
  // All that's printed is what `encode` returned, for the bot and the rules that the session gave.
  claim never uses Stdout except [send, cli.report]
  claim before send(lines) { last encoding.encode returned encoded and encoded == lines }
  claim before encoding.encode(_, sender, limits) {
    last read_session returned learned and learned.0 == sender and identical(learned.1, limits)
  }

  queue_path = queue?.path()
  if session_file.path() is none and queue_path is none {
    return cli.report(cli.invalid("linebudget", "only one input can be standard input"))
  }

  (bot, rules) = read_session(session_file)
  var exit_code: u8 = 0
  input.each_line(queue_path, entry => {
    lines = encoding.encode(json.decode_strict<Announcement>(entry.content), bot, rules) catch e {
      reason = match e {
        json.Error(error) => input.json_reason(error)
        encoding.Refusal(refusal) => refusal.reason()
      }

      exit_code = some_skipped
      return Report { line_number: entry.number, reason }.warn(queue?.text() else "-")
    }

    send(lines)
  })

  exit_code
}

// The state of the live command.
type Live { outbox: Outbox, learned: Session = Session.new(), exit_code: u8 = 0 }

fn run_live(options: LiveOptions) -> u8 {
  claim never uses Stdout except [send_now]
  claim never uses send_now except [Live.send_due]

  var live = Live { outbox: Outbox.new(Pace.new(options.burst, options.interval)) }
  live.send_all() catch e {
    live.give_up("the command had to stop")
    fail e
  }

  live.give_up("the input ended while waiting for the server")
  live.exit_code
}

// Returns once the input has ended, and nothing more can be sent.
fn Live.send_all(edit self) {
  var lines = streams.LineReader.new(system.no_limit), unread = List<u8>(), has_ended = false
  var delay: Duration? = none
  while not has_ended {
    match tasks.limit_waits(delay else forever, () => Stdin.read(read_size)) {
      :ok(bytes) => unread.append(bytes)
      :closed => has_ended = true
      :timed_out | :canceled => {}
      :failed(reason) => fail io.Error { path: "standard input", reason }
      :malformed => fail io.Error { path: "standard input", reason: :other }
    }

    while lines.next_from_buffer(edit unread, has_ended) catch _ { panic("lines have no limit") } {
      has_ending = lines.line_with_ending().ends_with("\n")
      @take_in(InputLine.of(lines.number, lines.line(), has_ending) else continue)
      _ = @send_due()
    }

    delay = @send_due()
  }

  @outbox.end_input()
  while @send_due() is some(time) { _ = tasks.sleep(time) }
}

fn Live.take_in(edit self, line: InputLine) {
  if not is_announcement(line.content) { return input.learn_line(edit @learned, "-", line) }

  announcement = json.decode_strict<Announcement>(line.content) catch error {
    return @outbox.add_refused(line.number, input.json_reason(error))
  }

  @outbox.add(line.number, announcement)
}

// This passes over all that the JSON reader might, so no announcement is taken for a server's line.
fn is_announcement(line: [u8]) -> Bool {
  var rest = line
  loop {
    rest = rest.trim_start_chars(json_spaces)
    rest = rest.strip_prefix(input.byte_order_mark) else return rest.starts_with(`{`)
  }
}

// Prints all that may go now. If a line is waiting only for the pace, returns how long it has to.
fn Live.send_due(edit self) -> Duration? {
  // All that's printed is what the outbox has just let go, for all that's been learned so far.
  claim before send_now(line) { last Outbox.next returned :print(due) and due == line }
  claim before Outbox.next(_, known, _) { identical(known, old @learned) }

  loop {
    match @outbox.next(@learned, Instant(Clock.monotonic_micros())) {
      :print(line) => {
        send_now(line)
        @outbox.count_printed(Instant(Clock.monotonic_micros()))
      }
      :report(report) => @report(report)
      :wait(time) => return time
      :wait_for_input => return none
    }
  }
}

fn send_now(line: Line) {
  claim if succeeds { io.printed() == line.wire().bytes }

  io.write_stdout(line.wire())
}

fn Live.give_up(edit self, reason: Str) {
  for report in @outbox.give_up(reason) { @report(report) }
}

fn Live.report(edit self, report: Report) {
  @exit_code = some_skipped
  report.warn("-")
}

fn decode_log(log: cli.FileOrDash?, options: DecodeOptions) -> u8 {
  claim never uses Stdout except [print_lines]

  var conversations = Transcript.new(options.tags), exit_code: u8 = 0
  input.each_line(log?.path(), line => {
    conversations.add(message.parse(line.content)) catch _ {
      exit_code = some_skipped
      warn(log?.text() else "-", line.number, input.not_a_message)
    }
  })

  print_lines(conversations.finish())
  exit_code
}

fn show_status(session_file: cli.FileOrDash) -> u8 {
  claim never uses Stdout except [print_lines]

  (bot, rules) = read_session(session_file)
  print_lines(status.describe(bot, rules))
  0
}

fn run(command: Command) -> u8 {
  match command {
    :encode(session_file, queue) => encode_queue(session_file, queue)
    :live(options) => run_live(options)
    :decode(log, options) => decode_log(log, options)
    :status(session_file) => show_status(session_file)
  }
}

fn main() -> u8 {
  options = cli.read<Options>("linebudget") catch e { return cli.report(e) }
  run(options.command) catch e {
    match e {
      NoWelcome(_) => io.report(
        cannot_run,
        "linebudget: the session has no welcome (001), so the bot's name is unknown",
      )
      CutShort(cut) => {
        warn(cut.file, cut.line_number, "the last line has no ending, and may be cut short")
        cannot_run
      }
      io.Error(reason) => io.report(cannot_run, "linebudget: {reason}")
    }
  }
}
