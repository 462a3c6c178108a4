// The command line, and all of the program's input and output.
must only panic explicitly

import cli
import io
import json
import streams
import system
import tasks
import ./encoding { Announcement, Line }
import ./message
import ./outbox { Outbox, Report }
import ./pace { Instant, Pace }
import ./server { Rules }
import ./session { Bot, Session }
import ./status
import ./transcript { Transcript }

// Encodes long messages into IRC lines that survive relaying, and decodes logs of such lines.
data Options { command: Command }

type Command =
  // print IRC lines for a queue of announcements, each a line of JSON
  | encode(session: cli.FileOrDash, queue: cli.FileOrDash?)
  // read a server's lines and announcements as they arrive, and print IRC lines at a safe pace
  | live(LiveOptions)
  // print IRC lines as readable conversations
  | decode(log: cli.FileOrDash?, DecodeOptions)
  // show what a session says about the bot and the server
  | status(session: cli.FileOrDash)

data DecodeOptions {
  tags: Bool,  // show each line's tags, as JSON
}

data LiveOptions {
  burst: pace.Burst = 5,           // print up to N lines at once
  interval: pace.Interval = 2000,  // and then one every MS milliseconds, or with 0 don't wait
}

Options is cli.Cli { command as "COMMAND" }
LiveOptions is cli.Cli { burst as "--burst N", interval as "--interval MS" }

const some_skipped: u8 = 1
const cannot_run: u8 = 2

const read_size = 64 * 1024
const byte_order_mark = "\u{feff}"
const json_spaces = ascii_set(" \t\r")
const not_a_message = "ignored a line that isn't an IRC message"

data NoWelcome {}
data CutShort { file: Text, line_number: Int }

fn warn(file: Str, line_number: Int, problem: Str) {
  Log.line("linebudget: {system.unquoted_line("{file}:{line_number}: {problem}")}")
}

// These lines hold other people's words, which mustn't be able to control a terminal.
fn print_lines(lines: [Text]) {
  proved require every line in lines {
    every char in line.chars { not char.is_unsafe_to_print() }
  }

  claim if succeeds { io.printed() == lines.flat_map(line => "{line}\n".bytes) }

  io.with_stdout(add => for line in lines { add("{line}\n") })
}

// Passes each line that isn't blank to `handle`, with its number and whether it had an ending.
fn each_line<E>(path: Path?, handle: fn(Int, [u8], Bool) fails E | io.Error) {
  var input = io.reader_or_stdin(path), line_number = 0
  loop {
    start = input.position()
    raw = input.read_until('\n') else return
    has_ending = input.position() - start > raw.size
    line_number += 1

    if content_of(raw, line_number) is some(line) { handle(line_number, line, has_ending) }
  }
}

// Takes a line without its LF, and returns none if it's blank.
fn content_of(raw: [u8], line_number: Int) -> [u8]? {
  unmarked = if line_number == 1 { raw.strip_prefix(byte_order_mark) else raw } else { raw }
  line = unmarked.trim_end_chars("\r")  // A log that's saved in text mode may have two.
  if line.trim().is_empty() { none } else { line }
}

fn learn_line(edit learned: Session, file: Str, line_number: Int, line: [u8], has_ending: Bool) {
  parsed = message.parse(line) catch message.NotAMessage {} {
    return warn(file, line_number, not_a_message)
  }

  // The bot may still be writing this line.
  if not has_ending and learned.would_learn_from(parsed) { fail CutShort { file, line_number } }

  for token in learned.learn(parsed) {
    warn(file, line_number, "ignored {token}, whose value isn't understood")
  }
}

// Returns the bot and the server's rules as they are at the end of the session.
fn read_session(file: cli.FileOrDash) -> (Bot, Rules) {
  var learned = Session.new()
  each_line(file.path(), (line_number, line, has_ending) => {
    learn_line(edit learned, file.text(), line_number, line, has_ending)
  })

  (learned.bot else fail NoWelcome {}, learned.rules)
}

// To the JSON reader, every entry is on line 1.
fn json_reason(error: json.Error) -> Text { "{error}".replace_first("line 1: ", "") }

fn send(lines: [Line]) {
  claim if succeeds { io.printed() == lines.flat_map(line => line.wire().bytes) }

  io.with_stdout(add => for line in lines { add(line.wire()) })
}

fn encode_queue(session_file: cli.FileOrDash, queue: cli.FileOrDash?) -> u8 {
  // All that's printed is what `encode` returned, for the bot and the rules that the session gave.
  claim never uses Stdout except [send, cli.report]
  claim before send(lines) { last encoding.encode returned encoded and encoded == lines }
  claim before encoding.encode(_, sender, limits) {
    last read_session returned learned and learned.0 == sender and identical(learned.1, limits)
  }

  queue_path = queue?.path()
  if session_file.path() is none and queue_path is none {
    return cli.report(cli.invalid("linebudget", "only one input can be standard input"))
  }

  (bot, rules) = read_session(session_file)
  var exit_code: u8 = 0
  each_line(queue_path, (line_number, entry, _) => {
    lines = encoding.encode(json.decode_strict<Announcement>(entry), bot, rules) catch e {
      reason = match e {
        json.Error(error) => json_reason(error)
        encoding.Refusal(refusal) => refusal.reason()
      }

      exit_code = some_skipped
      return warn(queue?.text() else "-", line_number, "not sent: {reason}")
    }

    send(lines)
  })

  exit_code
}

// The state of the live command.
type Live { outbox: Outbox, learned: Session = Session.new(), exit_code: u8 = 0 }

fn run_live(options: LiveOptions) -> u8 {
  claim never uses Stdout except [send_now]
  claim never uses send_now except [Live.send_due]

  var live = Live { outbox: Outbox.new(Pace.new(options.burst, options.interval)) }
  live.send_all() catch e {
    live.give_up("the command had to stop")
    fail e
  }

  live.give_up("the input ended while waiting for the server")
  live.exit_code
}

// Returns once the input has ended, and nothing more can be sent.
fn Live.send_all(edit self) {
  var lines = streams.LineReader.new(system.no_limit), unread = List<u8>(), has_ended = false
  var delay: Duration? = none
  while not has_ended {
    match tasks.limit_waits(delay else forever, () => Stdin.read(read_size)) {
      :ok(bytes) => unread.append(bytes)
      :closed => has_ended = true
      :timed_out | :canceled => {}
      :failed(reason) => fail io.Error { path: "standard input", reason }
      :malformed => fail io.Error { path: "standard input", reason: :other }
    }

    while lines.next_from_buffer(edit unread, has_ended) catch _ { panic("lines have no limit") } {
      line = content_of(lines.line(), lines.number) else continue
      @take_in(lines.number, line, has_ending: lines.line_with_ending().ends_with("\n"))
      _ = @send_due()
    }

    delay = @send_due()
  }

  @outbox.end_input()
  while @send_due() is some(time) { _ = tasks.sleep(time) }
}

fn Live.take_in(edit self, line_number: Int, line: [u8], has_ending: Bool) {
  if not is_announcement(line) {
    return learn_line(edit @learned, "-", line_number, line, has_ending)
  }

  announcement = json.decode_strict<Announcement>(line) catch error {
    return @outbox.add_refused(line_number, json_reason(error))
  }

  @outbox.add(line_number, announcement)
}

// This passes over all that the JSON reader might, so no announcement is taken for a server's line.
fn is_announcement(line: [u8]) -> Bool {
  var rest = line
  loop {
    rest = rest.trim_start_chars(json_spaces)
    rest = rest.strip_prefix(byte_order_mark) else return rest.starts_with(`{`)
  }
}

// Prints all that may go now. If a line is waiting only for the pace, returns how long it has to.
fn Live.send_due(edit self) -> Duration? {
  // All that's printed is what the outbox has just let go, for all that's been learned so far.
  claim before send_now(line) { last Outbox.next returned :print(due) and due == line }
  claim before Outbox.next(_, known, _) { identical(known, old @learned) }

  loop {
    match @outbox.next(@learned, Instant(Clock.monotonic_micros())) {
      :print(line) => {
        send_now(line)
        @outbox.count_printed(Instant(Clock.monotonic_micros()))
      }
      :report(report) => @report(report)
      :wait(time) => return time
      :wait_for_input => return none
    }
  }
}

fn send_now(line: Line) {
  claim if succeeds { io.printed() == line.wire().bytes }

  io.write_stdout(line.wire())
}

fn Live.give_up(edit self, reason: Str) {
  for report in @outbox.give_up(reason) { @report(report) }
}

fn Live.report(edit self, report: Report) {
  @exit_code = some_skipped
  warn("-", report.line_number, report.problem())
}

fn decode_log(log: cli.FileOrDash?, options: DecodeOptions) -> u8 {
  claim never uses Stdout except [print_lines]

  var conversations = Transcript.new(options.tags), exit_code: u8 = 0
  each_line(log?.path(), (line_number, line, _) => {
    conversations.add(message.parse(line)) catch _ {
      exit_code = some_skipped
      warn(log?.text() else "-", line_number, not_a_message)
    }
  })

  print_lines(conversations.finish())
  exit_code
}

fn show_status(session_file: cli.FileOrDash) -> u8 {
  claim never uses Stdout except [print_lines]

  (bot, rules) = read_session(session_file)
  print_lines(status.describe(bot, rules))
  0
}

fn run(command: Command) -> u8 {
  match command {
    :encode(session_file, queue) => encode_queue(session_file, queue)
    :live(options) => run_live(options)
    :decode(log, options) => decode_log(log, options)
    :status(session_file) => show_status(session_file)
  }
}

fn main() -> u8 {
  options = cli.read<Options>("linebudget") catch e { return cli.report(e) }
  run(options.command) catch e {
    match e {
      NoWelcome(_) => io.report(
        cannot_run,
        "linebudget: the session has no welcome (001), so the bot's name is unknown",
      )
      CutShort(cut) => {
        warn(cut.file, cut.line_number, "the last line has no ending, and may be cut short")
        cannot_run
      }
      io.Error(reason) => io.report(cannot_run, "linebudget: {reason}")
    }
  }
}
