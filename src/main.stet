// The command line, and the commands that read their input to its end. `live` has its own module.
must only panic explicitly

import cli
import io
import json
import ./encoding { Announcement, Line }
import ./input { CutShort }
import ./live
import ./message
import ./pace { Pace }
import ./reports { Report, warn }
import ./server { Rules }
import ./session { Bot, Session }
import ./status
import ./transcript { Transcript }

// Encodes long messages into IRC lines that survive relaying, and decodes logs of such lines.
data Options { command: Command }

type Command =
  // print IRC lines for a queue of announcements, each a line of JSON
  | encode(session: cli.FileOrDash, queue: cli.FileOrDash?)
  // read a server's lines and announcements as they arrive, and print IRC lines at a safe pace
  | live(LiveOptions)
  // print IRC lines as readable conversations
  | decode(log: cli.FileOrDash?, DecodeOptions)
  // show what a session says about the bot and the server
  | status(session: cli.FileOrDash)

data DecodeOptions {
  tags: Bool,  // show each line's tags, as JSON
}

data LiveOptions {
  burst: pace.Burst = 5,           // print up to N lines at once
  interval: pace.Interval = 2000,  // and then one every MS milliseconds, or with 0 don't wait
}

Options is cli.Cli { command as "COMMAND" }
LiveOptions is cli.Cli { burst as "--burst N", interval as "--interval MS" }

const some_skipped: u8 = 1
const cannot_run: u8 = 2

data NoWelcome {}

// These lines hold other people's words, which mustn't be able to control a terminal.
fn print_lines(lines: [Text]) {
  proved require every line in lines {
    every char in line.chars { not char.is_unsafe_to_print() }
  }

  claim if succeeds { io.printed() == lines.flat_map(line => "{line}\n".bytes) }

  io.with_stdout(add => for line in lines { add("{line}\n") })
}

// Returns the bot and the server's rules as they are at the end of the session.
fn read_session(file: cli.FileOrDash) -> (Bot, Rules) {
  var learned = Session.new()
  input.each_line(file.path(), line => input.learn_line(edit learned, file.text(), line))
  (learned.bot else fail NoWelcome {}, learned.rules)
}

fn send(lines: [Line]) {
  claim if succeeds { io.printed() == lines.flat_map(line => line.wire().bytes) }

  io.with_stdout(add => for line in lines { add(line.wire()) })
}

fn encode_queue(session_file: cli.FileOrDash, queue: cli.FileOrDash?) -> u8 {
  // All that's printed is what `encode` returned, for the bot and the rules that the session gave.
  claim never uses Stdout except [send, cli.report]
  claim before send(lines) { last encoding.encode returned encoded and encoded == lines }
  claim before encoding.encode(_, sender, limits) {
    last read_session returned learned and learned.0 == sender and identical(learned.1, limits)
  }

  queue_path = queue?.path()
  if session_file.path() is none and queue_path is none {
    return cli.report(cli.invalid("linebudget", "only one input can be standard input"))
  }

  (bot, rules) = read_session(session_file)
  var exit_code: u8 = 0
  input.each_line(queue_path, entry => {
    lines = encoding.encode(json.decode_strict<Announcement>(entry.content), bot, rules) catch e {
      reason = match e {
        json.Error(error) => input.json_reason(error)
        encoding.Refusal(refusal) => refusal.reason()
      }

      exit_code = some_skipped
      return Report { line_number: entry.number, reason }.warn(queue?.text() else "-")
    }

    send(lines)
  })

  exit_code
}

fn run_live(options: LiveOptions) -> u8 {
  claim never uses Stdout except [live.run]

  is_all_sent = live.run(Pace.new(options.burst, options.interval))
  if is_all_sent { 0 } else { some_skipped }
}

fn decode_log(log: cli.FileOrDash?, options: DecodeOptions) -> u8 {
  claim never uses Stdout except [print_lines]

  var conversations = Transcript.new(options.tags), exit_code: u8 = 0
  input.each_line(log?.path(), line => {
    conversations.add(message.parse(line.content)) catch _ {
      exit_code = some_skipped
      warn(log?.text() else "-", line.number, input.not_a_message)
    }
  })

  print_lines(conversations.finish())
  exit_code
}

fn show_status(session_file: cli.FileOrDash) -> u8 {
  claim never uses Stdout except [print_lines]

  (bot, rules) = read_session(session_file)
  print_lines(status.describe(bot, rules))
  0
}

fn run(command: Command) -> u8 {
  match command {
    :encode(session_file, queue) => encode_queue(session_file, queue)
    :live(options) => run_live(options)
    :decode(log, options) => decode_log(log, options)
    :status(session_file) => show_status(session_file)
  }
}

fn main() -> u8 {
  options = cli.read<Options>("linebudget") catch e { return cli.report(e) }
  run(options.command) catch e {
    match e {
      NoWelcome(_) => io.report(
        cannot_run,
        "linebudget: the session has no welcome (001), so the bot's name is unknown",
      )
      CutShort(cut) => {
        warn(cut.file, cut.line_number, "the last line has no ending, and may be cut short")
        cannot_run
      }
      io.Error(reason) => io.report(cannot_run, "linebudget: {reason}")
    }
  }
}
