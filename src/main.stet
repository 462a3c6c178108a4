// The command line, and all of the program's input and output.
must only panic explicitly

import cli
import io
import json
import system
import ./encoding { Announcement, Line }
import ./message
import ./server { Rules }
import ./session { Bot, Session }
import ./status
import ./transcript { Transcript }

// Encodes long messages into IRC lines that survive relaying, and decodes logs of such lines.
data Options { command: Command }

type Command =
  // print IRC lines for a queue of announcements, each a line of JSON
  | encode(session: cli.FileOrDash, queue: cli.FileOrDash?)
  // print IRC lines as readable conversations
  | decode(log: cli.FileOrDash?, DecodeOptions)
  // show what a session says about the bot and the server
  | status(session: cli.FileOrDash)

data DecodeOptions {
  tags: Bool,  // show each line's tags, as JSON
}

Options is cli.Cli { command as "COMMAND" }

const some_skipped: u8 = 1
const cannot_run: u8 = 2

const byte_order_mark = "\u{feff}"
const not_a_message = "ignored a line that isn't an IRC message"

data NoWelcome {}
data CutShort { file: Text, line_number: Int }

fn warn(file: Str, line_number: Int, problem: Str) {
  Log.line("linebudget: {system.unquoted_line("{file}:{line_number}: {problem}")}")
}

// These lines hold other people's words, which mustn't be able to control a terminal.
fn print_lines(lines: [Text]) {
  proved require every line in lines {
    every char in line.chars { not char.is_unsafe_to_print() }
  }

  claim if succeeds { io.printed() == lines.flat_map(line => "{line}\n".bytes) }

  io.with_stdout(add => for line in lines { add("{line}\n") })
}

// Passes each line that isn't blank to `handle`, with its number and whether it had an ending.
fn each_line<E>(path: Path?, handle: fn(Int, [u8], Bool) fails E | io.Error) {
  var input = io.reader_or_stdin(path), line_number = 0
  loop {
    start = input.position()
    raw = input.read_until('\n') else return
    has_ending = input.position() - start > raw.size
    line_number += 1

    unmarked = if start == 0 { raw.strip_prefix(byte_order_mark) else raw } else { raw }
    line = unmarked.trim_end_chars("\r")  // A log that's saved in text mode may have two.
    if not line.trim().is_empty() { handle(line_number, line, has_ending) }
  }
}

// Returns the bot and the server's rules as they are at the end of the session.
fn read_session(file: cli.FileOrDash) -> (Bot, Rules) {
  var learned = Session.new()
  each_line(file.path(), (line_number, line, has_ending) => {
    parsed = message.parse(line) catch message.NotAMessage {} {
      return warn(file.text(), line_number, not_a_message)
    }

    // The bot may still be writing this line.
    if not has_ending and learned.would_learn_from(parsed) {
      fail CutShort { file: file.text(), line_number }
    }

    for token in learned.learn(parsed) {
      warn(file.text(), line_number, "ignored {token}, whose value isn't understood")
    }
  })

  (learned.bot else fail NoWelcome {}, learned.rules)
}

fn send(lines: [Line]) {
  claim if succeeds { io.printed() == lines.flat_map(line => line.wire().bytes) }

  io.with_stdout(add => for line in lines { add(line.wire()) })
}

fn encode_queue(session_file: cli.FileOrDash, queue: cli.FileOrDash?) -> u8 {
  // All that's printed is what `encode` returned, for the bot and the rules that the session gave.
  claim never uses Stdout except [send, cli.report]
  claim before send(lines) { last encoding.encode returned encoded and encoded == lines }
  claim before encoding.encode(_, sender, limits) {
    last read_session returned learned and learned.0 == sender and identical(learned.1, limits)
  }

  queue_path = queue?.path()
  if session_file.path() is none and queue_path is none {
    return cli.report(cli.invalid("linebudget", "only one input can be standard input"))
  }

  (bot, rules) = read_session(session_file)
  var exit_code: u8 = 0
  each_line(queue_path, (line_number, entry, _) => {
    lines = encoding.encode(json.decode_strict<Announcement>(entry), bot, rules) catch e {
      reason = match e {
        // To the JSON reader, every entry is on line 1.
        json.Error(error) => "{error}".replace_first("line 1: ", "")
        encoding.Refusal(refusal) => refusal.reason()
      }

      exit_code = some_skipped
      return warn(queue?.text() else "-", line_number, "not sent: {reason}")
    }

    send(lines)
  })

  exit_code
}

fn decode_log(log: cli.FileOrDash?, options: DecodeOptions) -> u8 {
  claim never uses Stdout except [print_lines]

  var conversations = Transcript.new(options.tags), exit_code: u8 = 0
  each_line(log?.path(), (line_number, line, _) => {
    conversations.add(message.parse(line)) catch _ {
      exit_code = some_skipped
      warn(log?.text() else "-", line_number, not_a_message)
    }
  })

  print_lines(conversations.finish())
  exit_code
}

fn show_status(session_file: cli.FileOrDash) -> u8 {
  claim never uses Stdout except [print_lines]

  (bot, rules) = read_session(session_file)
  print_lines(status.describe(bot, rules))
  0
}

fn run(command: Command) -> u8 {
  match command {
    :encode(session_file, queue) => encode_queue(session_file, queue)
    :decode(log, options) => decode_log(log, options)
    :status(session_file) => show_status(session_file)
  }
}

fn main() -> u8 {
  options = cli.read<Options>("linebudget") catch e { return cli.report(e) }
  run(options.command) catch e {
    match e {
      NoWelcome(_) => io.report(
        cannot_run,
        "linebudget: the session has no welcome (001), so the bot's name is unknown",
      )
      CutShort(cut) => {
        warn(cut.file, cut.line_number, "the last line has no ending, and may be cut short")
        cannot_run
      }
      io.Error(reason) => io.report(cannot_run, "linebudget: {reason}")
    }
  }
}
