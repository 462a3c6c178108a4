// Reads the commands' input a line at a time.
import io
import json
import streams
import system
import tasks
import ./message
import ./reports { warn }
import ./session { Session }

const read_size = 64 * 1024

pub const byte_order_mark = "\u{feff}"
pub const not_a_message = "ignored a line that isn't an IRC message"

// A line that isn't blank, without its ending.
pub data InputLine { number: Int, content: [u8], has_ending: Bool }

pub data CutShort { file: Text, line_number: Int }

// Takes a line without its LF, and returns none if it's blank.
fn InputLine.of(number: Int, raw: [u8], has_ending: Bool) -> InputLine? {
  unmarked = if number == 1 { raw.strip_prefix(byte_order_mark) else raw } else { raw }
  content = unmarked.trim_end_chars("\r")  // A log that's saved in text mode may have two.
  if content.trim().is_empty() { none } else { InputLine { number, content, has_ending } }
}

// Reads a file to its end, or standard input if there's no path.
pub fn each_line<E>(path: Path?, handle: fn(InputLine) fails E | io.Error) {
  var reader = io.reader_or_stdin(path), number = 0
  loop {
    start = reader.position()
    raw = reader.read_until('\n') else return
    has_ending = reader.position() - start > raw.size
    number += 1

    if InputLine.of(number, raw, has_ending) is some(line) { handle(line) }
  }
}

// Standard input, for a command that has other things to do while it waits for a line.
pub type Feed {
  lines: streams.LineReader,
  unread: List<u8> = [],
  pub readonly has_ended: Bool = false,
}

pub fn Feed.new() -> Feed { Feed { lines: streams.LineReader.new(system.no_limit) } }

// Returns once more has arrived, the input has ended or the time is up.
pub fn Feed.wait(edit self, time_limit: Duration) {
  match tasks.limit_waits(time_limit, () => Stdin.read(read_size)) {
    :ok(bytes) => @unread.append(bytes)
    :closed => @has_ended = true
    :timed_out | :canceled => {}
    :failed(reason) => fail io.Error { path: "standard input", reason }
    :malformed => fail io.Error { path: "standard input", reason: :other }
  }
}

// Passes on each line that has arrived. One with no ending is held until the input has ended.
pub fn Feed.each_new_line<E>(edit self, handle: fn(InputLine) fails E) {
  while @lines.next_from_buffer(edit @unread, @has_ended) catch _ { panic("lines have no limit") } {
    has_ending = @lines.line_with_ending().ends_with("\n")
    if InputLine.of(@lines.number, @lines.line(), has_ending) is some(line) { handle(line) }
  }
}

// Takes in a line from the server, and warns of anything in it that isn't understood.
pub fn learn_line(edit learned: Session, file: Str, line: InputLine) {
  parsed = message.parse(line.content) catch message.NotAMessage {} {
    return warn(file, line.number, not_a_message)
  }

  // The bot may still be writing this line.
  if not line.has_ending and learned.would_learn_from(parsed) {
    fail CutShort { file, line_number: line.number }
  }

  for token in learned.learn(parsed) {
    warn(file, line.number, "ignored {token}, whose value isn't understood")
  }
}

// To the JSON reader, every entry is on line 1.
pub fn json_reason(error: json.Error) -> Text { "{error}".replace_first("line 1: ", "") }
