// The live command, which follows a running bot's input and prints each line when it's due.
import io
import json
import tasks
import ./encoding { Announcement, Line }
import ./input { Feed, InputLine }
import ./outbox { Outbox }
import ./pace { Instant, Pace }
import ./reports { Report }
import ./session { Session }

const input_name = "-"
const json_spaces = ascii_set(" \t\r")

type Live { outbox: Outbox, learned: Session = Session.new(), is_all_sent: Bool = true }

// Runs until the input has ended and nothing more can be sent. Returns false if an announcement
// was refused or unfinished.
pub fn run(take pace: Pace) -> Bool {
  claim never uses Stdout except [send_now]
  claim never uses send_now except [Live.send_due]

  var live = Live { outbox: Outbox.new(pace) }
  {
    live.follow_input()
    live.drain()
  } catch e {
    live.give_up("the command had to stop")
    fail e
  }

  live.give_up("the input ended while waiting for the server")
  live.is_all_sent
}

// Takes in lines as they arrive, and prints what's due, until the input ends.
fn Live.follow_input(edit self) {
  var feed = Feed.new()

  // If a line is waiting only for the pace, a wait for input mustn't outlast that.
  var time_until_due: Duration? = none
  while not feed.has_ended {
    feed.wait(time_until_due else forever)

    // What's due goes out after each line, so it doesn't matter how many arrive together.
    feed.each_new_line(line => {
      @take_in(line)
      _ = @send_due()
    })

    // The wait may have ended with no new line, just because one is now due.
    time_until_due = @send_due()
  }
}

// Prints what's still waiting, at the pace.
fn Live.drain(edit self) {
  @outbox.end_input()
  while @send_due() is some(time) { _ = tasks.sleep(time) }
}

fn Live.take_in(edit self, line: InputLine) {
  if not is_announcement(line.content) { return input.learn_line(edit @learned, input_name, line) }

  announcement = json.decode_strict<Announcement>(line.content) catch error {
    return @outbox.add_refused(line.number, input.json_reason(error))
  }

  @outbox.add(line.number, announcement)
}

// This passes over all that the JSON reader might, so no announcement is taken for a server's line.
fn is_announcement(line: [u8]) -> Bool {
  var rest = line
  loop {
    rest = rest.trim_start_chars(json_spaces)
    rest = rest.strip_prefix(input.byte_order_mark) else return rest.starts_with(`{`)
  }
}

// Prints all that may go now. If a line is waiting only for the pace, returns how long it has to.
fn Live.send_due(edit self) -> Duration? {
  // All that's printed is what the outbox has just let go, for all that's been learned so far.
  claim before send_now(line) { last Outbox.next returned :print(due) and due == line }
  claim before Outbox.next(_, known, _) { identical(known, old @learned) }

  loop {
    match @outbox.next(@learned, Instant(Clock.monotonic_micros())) {
      :print(line) => {
        send_now(line)
        @outbox.count_printed(Instant(Clock.monotonic_micros()))
      }
      :report(report) => @report(report)
      :wait(time) => return time
      :wait_for_input => return none
    }
  }
}

fn send_now(line: Line) {
  claim if succeeds { io.printed() == line.wire().bytes }

  io.write_stdout(line.wire())
}

fn Live.give_up(edit self, reason: Str) {
  for report in @outbox.give_up(reason) { @report(report) }
}

fn Live.report(edit self, report: Report) {
  @is_all_sent = false
  report.warn(input_name)
}
