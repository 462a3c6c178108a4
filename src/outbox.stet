// The announcements that wait beside a live bot, and what to do next about them.
import ./encoding { Announcement, Delivery, Line, Refusal }
import ./pace { Instant, Pace }
import ./reports { Report }
import ./server { Rules }
import ./session { Bot, Session }

pub type Outbox {
  pub readonly pace: Pace,
  waiting: Deque<Entry> = Deque(),
  may_change: Bool = true,  // More may still come from the server.
}

type Entry { line_number: Int, work: Work, is_started: Bool = false }
type Work = deliver(Delivery) | refuse(Text)

pub type Step = print(Line) | report(Report) | wait(Duration) | wait_for_input

pub fn Outbox.new(take pace: Pace) -> Outbox { Outbox { pace } }

pub fn Outbox.add(edit self, line_number: Int, announcement: Announcement) {
  delivery = Delivery.new(announcement) catch Refusal(refusal) {
    return @add_refused(line_number, refusal.reason())
  }

  @waiting.push_back(Entry { line_number, work: :deliver(delivery) })
}

// It's reported when its turn comes.
pub fn Outbox.add_refused(edit self, line_number: Int, take reason: Text) {
  @waiting.push_back(Entry { line_number, work: :refuse(reason) })
}

pub fn Outbox.end_input(edit self) { @may_change = false }

// Call `count_printed` once the line that this returns has been written.
pub fn Outbox.next(edit self, learned: Session, now: Instant) -> Step {
  claim if result is :print(line) {
    learned.ready_bot() is some(bot)
      and session.prefix_size(bot, learned.rules) + line.wire().size <= learned.rules.line_limit
      and learned.rules.target_limit(line.kind.command).allows(line.to.size)
  }

  // Every line counts toward the pace, and nothing else does.
  claim @pace.spent == if result is :print(_) { old @pace.spent + [now] } else { old @pace.spent }
  claim @pace.burst == old @pace.burst and @pace.interval == old @pace.interval

  bot = learned.ready_bot() else return :wait_for_input
  delay = @pace.delay(now)
  while edit @waiting.first() is some(entry) {
    step = entry.next(bot, learned.rules, delay, @may_change)
    if step is none | some(:report(_)) { @waiting.pop_front() }
    if step is some(:print(_)) { @pace.spend(now) }
    if step is some(found) { return found }
  }

  :wait_for_input
}

// Returns none if everyone has the whole text. The pace allows a line in `delay` microseconds.
fn Entry.next(edit self, bot: Bot, rules: Rules, delay: Int, may_change: Bool) -> Step? {
  claim if result is some(:print(_)) { delay <= 0 }

  edit delivery = match edit @work {
    :deliver(delivery) => delivery
    :refuse(reason) => return :report(@report(reason))
  }

  // One that hasn't started is judged by the rules that its first line would go under.
  if delay > 0 and may_change and not @is_started { return :wait(delay * 1us) }

  {
    delivery.adapt(bot, rules)
    if delay > 0 and not delivery.is_finished() { return :wait(delay * 1us) }
    :print(try delivery.next_line(bot, rules))
  } catch Refusal(refusal) {
    :report(@report(refusal.reason()))
  }
}

pub fn Outbox.count_printed(edit self, now: Instant) {
  @pace.postpone(now)
  if edit @waiting.first() is some(entry) { entry.is_started = true }
}

// Drops every announcement that's unfinished.
pub fn Outbox.give_up(edit self, reason: Str) -> List<Report> {
  var reports = List<Report>()
  while @waiting.pop_front() is some(entry) {
    reports.push(entry.report(if entry.work is :refuse(own) { own } else { reason }))
  }

  reports
}

fn Entry.report(self, reason: Str) -> Report {
  Report { line_number: @line_number, is_partly_sent: @is_started, reason }
}
