import ./message

// An outbox beside a session, with a clock that only moves when it's told to.
type Bench {
  outbox: Outbox = Outbox.new(Pace.new(1, 1000)),
  learned: Session = Session.new(),
  now: Instant = 0,
  added: Int = 0,
}

fn connected() -> Bench {
  var bench = Bench {}
  _ = bench.hear([":s 001 bot :Welcome bot!u@h", ":s 376 bot :End"])
  bench
}

// Returns the lines and the reports that are due.
fn Bench.due(edit self) -> List<Text> {
  var events = List<Text>()
  loop {
    match @outbox.next(@learned, @now) {
      :print(line) => {
        @outbox.count_printed(@now)
        events.push(line.wire().trim_end())
      }
      :report(report) => events.push("{report.line_number}: {report.problem()}")
      :wait(_) | :wait_for_input => return events
    }
  }
}

fn Bench.hear(edit self, lines: [Str]) -> List<Text> {
  var events = List<Text>()
  for line in lines {
    _ = @learned.learn(message.parse(line))
    events.append(@due())
  }

  events
}

fn Bench.announce(edit self, take to: List<Text>, text: Str) -> List<Text> {
  @added += 1
  @outbox.add(@added, Announcement { to, text })
  @due()
}

fn Bench.tick(edit self) -> List<Text> {
  @now += 1_000_000
  @due()
}

const tiny_lines = ":s 005 bot LINELEN=20"
const no_room = "a line to #a has no room for the text"

test "announcements go in order, at the pace" {
  var bench = connected()
  expect bench.announce(["#a"], "1\n2") == ["PRIVMSG #a :1"]
  expect bench.announce(["#b"], "3") == []
  expect bench.outbox.next(bench.learned, 400_000) is :wait(time) and time == 600ms
  expect bench.tick() == ["PRIVMSG #a :2"]
  expect bench.tick() == ["PRIVMSG #b :3"]
  expect bench.outbox.next(bench.learned, bench.now) is :wait_for_input
}

test "a refusal comes in its turn, and neither waits for the pace nor counts toward it" {
  var bench = connected()
  expect bench.announce([], "0") == ["1: not sent: there are no recipients"]
  expect bench.announce(["#a"], "1\n2") == ["PRIVMSG #a :1"]
  expect bench.announce(["#a"], " ") == []
  expect bench.tick() == ["PRIVMSG #a :2", "3: not sent: there's no text to show"]
}

test "an announcement is judged when its first line may go" {
  var bench = connected()
  _ = bench.announce(["#a"], "1")
  expect bench.announce(["a[", `a{`], "2") == []
  expect bench.hear([tiny_lines, ":s 005 bot -LINELEN CASEMAPPING=ascii MAXTARGETS=2"]) == []
  expect bench.tick() == [`PRIVMSG a[,a{ :2`]

  expect bench.announce(["#a"], "3") == [] and bench.hear([tiny_lines]) == []
  bench.outbox.end_input()
  expect bench.due() == ["3: not sent: {no_room}"]
}

test "if the rest has no room, it's dropped and the next goes on" {
  var bench = connected()
  _ = bench.announce(["#a"], "1\n2")
  _ = bench.announce(["#b"], "3")
  expect bench.hear([tiny_lines, ":s 005 bot -LINELEN"]) == ["1: partly sent: {no_room}"]
  expect bench.tick() == ["PRIVMSG #b :3"]
}

test "the rest and the pace carry on to a new connection, whatever its greeting goes through" {
  var bench = connected()
  _ = bench.announce(["#a"], "1\n2\n3")
  expect bench.hear([":s 001 bot :Hi", tiny_lines, ":s 005 bot -LINELEN", ":s 422 bot :No"]) == []
  expect bench.hear(["ERROR :Bye"]) == [] and bench.tick() == []
  expect bench.hear([":s 001 bot :Hi", ":s 376 bot :End"]) == ["PRIVMSG #a :2"]
}

test "giving up reports just what's unfinished" {
  var bench = connected()
  _ = bench.announce(["#a"], "0\n ")
  _ = bench.announce(["#a"], "1\n2")
  _ = bench.announce(["#a"], "3")
  _ = bench.announce([], "4")
  _ = bench.tick()
  expect bench.outbox.give_up("it's late").map(report => "{report.line_number}: {report.problem()}")
    == [
      "2: partly sent: it's late",
      "3: not sent: it's late",
      "4: not sent: there are no recipients",
    ]
}
