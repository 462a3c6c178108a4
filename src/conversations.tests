// Compares `decode` with a slow model, which searches all that it has seen for every name.
import ./message
import ./transcript { Transcript }

// Names with the same number are one name under that column's rule, and sort in that order.
table Name    | text: Str | by_ascii: Int | by_strict: Int | by_rfc1459: Int | by_unicode: Int {
  bracket     | "a["      | 0             | 1              | 0               | 0
  upper       | "A["      | 0             | 1              | 0               | 0
  brace       | `a{`      | 2             | 1              | 0               | 2
  upper_brace | `A{`      | 2             | 1              | 0               | 2
  caret       | "a^"      | 1             | 0              | 1               | 1
  tilde       | "a~"      | 3             | 2              | 1               | 3
  accent      | "é"       | 5             | 4              | 3               | 4
  big_accent  | "É"       | 4             | 3              | 2               | 4
}

table Rule | tokens: Str {
  ascii    | "-UTF8MAPPING CASEMAPPING=ascii"
  strict   | "-UTF8MAPPING CASEMAPPING=rfc1459-strict"
  rfc1459  | "-UTF8MAPPING CASEMAPPING=rfc1459"
  unicode  | "UTF8MAPPING=rfc8265"
}

fn Rule.rank(self, name: Name) -> Int {
  match self {
    :ascii => name.by_ascii
    :strict => name.by_strict
    :rfc1459 => name.by_rfc1459
    :unicode => name.by_unicode
  }
}

type Names = List<Name> where 1 <= it.size <= 3

// The first name is that of whoever acts.
type Event =
  | set_rule(Rule)
  | reconnect
  | speak(Name, channels: Names)
  | whisper(Name, to: Name)
  | join(Name, channels: Names)
  | set_topic(Name, channels: Names)
  | part(Name, channels: Names)
  | kick(Name, channels: Names, nicks: Names)
  | rename(Name, to: Name)
  | quit(Name)

// A conversation is named for a channel, or for two people.
data Conversation { names: List<Name>, entries: List<Text> = [] }
data Person { nick: Name, places: List<Int> = [] }

data Model {
  rule: Rule = :rfc1459,
  conversations: List<Conversation> = [],
  people: List<Person> = [],
  refused_count: Int = 0,
}

// Takes in the event, and returns its line of the log.
fn Model.run(edit self, event: Event) -> Text {
  match event {
    :set_rule(rule) => {
      @rule = rule
      ":s 005 bot {rule.tokens} :are supported"
    }
    :reconnect => {
      @rule = :rfc1459
      ":s 001 bot :Welcome"
    }
    :speak(nick, channels) => {
      for channel in channels { @show([channel], nick, "<{nick.text}> hi") }
      ":{nick.text} PRIVMSG {list_of("#", channels)} :hi"
    }
    :whisper(nick, other) => {
      @show([nick, other].sorted_by(name => @rule.rank(name)), nick, "<{nick.text}> psst")
      ":{nick.text} PRIVMSG {other.text} :psst"
    }
    :join(nick, channels) => {
      for channel in channels { @show([channel], nick, "-- {nick.text} joined") }
      ":{nick.text} JOIN {list_of("#", channels)} key,key"
    }
    :set_topic(nick, channels) => {
      for channel in channels { @show([channel], nick, "-- {nick.text} set the topic: a,b") }
      ":{nick.text} TOPIC {list_of("#", channels)} :a,b"
    }
    :part(nick, channels) => {
      for channel in channels {
        @show([channel], nick, "-- {nick.text} left")
        @leave(nick, channel)
      }

      ":{nick.text} PART {list_of("#", channels)}"
    }
    :kick(nick, channels, nicks) => {
      @kick(nick, if channels is [only] { List.filled(nicks.size, only) } else { channels }, nicks)
      ":{nick.text} KICK {list_of("#", channels)} {list_of("", nicks)}"
    }
    :rename(nick, new_nick) => {
      holder = @find_person(new_nick).map(at => @people[at].nick)
      if @show_departure(nick, "-- {nick.text} is now {new_nick.text}") is some(places) {
        @people.retain(person => person.nick != holder)
        @people.push(Person { nick: new_nick, places })
      }

      ":{nick.text} NICK {new_nick.text}"
    }
    :quit(nick) => {
      _ = @show_departure(nick, "-- {nick.text} quit")
      ":{nick.text} QUIT"
    }
  }
}

fn list_of(mark: Str, names: [Name]) -> Text { names.map(name => "{mark}{name.text}").join(",") }

// Everyone who's named has left afterward, even if that's the kicker.
fn Model.kick(edit self, kicker: Name, channels: [Name], nicks: [Name]) {
  if channels.size != nicks.size {
    @refused_count += 1
    return
  }

  for at, nick in nicks {
    @show([channels[at]], kicker, "-- {kicker.text} kicked {nick.text}")
  }

  for at, nick in nicks { @leave(nick, channels[at]) }
}

fn Model.find_person(self, nick: Name) -> Int? {
  @people.find_where(person => person.nick == nick)
    else @people.find_where(person => @rule.rank(person.nick) == @rule.rank(nick))
}

fn Model.find_conversation(self, names: [Name]) -> Int? {
  @conversations.find_where(known => known.names == names or known.names.reversed() == names)
    else @conversations.find_where(known => @ranks(known.names) == @ranks(names))
}

fn Model.ranks(self, names: [Name]) -> List<Int> { names.map(name => @rule.rank(name)).sorted() }

fn Model.show(edit self, names: [Name], nick: Name, entry: Str) {
  place = @find_conversation(names) else @conversations.size
  if place == @conversations.size { @conversations.push(Conversation { names }) }
  @conversations[place].entries.push(entry)

  person = @find_person(nick) else @people.size
  if person == @people.size { @people.push(Person { nick }) }
  if not @people[person].places.has(place) { @people[person].places.push(place) }
}

fn Model.leave(edit self, nick: Name, channel: Name) {
  place = @find_conversation([channel]) else return
  person = @find_person(nick) else return
  @people[person].places.retain(other => other != place)
}

// The nick is free afterward. Returns where it had been seen.
fn Model.show_departure(edit self, nick: Name, entry: Str) -> List<Int>? {
  person = @people.remove(try @find_person(nick))
  for place in person.places { @conversations[place].entries.push(entry) }
  person.places
}

fn Model.output(self) -> List<Text> {
  var lines = List<Text>()
  for conversation in @conversations {
    mark = if conversation.names.size == 1 { "#" } else { "" }
    if not lines.is_empty() { lines.push("") }
    lines.push("== {mark}{conversation.names.map(name => name.text).join(" and ")} ==")
    lines.extend(conversation.entries)
  }

  lines
}

// Returns what the program shows for the events, and what the model does.
fn decoded(events: [Event]) -> (List<Text>, List<Text>) {
  var real = Transcript.new(false), model = Model {}, refused_count = 0
  for event in events {
    real.add(message.parse(model.run(event))) catch _ { refused_count += 1 }
    expect refused_count == model.refused_count
  }

  (real.finish(), model.output())
}

test "each event is shown just where the model has it" (events: List<Event>) {
  (shown, expected) = decoded(events)
  expect shown == expected
}

test "however the rule changes, no two conversations have one title" (events: List<Event>) {
  titles = decoded(events).0.filter(line => line.starts_with("== "))
  expect Set.of(titles).size == titles.size
}

test "no title is a list" (events: List<Event>) {
  expect not decoded(events).0.any(line => line.starts_with("== ") and line.has(','))
}

test "a change of rule alone moves and merges nothing" (
  earlier: List<Event>,
  changes: List<Rule>,
  rule: Rule,
  later: List<Event>,
) {
  detour = changes.map(other => Event.set_rule(other))
  expect decoded(earlier + detour + [:set_rule(rule)] + later).0
    == decoded(earlier + [:set_rule(rule)] + later).0
}
