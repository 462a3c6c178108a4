import ./client { Atom }

const prefix = ":bot!~b@example.org "

fn known_bot() -> Bot {
  var bot = Bot { name: "bot" }
  bot.user.believe("~b")
  bot.host.believe("example.org")
  bot
}

fn limits(line_limit: Int, max_targets: Int = 1) -> Rules {
  Rules { line_limit: server.Positive(line_limit), targets_of_any_command: :at_most(max_targets) }
}

fn sent(announcement: Announcement, rules: Rules = Rules {}) -> List<Text> {
  encode(announcement, known_bot(), rules).map(line => line.wire())
}

fn accept(announcement: Announcement, rules: Rules) {
  var delivery = Delivery.new(announcement)
  delivery.adapt(known_bot(), rules)
}

// Makes a line under each of the rules in turn, and all the rest under the last.
fn delivered(announcement: Announcement, changes: [Rules]) -> List<Text> {
  var delivery = Delivery.new(announcement), lines = List<Text>()
  while delivery.next_line(known_bot(), changes[min(lines.size, changes.size - 1)]) is some(line) {
    lines.push(line.wire())
  }

  expect delivery.is_finished()
  lines
}

// Spellings with the same `person` are one recipient to an rfc1459 server.
table Name   | spelling: Str                 | person: Int {
  ann        | "ann["                        | 0
  ann_upper  | "ANN["                        | 0
  ann_brace  | `Ann{`                        | 0
  room       | "#café"                       | 1
  room_upper | "#CAFé"                       | 1
  other_room | "#cafÉ"                       | 2
  long       | "#a-channel-with-a-long-name" | 3
}

type LineLimit = Int where 110 <= it <= 220
type MaxTargets = Int where 1 <= it <= 4
type AnyLineLimit = Int where 10 <= it <= 220
type FewAtoms = List<Atom> where it.size <= 4
type TightLineLimit = Int where 40 <= it <= 130

// Encoding a whole announcement.

test "each kind of announcement" {
  hello = Announcement { to: ["#a"], text: ":hi" }
  expect sent(hello) == ["PRIVMSG #a ::hi\r\n"]
  expect sent(Announcement { ..hello, kind: :notice }) == ["NOTICE #a ::hi\r\n"]
  expect sent(Announcement { ..hello, text: "a\nb", kind: :action })
    == ["PRIVMSG #a :\u{1}ACTION a\u{1}\r\n", "PRIVMSG #a :\u{1}ACTION b\u{1}\r\n"]
}

test "a line is filled to the last byte, and no further" {
  expect sent(Announcement { to: ["#a"], text: "x".repeat(478) }).map(line => (prefix + line).size)
    == [512]
  expect sent(Announcement { to: ["#a"], text: "x".repeat(479) })[1] == "PRIVMSG #a :x\r\n"
}

test "recipients share a line only where the server allows it" {
  hello = Announcement { to: ["#a", "b", "#A", "c"], text: "hi" }
  expect sent(hello) == ["PRIVMSG #a :hi\r\n", "PRIVMSG b :hi\r\n", "PRIVMSG c :hi\r\n"]
  expect sent(hello, Rules { targets_of_any_command: :at_most(2) })
    == ["PRIVMSG #a,b :hi\r\n", "PRIVMSG c :hi\r\n"]
}

test "a long list of recipients doesn't squeeze out the text" {
  to = List.filled_by(100, number => "#room{number.zero_pad(4)}")
  rules = Rules { targets_of_any_command: :unlimited }
  expect sent(Announcement { to, text: "hi" }, rules).size == 3
  expect sent(Announcement { to, text: "x".repeat(2400) }, rules).size == 46
}

test "a short message is sent even if a long name leaves it little room" {
  name = "b".repeat(478)
  expect sent(Announcement { to: [name], text: "hi" }) == ["PRIVMSG {name} :hi\r\n"]
}

test "what can't be sent is refused" {
  expect sent(Announcement { to: [], text: "hi" }) fails :no_recipients
  expect sent(Announcement { to: ["#a", "b :x\r\nQUIT"], text: "hi" }) fails :bad_recipient(_)
  expect sent(Announcement { to: ["#a"], text: each("", " \n", "\u{2}") }) fails :no_text
  expect sent(Announcement { to: ["#a", "b".repeat(480)], text: "hi" }) fails :no_room(_)
  expect sent(Announcement { to: ["#a"], text: "hi" }, Rules { line_limit: 1 }) fails :no_room(_)
}

test "through a model server, each recipient sees the whole message once" (
  first: Name,
  others: List<Name>,
  atoms: List<Atom>,
  kind: Kind,
  line_limit: LineLimit,
  max_targets: MaxTargets,
) {
  given = others + [first]
  text = client.message_of(atoms) + "!"
  rules = Rules { line_limit, targets_of_any_command: :at_most(max_targets) }
  var screens = List.filled(4, List<Text>())
  for line in sent(Announcement { to: given.map(name => name.spelling), text, kind }, rules) {
    expect (prefix + line).size <= line_limit
    [command, list, trailing] = line.split_n(' ', 3) else panic("too few parameters")
    expect command == if kind is :notice { "NOTICE" } else { "PRIVMSG" }
    expect list.split(',').count() <= max_targets

    (start, end) = if kind is :action { (":\u{1}ACTION ", "\u{1}\r\n") } else { (":", "\r\n") }
    body = trailing.strip_prefix(start)?.strip_suffix(end) else panic("badly framed")
    expect body.find_in(ascii_set("\r\n\u{0}\u{1}")) is none
    for target in list.split(',') {
      name = Name.all.first_where(known => known.spelling == target) else panic("a stranger")
      screens[name.person].push(body)
    }
  }

  for person, screen in screens {
    is_addressed = given.any(name => name.person == person)
    expect client.shows_whole(screen, if is_addressed { text } else { "" })
  }
}

// Labels.

test "a label's bytes come off the room" {
  full = Announcement { to: ["#a"], label: "é".repeat(238), text: "abc" }
  expect sent(full).map(line => (prefix + line).size) == [512, 511]
  expect sent(Announcement { ..full, label: "é".repeat(239) }) fails :no_room(_)
}

test "a label that could frame a command is refused" {
  label = each("a\r\nQUIT :", "a\n", "\r", "\u{0}", "\u{1}DCC SEND ")
  hostile = Announcement { to: ["#a"], label, text: "hi", kind: each(Kind.all) }
  expect sent(hostile) fails :bad_label
  expect accept(hostile, Rules {}) fails :bad_label
}

test "formatting that a label leaves on doesn't reach the text" {
  label = each("\u{2}[CI] ", "\u{3}4,8[CI] ", "[CI]\u{3}4", "[CI]\u{3}04,")
  expect sent(Announcement { to: ["#a"], label, text: "1 \u{2}a\nb" })
    == ["PRIVMSG #a :{label}\u{f}1 \u{2}a\r\n", "PRIVMSG #a :{label}\u{f}\u{2}b\r\n"]

  full = Announcement { to: ["#a"], label, text: "x".repeat(478 - label.size) }
  expect sent(full)[1] == "PRIVMSG #a :{label}\u{f}x\r\n"
}

test "nothing is added to a label that ends its own formatting" {
  label = each("\u{2}[CI]\u{2} ", "\u{3}4,8[CI]\u{3} ", "\u{3}4[CI]\u{3}", "\u{1f}[CI]\u{f}")
  expect sent(Announcement { to: ["#a"], label, text: "hi" }) == ["PRIVMSG #a :{label}hi\r\n"]
}

test "a label's last code swallows none of the text, and other lines stay as they are" {
  green = "\u{3}03[CI]\u{3}"
  expect sent(Announcement { to: ["#a"], label: green, text: "5 built\nand \u{2}\n2 failed" }) == [
    "PRIVMSG #a :{green}\u{f}5 built\r\n",
    "PRIVMSG #a :{green}and \u{2}\r\n",
    "PRIVMSG #a :{green}\u{2}2 failed\r\n",
  ]

  expect sent(Announcement { to: ["#a"], label: "\u{4}ab", text: "face\nfact" })
    == ["PRIVMSG #a :\u{4}ab\u{f}face\r\n", "PRIVMSG #a :\u{4}abfact\r\n"]
}

test "the reset that parts a label from the text takes room only on its own line" {
  counts = Announcement { to: ["#a"], label: ">\u{3}", text: "abcd123efgh" }
  expected = ["abcd", "\u{f}123", "efgh"].map(part => "PRIVMSG #a :>\u{3}{part}\r\n")
  expect sent(counts, limits(40)) == expected and delivered(counts, [limits(40)]) == expected
}

test "however a label ends and a text starts, each looks as it would alone" {
  pairs = Atom.all.flat_map(first => Atom.all.map(second => [first, second]))
  for ending in pairs {
    label = client.label_of(ending)
    for start in Atom.all.flat_map(atom => [copy atom.text, ",{atom.text}"]) {
      lines = sent(Announcement { to: ["#a"], label, text: "{start}!" })
      screen = lines.map(line => copy line.trim_prefix("PRIVMSG #a :").trim_suffix("\r\n"))
      expect client.shows_whole(screen, "{start}!", label)
    }
  }
}

// How a delivery compares with `encode`.

test "if nothing changes, a delivery is refused or encoded just as by encode" (
  given: List<Name>,
  atoms: List<Atom>,
  tag: FewAtoms,
  kind: Kind,
  line_limit: AnyLineLimit,
  max_targets: MaxTargets,
) {
  text = client.message_of(atoms)
  label = each("", tag.map(atom => atom.text).join(""))
  announcement = Announcement { to: given.map(name => name.spelling), text, kind, label }
  rules = limits(line_limit, max_targets)
  expected = sent(announcement, rules) catch Refusal(_) {
    expect accept(announcement, rules) fails Refusal(_)
    return
  }

  expect delivered(announcement, [rules]) == expected
}

test "a byte that can't be sent counts as one toward a group's size, though its mark is longer" {
  (first, second) = ("a".repeat(30), "b".repeat(30))
  news = Announcement { to: [first, second], text: "\u{0}".repeat(20) }
  expected = [14, 6].map(count => "PRIVMSG {first},{second} :{"\u{fffd}".repeat(count)}\r\n")
  expect sent(news, limits(135, 2)) == expected and delivered(news, [limits(135, 2)]) == expected
}

test "with neither room nor text, encode finds no room and a delivery no text" {
  blank = Announcement { to: ["#a"], text: " " }
  expect sent(blank, limits(each(1, 34))) fails :no_room(_)
  expect accept(blank, limits(each(1, 34))) fails :no_text
}

// A delivery whose rules change.

test "the rest is split again, for less room or for more" {
  counting = Announcement { to: ["#a"], text: "one \u{2}two three four five six" }
  expect delivered(counting, [limits(44), limits(42), limits(512)]) == [
    "PRIVMSG #a :one \u{2}two \r\n",
    "PRIVMSG #a :\u{2}three \r\n",
    "PRIVMSG #a :\u{2}four five six\r\n",
  ]
}

test "recipients share a line only if they've reached the same place" {
  lines = Announcement { to: ["a", "b", "c", "d", "e"], text: "1\n2\n3" }
  expect delivered(lines, [limits(512, 3), limits(512, 1), limits(512, 9)]) == [
    "PRIVMSG a,b,c :1\r\n",
    "PRIVMSG a :2\r\n",
    "PRIVMSG a :3\r\n",
    "PRIVMSG b,c :2\r\n",
    "PRIVMSG b,c :3\r\n",
    "PRIVMSG d,e :1\r\n",
    "PRIVMSG d,e :2\r\n",
    "PRIVMSG d,e :3\r\n",
  ]
}

test "a group needs only leave room for what's left of the text" {
  (first, second) = ("a".repeat(30), "b".repeat(30))
  news = Announcement { to: [first, second], text: "{"x".repeat(100)}\nend" }
  expect delivered(news, [limits(512, 2), limits(140, 2)]).last()
    == "PRIVMSG {first},{second} :end\r\n"
}

test "a repeat stays dropped, and names that become one get one copy" {
  twins = Announcement { to: ["a[", "b", `a{`], text: "hi" }
  ascii = Rules { case_mapping: :ascii }
  once: List<Text> = ["PRIVMSG a[ :hi\r\n", "PRIVMSG b :hi\r\n"]
  expect delivered(twins, [Rules {}, ascii]) == once
  expect delivered(twins, [ascii, Rules {}]) == once
  expect delivered(twins, [ascii, ascii, limits(1)]) == once
}

test "only those who still wait need room, but all of them do" {
  long = "b".repeat(100)
  expect delivered(Announcement { to: [long, "a"], text: "hi" }, [limits(512), limits(99)]).size
    == 2

  var delivery = Delivery.new(Announcement { to: ["a", long], text: "1\n2" })
  expect delivery.next_line(known_bot(), limits(512)) is not none
  expect delivery.next_line(known_bot(), limits(each(1, 99))) fails :no_room(_)
}

test "however tight the limits get, a delivery ends in a refusal or with everyone's whole text" (
  given: List<Name>,
  atoms: List<Atom>,
  tag: FewAtoms,
  changes: List<(TightLineLimit, MaxTargets)>,
) {
  text = client.message_of(atoms) + "!"
  to = given + [:ann]
  label = each("", client.label_of(tag))
  announcement = Announcement { to: to.map(name => name.spelling), text, label }
  rules =
    changes.map(((line_limit, max_targets)) => limits(line_limit, max_targets)) + [limits(512)]
  lines = delivered(announcement, rules) catch Refusal(refusal) {
    reset = if client.shown("{label}x").last() == ('x', client.Pen {}) { "" } else { "\u{f}" }
    expect refusal is :no_room([name])
      and changes.any(
        ((limit, _)) => limit < "{prefix}PRIVMSG {name} :{label}{reset}\r\n".size + 40
      )
    return
  }

  for person in Set.of(to.map(name => name.person)) {
    spelling =
      to.first_where(name => name.person == person)?.spelling else panic("it's in the list")
    screen = lines.filter_map(line => {
      (targets, body) = line.trim_prefix("PRIVMSG ").trim_suffix("\r\n").cut_text(" :")
      if targets.split(',').has(spelling) { copy (try body) } else { none }
    })

    expect client.shows_whole(screen, text, label)
  }
}
