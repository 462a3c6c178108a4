import ./message

const welcome = ":irc.example 001 bot :Welcome"
const use_ascii = ":s 005 bot CASEMAPPING=ascii :are supported"

// With `is_latin1`, each character is sent as one byte.
fn decoded(lines: [Str], shows_tags: Bool = false, is_latin1: Bool = false) -> List<Text> {
  var transcript = Transcript.new(shows_tags)
  for line in lines {
    sent = if is_latin1 { line.char_list().map(char => u8(Int(char))) } else { copy line.bytes }
    transcript.add(message.parse(sent))
  }

  transcript.finish()
}

fn entries(lines: [Text]) -> List<Text> { copy decoded(lines.map(line => line[..]))[1..] }

// How each line is worded, and which are refused.

test "each kind of speech" {
  expect decoded([
    ":ann!a@h PRIVMSG #a :\u{2}big\u{2}\t\u{3}04,01news",
    ":ann!a@h NOTICE #a :note",
    ":ann!a@h PRIVMSG #a :\u{1}ACTION waves\u{1}",
    ":ann!a@h PRIVMSG #a :\u{1}ACTION was cut of",
    ":ann!a@h PRIVMSG #a :\u{1}VERSION\u{1}",
    ":ann!a@h NOTICE #a :\u{1}PING 1\u{1}",
    "PING :irc.example",
  ])
    == [
      "== #a ==",
      "<ann> big news",
      "-ann- note",
      "* ann waves",
      "* ann was cut of",
      "-- ann sent CTCP VERSION",
      "-- ann sent CTCP reply PING 1",
    ]
}

test "what happens in a channel" {
  expect decoded([
    ":ann!a@h JOIN #a account :Ann Example",
    ":ann!a@h TOPIC #a :\u{2}News",
    ":ann!a@h TOPIC #a :",
    ":ann!a@h KICK #a bob :spam",
    ":ann!a@h PART #a",
  ])[1..]
    == [
      "-- ann joined",
      "-- ann set the topic: News",
      "-- ann cleared the topic",
      "-- ann kicked bob (spam)",
      "-- ann left",
    ]
}

test "JOIN 0 is shown as a channel" {
  expect decoded([":ann JOIN 0"]) == ["== 0 ==", "-- ann joined"]
}

test "a valid time tag is shown in UTC" {
  expect decoded([
    "@time=2027-01-06T10:00:05.250Z :ann PRIVMSG #a :one",
    "@time=2027-01-06T00:30:00+01:00 :ann PRIVMSG #a :two",
    "@time=noon :ann PRIVMSG #a :three",
  ])[1..] == ["[2027-01-06 10:00:05] <ann> one", "[2027-01-05 23:30:00] <ann> two", "<ann> three"]
}

test "a log that's all in Latin-1 reads as it would in UTF-8" {
  lines = [
    ":s 005 bot STATUSMSG=§ :are supported",
    "@é=è :zoé JOIN #é",
    ":zoé TOPIC #é :é",
    ":zoé PRIVMSG §#é :\u{1}ACTION é\u{1}",
    ":zoé KICK #é léa :é",
    ":zoé PRIVMSG léa :é",
    ":zoé BATCH +é draft/multiline #é",
    "@batch=é :zoé PRIVMSG #é :Ã",
    "@batch=é;draft/multiline-concat :zoé PRIVMSG #é :©",
    ":zoé BATCH -é",
    ":zoé NICK zoë",
    ":zoë QUIT :é",
  ]

  expect decoded(lines, true, is_latin1: true) == decoded(lines, true)
}

test "nothing from the log can control the terminal" {
  lines = decoded(["@a=\\n\u{9b} :a\u{1b}nn PRIVMSG #\u{7} :\u{1b}[2J\rx\u{202e}"], true)
  expect lines
    == ["== #\u{fffd} ==", "<a\u{fffd}nn> \u{fffd}[2J\u{fffd}x\u{fffd}  \{\"a\":\"\\n\u{fffd}\"}"]
}

test "a line that lacks a parameter is refused" {
  line = each("PRIVMSG #a", "NOTICE", "JOIN", "KICK #a", "TOPIC #a", "NICK")
  expect decoded([":ann {line}"]) fails :missing_parameter
}

test "a KICK whose lists don't pair up is refused" {
  expect decoded([":ann KICK #a,#b {each("cy", "cy,di,eve")}"]) fails :unpaired_kick
}

// Which conversation a line goes in.

test "channels are told apart by the server's rules" {
  expect decoded([
    welcome,
    ":irc.example 005 bot STATUSMSG=@ :are supported",
    ":ann PRIVMSG #A[ :one",
    ":ann PRIVMSG #b :two",
    `:ann PRIVMSG @#a{ :three`,
  ]) == ["== #A[ ==", "<ann> one", `<ann to @#a{> three`, "", "== #b ==", "<ann> two"]
}

test "both sides of a private conversation stay together" {
  talk = [":ann!a@h PRIVMSG bot :hi", ":bot!b@h PRIVMSG Ann :hello"]
  expect decoded([welcome][..] + talk) == ["== ann ==", "<ann> hi", "<bot> hello"]
  expect decoded(talk) == ["== ann and bot ==", "<ann> hi", "<bot> hello"]
}

test "a line with no source" {
  expect decoded(["PRIVMSG ann :hi"]) == ["== ann ==", "<me> hi"]
  expect decoded(["NOTICE AUTH :Hold on"]) == ["== server ==", "-server- Hold on"]
}

test "a change in the rule for names neither splits a channel nor merges two" {
  expect decoded([
    ":ann[m]!a@h PRIVMSG #dev[ops] :before",
    welcome,
    use_ascii,
    ":bob!b@h PRIVMSG #dev[ops] :after",
    ":ann[m]!a@h QUIT :bye",
    `:eve!e@h PRIVMSG #dev{ops} :elsewhere`,
    welcome,
    `:bob!b@h PRIVMSG #dev{ops} :same spelling`,
    `:bob!b@h PRIVMSG #DEV{ops} :earliest`,
    use_ascii,
    `:eve!e@h PRIVMSG #DEV{ops} :apart again`,
  ])
    == [
      "== #dev[ops] ==",
      "<ann[m]> before",
      "<bob> after",
      "-- ann[m] quit (bye)",
      "<bob> earliest",
      "",
      `== #dev{ops} ==`,
      "<eve> elsewhere",
      "<bob> same spelling",
      "<eve> apart again",
    ]
}

test "nor does a change to Unicode's rule" {
  expect decoded([
    ":Émile!e@h PRIVMSG #Équipe :before",
    welcome,
    ":s 005 bot UTF8MAPPING=rfc8265 :are supported",
    ":bob!b@h PRIVMSG #équipe :after",
    ":Émile!e@h QUIT :bye",
  ]) == ["== #Équipe ==", "<Émile> before", "<bob> after", "-- Émile quit (bye)"]
}

test "two people stay in one conversation when a new rule sorts them the other way" {
  expect decoded([":a[ PRIVMSG a_ :before", use_ascii, ":a[ PRIVMSG a_ :after"])
    == ["== a_ and a[ ==", "<a[> before", "<a[> after"]
}

// Where people have been seen.

test "a nick change or a quit shows where that person still is" {
  expect decoded([
    ":ann JOIN #a",
    ":ann JOIN #b",
    ":bob KICK #b ANN",
    ":ann NICK anna",
    ":anna QUIT :bye",
    ":stranger QUIT",
  ])
    == [
      "== #a ==",
      "-- ann joined",
      "-- ann is now anna",
      "-- anna quit (bye)",
      "",
      "== #b ==",
      "-- ann joined",
      "-- bob kicked ANN",
    ]
}

test "someone who kicks themselves along with others has left" {
  expect decoded([":ann KICK #a ann,bob", ":ann QUIT"])
    == ["== #a ==", "-- ann kicked ann", "-- ann kicked bob"]
}

test "a new nick displaces just one of two that an earlier rule told apart" {
  renamer = each("a[", "ann")
  expect decoded([
    use_ascii,
    ":a[ JOIN #a",
    ":ann JOIN #a",
    `:A{ JOIN #b`,
    welcome,
    ":{renamer} NICK A[",
    `:A{ QUIT`,
  ])[3..] == ["-- {renamer} is now A[", "", "== #b ==", `-- A{ joined`, `-- A{ quit`]
}

test "a person is followed through a nick change, past a replay and a stranger's quit" {
  expect decoded([
    ":ann!a@h JOIN #a",
    ":s BATCH +1 chathistory #b",
    "@batch=1 :ann!a@h QUIT :long ago",
    ":s BATCH -1",
    ":ann!a@h PRIVMSG cy :psst",
    ":cy!c@h PRIVMSG ANN :yes?",
    ":ann!a@h NICK anna",
    ":ann!x@y QUIT :a stranger",
    ":anna!a@h QUIT :bye",
  ])
    == [
      "== #a ==",
      "-- ann joined",
      "-- ann is now anna",
      "-- anna quit (bye)",
      "",
      "== #b ==",
      "-- ann quit (long ago)",
      "",
      "== ann and cy ==",
      "<ann> psst",
      "<cy> yes?",
      "-- ann is now anna",
      "-- anna quit (bye)",
    ]
}

// Replayed history.

type Act = join | speak | part | kick | rename | quit
data Happening { is_by_ann: Bool, act: Act, is_in_a: Bool, is_replayed: Bool }

fn Happening.lines(self) -> List<Text> {
  (nick, other) = if @is_by_ann { ("ann", "bob") } else { ("bob", "ann") }
  channel = if @is_in_a { "#a" } else { "#b" }
  line = match @act {
    :join => ":{nick} JOIN {channel}"
    :speak => ":{nick} PRIVMSG {channel} :hi"
    :part => ":{nick} PART {channel}"
    :kick => ":{nick} KICK {channel} {other}"
    :rename => ":{nick} NICK {other}"
    :quit => ":{nick} QUIT"
  }

  if not @is_replayed { return [line] }
  ["BATCH +1 chathistory {channel}", "@batch=1;time=2020-01-01T00:00:00Z {line}", "BATCH -1"]
}

fn both_channels(happenings: [Happening]) -> List<Text> {
  lines = happenings.flat_map(happening => happening.lines())
  decoded([":op JOIN #a", ":op JOIN #b"][..] + lines.map(line => line[..]))
}

test "a quit in one channel's history doesn't show in another, or hide a later quit" {
  expect decoded([
    ":ann JOIN #a",
    ":s BATCH +1 chathistory #b",
    "@batch=1 :ann QUIT :long ago",
    ":s BATCH -1",
    ":ann QUIT :just now",
  ])
    == [
      "== #a ==",
      "-- ann joined",
      "-- ann quit (just now)",
      "",
      "== #b ==",
      "-- ann quit (long ago)",
    ]
}

test "history shows once, in its own channel, and changes nothing else" (all: List<Happening>) {
  shown = both_channels(all)
  expect shown.filter(line => not line.starts_with("[2020"))
    == both_channels(all.filter(happening => not happening.is_replayed))

  gap = shown.find("") else panic("there are two conversations")
  is_in_a = each(true, false)
  conversation = if is_in_a { shown[..gap] } else { shown[gap..] }
  expect conversation.count(line => line.starts_with("[2020"))
    == all.count(happening => happening.is_replayed and happening.is_in_a == is_in_a)
}

// Multiline batches.

const batch: List<Text> = [
  "@time=2027-01-06T10:00:00Z :ann BATCH +7 draft/multiline #a",
  "@batch=7 :ann PRIVMSG #a :one long ",
  "@batch=7;draft/multiline-concat :ann PRIVMSG #a :line",
  "@batch=7 :ann PRIVMSG #a :and another",
]

const joined_batch: List<Text> = [
  "[2027-01-06 10:00:00] <ann> one long line",
  "[2027-01-06 10:00:00] <ann> and another",
]

test "a multiline batch is put back together" {
  expect entries(batch + ["BATCH -7", ":bob PRIVMSG #a :ok"]) == joined_batch + ["<bob> ok"]
}

test "a batch that never closes isn't lost" {
  expect entries(batch) == joined_batch
  expect entries(batch + batch + ["BATCH -7"]) == joined_batch + joined_batch
}

test "a batch that a lost connection cut off keeps its place" {
  expect decoded([
    welcome,
    ":ann BATCH +1 draft/multiline bot",
    "@batch=1 :ann PRIVMSG bot :first",
    ":irc.example 001 bot_ :Welcome",
    ":ann PRIVMSG bot_ :second",
  ]) == ["== ann ==", "<ann> first", "<ann> second"]
}

test "a line outside a batch is never joined to another" {
  expect entries([":ann PRIVMSG #a :x", "@batch=9;draft/multiline-concat :bob PRIVMSG #a :y"])
    == ["<ann> x", "<bob> y"]
}

// Lines in any order.

// Lines that refer to each other, so that any order of them finds the odd states.
table Sample    | line: Str {
  greeting      | ":s 001 Ann[ :Hi"
  mapping       | ":s 005 ann CASEMAPPING=ascii STATUSMSG=@é :are supported"
  join          | ":Ann[ JOIN #A["
  part          | `:ann{ PART #a{`
  nick          | ":Ann[ NICK :"
  quit          | ":Ann[ QUIT :\u{1b}[2J"
  open          | "BATCH +1 draft/multiline #a"
  close         | "BATCH -1"
  part_of_batch | "@batch=1;draft/multiline-concat :Ann[ PRIVMSG #a :§"
  private       | ":bob NOTICE Ann[ :§\u{7}"
  marked        | ": PRIVMSG é#a :\u{1}§"
}

test "in any order, nothing that's said is lost or unsafe to print" (samples: List<Sample>) {
  text = decoded(samples.map(sample => sample.line), true).join(" ")
  expect text.count("§") == samples.count(sample => sample.line.contains("§"))
  expect not text.char_list().any(char => char.is_unsafe_to_print())
}

test "losing the connection is the same as closing its batch first" (
  earlier: List<Sample>,
  later: List<Sample>,
) {
  before = earlier.map(sample => sample.line)
  after = [welcome][..] + later.map(sample => sample.line)
  expect decoded(before + after) == decoded(before + [Sample.close.line] + after)
}
