test "a line with every part" {
  expect parse("@id=7;bot :ann!~a@example.org privmsg #room :hello  there :)") == Message {
    tags: Map.of_pairs([("id", "7"), ("bot", "")]),
    source: Source { name: "ann", user: "~a", host: "example.org" },
    command: "PRIVMSG",
    params: ["#room", "hello  there :)"],
  }
}

test "parameters" {
  expect parse("PING").params.is_empty()
  expect parse(":server  005   bot  A=b:c  ").params == ["bot", "A=b:c"]
  expect parse("TOPIC #room :").params == ["#room", ""]
  expect parse("PRIVMSG #room :: a\tb ").params == ["#room", ": a\tb "]
}

test "a source may lack its user or its host" {
  expect Source.parse("irc.example.org") == Source { name: "irc.example.org" }
  expect Source.parse("ann@host") == Source { name: "ann", host: "host" }
  expect Source.parse("ann!@") == Source { name: "ann" }
}

test "tag values are unescaped" {
  tags = parse(`@a=1\:2\s3\\s\r\n;b=\q\;c=old;c=x=y;; PING`).tags
  expect tags == Map.of_pairs([("a", "1;2 3\\s\r\n"), ("b", "q"), ("c", "x=y")])
}

test "any tag value reads back" (value: Text) {
  escaped = value.replace(`\`, `\\`).replace(";", `\:`).replace(" ", `\s`).replace("\n", `\n`)
  expect parse("@key={escaped} PING").tags["key"] == value
}

test "a line needs a command" {
  expect parse(
    each("", "@a=b", ":ann", "@a :ann ", ":ann :hi", "12 x", "[12:00] hi")
  ) fails NotAMessage {}
}

test "a byte that isn't UTF-8 is kept as it is" {
  latin1 = concat(["caf", [0xe9]])
  expect parse(concat(["PRIVMSG #né :", latin1])).params == ["#né", latin1]
}

test "a name is never counted as fewer bytes than it has" (line: List<u8>) {
  name = line.filter(byte => byte is not ' ' | '!' | '@')
  expect parse(concat([":", name, " QUIT"])).source == Source { name }
}

test "no line panics" (line: List<u8>) {
  _ = parse(line) catch NotAMessage {} { return }
}
