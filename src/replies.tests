fn read(line: Str) -> List<Source>? { addresses(message.parse(":s {line}")) }

test "each reply gives a nick, a user name and a host" {
  line = each(
    "311 me ann -u 2001:db8::1 * :Ann",
    "311 me ann -u :2001:db8::1",
    "352 me #a -u 2001:db8::1 s ann H :0 Ann",
    "352 me #a -u 2001:db8::1 s ann",
    "900 me ann!-u@2001:db8::1 account :You are now logged in",
    "302 me :ann=+-u@2001:db8::1",
    "302 me :ann*=--u@2001:db8::1 ",
  )

  expect read(line) == [Source.parse("ann!-u@2001:db8::1")]
}

test "USERHOST has any number of entries, and a broken one doesn't hide the rest" {
  expect read("302 me :a=+b@c broken  d*=-e=f@g")
    == [Source.parse("a!b@c"), Source.parse("d!e=f@g")]
}

test "a reply that lacks a field gives nobody" {
  line = each(
    "311 me ann u",
    "352 me #a u h s",
    "900 me",
    "900 me ann!u",
    "900 me ann@h",
    "302 me",
    "302 me :ann ann= ann=+u ann=u@h",
  )

  expect read(line)?.size == 0
}

test "a part that's empty or has a space is left out" {
  line = each("311 me ann u :", "311 me ann u :Ann Example", "900 me ann!u@", "302 me :ann=+u@")
  expect read(line) == [Source { name: "ann", user: "u" }]
}

test "a WHOWAS reply is about the past, so it isn't read" {
  expect read("314 me ann u h * :Ann") is none
}

test "a host change tells a malformed part from one that it doesn't give" {
  expect parse_host_change("me", "cloak") == Mask { name: "me", user: none, host: "cloak" }
  expect parse_host_change("me", "@cloak") == Mask { name: "me", user: "", host: "cloak" }
  expect own_address(message.parse(":s 396 me @cloak")) == Source { name: "me", host: "cloak" }
}
