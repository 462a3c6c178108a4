// Names and text in UTF-8 and in Latin-1.
import server/scenarios { CommandResult, run_command }
import /src/main { with_tool }

const latin1_cafe: List<u8> = concat(["caf", [0xe9]])

// Letters with the same number are one letter, under that column's rule.
table Letter   | bytes: [u8] | shown: Str | by_ascii: Int | by_unicode: Int {
  plain        | "e"         | "e"        | 0             | 0
  plain_upper  | "E"         | "E"        | 0             | 0
  utf8         | "é"         | "é"        | 1             | 1
  utf8_upper   | "É"         | "É"        | 2             | 1
  latin1       | [0xe9]      | "é"        | 3             | 3
  latin1_upper | [0xc9]      | "É"        | 4             | 3
  other_latin1 | [0xff]      | "ÿ"        | 5             | 5
  replacement  | "\u{fffd}"  | "\u{fffd}" | 6             | 6
}

// Two names of one length, a letter of each at a time.
type Spellings = List<(Letter, Letter)> where 1 <= it.size <= 3

test "a Latin-1 name is shown as text, and takes the bytes that it has" with scenarios {
  name = latin1_cafe
  log = concat([":s 001 ", name, " :Welcome ", name, "!", name, "@", name, "\r\n"])
  with_tool(() => {
    expect run_command("status -", input: log).stdout
      .starts_with("nick: café\nuser: café\nhost: café\nprefix: 16 bytes\n")
  })
}

test "a stranger whose nick is the bot's in Latin-1 isn't taken for the bot" with scenarios {
  mapping = each("ascii", "rfc1459", "rfc1459-strict", "rfc8265")
  greeting = ":s 001 café :Welcome café!~bot@h.example\r\n:s 005 café CASEMAPPING={mapping}\r\n"
  with_tool(() => {
    expect run_command("status -", input: concat([greeting, ":", latin1_cafe, "!u@h NICK x\r\n"]))
      == run_command("status -", input: greeting)
  })
}

test "a channel in Latin-1 isn't the one in UTF-8, whatever is said in either" with scenarios {
  log = concat([
    ":ann PRIVMSG #café :one\r\n",
    concat([":ann PRIVMSG #", latin1_cafe, " :two\r\n"]),
    concat([":ann PRIVMSG #café :", latin1_cafe, "\r\n"]),
  ])

  with_tool(() => {
    expect run_command("decode", input: log)
      == CommandResult { stdout: "== #café ==\n<ann> one\n<ann> café\n\n== #café ==\n<ann> two\n" }
  })
}

test "two names are one only if the server says so, however they're encoded" (
  letters: Spellings,
  said: Letter,
) with scenarios {
  mapping = each("ascii", "rfc1459", "rfc1459-strict", "rfc8265")
  is_same = letters.all(((a, b)) => {
    if mapping == "rfc8265" { a.by_unicode == b.by_unicode } else { a.by_ascii == b.by_ascii }
  })

  first = concat(letters.map(pair => pair.0.bytes))
  second = concat(letters.map(pair => pair.1.bytes))
  first_shown = letters.map(pair => pair.0.shown).join("")
  second_shown = letters.map(pair => pair.1.shown).join("")
  log = concat([
    concat([":s 001 ", first, " :Hi\r\n:s 005 * CASEMAPPING={mapping}\r\n"]),
    concat([":ann PRIVMSG #", first, " :one\r\n"]),
    concat([":ann PRIVMSG #", second, " :", said.bytes, "\r\n"]),
    concat([":", second, "!u@h NICK x :", said.bytes, "\r\n"]),
  ])

  with_tool(() => {
    expect run_command("status -", input: log).stdout.lines()[0]
      == "nick: {if is_same { "x" } else { first_shown }}"

    heading = if is_same { "" } else { "\n== #{second_shown} ==\n" }
    expect run_command("decode", input: log).stdout
      == "== #{first_shown} ==\n<ann> one\n{heading}<ann> {said.shown}\n"
  })
}
