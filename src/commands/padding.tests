// How `live` tells an announcement from a server's line.
import server/scenarios
import /src/main { addressed_welcome, entry, expect_live, hello, motd_end, with_both_results }

table Padding | bytes: [u8] {
  space       | " "
  tab         | "\t"
  cr          | "\r"
  mark        | "\u{feff}"
}

data Padded { before: List<Padding>, is_valid: Bool, after: List<Padding> }
type PaddedQueue = List<Padded> where it.size <= 4

fn Padded.line(self) -> List<u8> {
  announcement = if @is_valid { hello } else { `{"to": ["#a"]}` }
  pad(@before) + announcement.bytes + pad(@after) + "\n".bytes
}

fn pad(paddings: [Padding]) -> List<u8> { paddings.flat_map(padding => copy padding.bytes) }

test "live takes an announcement after a tab, a CR or a byte-order mark" with scenarios {
  input: List<Text> = [
    addressed_welcome,
    motd_end,
    "\t" + entry(["#a"], "hi"),
    "\u{feff}" + entry(["#a"], "marked"),
    " \t" + `{"to": ["#a"], "txt": "typo"}`,
    "\r " + entry(["#a"], "last"),
  ]

  expect_live(
    "--interval 0",
    input,
    ["PRIVMSG #a :hi", "PRIVMSG #a :marked", "PRIVMSG #a :last"],
    ["5: not sent: txt isn't allowed here. Did you mean text?"],
  )
}

test "however an announcement is padded, live sends or refuses it as encode does" (
  queue: PaddedQueue,
) with scenarios {
  with_both_results(queue.flat_map(padded => padded.line()), "", (encoded, live) => {
    expect live == encoded
  })
}

test "whichever byte begins a line, live sends just what encode does" with scenarios {
  queue = List.filled_by(256, byte => concat([[u8(byte)], entry(["#a"], "{byte}"), "\n"]))
  with_both_results(queue.join(""), "", (encoded, live) => { expect live.stdout == encoded.stdout })
}
