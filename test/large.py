#!/usr/bin/env python3
"""Runs large inputs through the built program, $PROGRAM, in an empty folder."""
import json
import os
import subprocess

PREFIX = b":bot!~bot@bots.example.org "
GREETING = (
    b":s 001 bot :Welcome bot!~bot@bots.example.org\r\n"
    b":s 005 bot TARGMAX=PRIVMSG: :are supported\r\n"
)
MOTD_END = b":s 376 bot :End of MOTD\r\n"


def run(arguments, given):
    command = [os.environ["PROGRAM"], *arguments]
    return subprocess.run(command, input=given, stdout=subprocess.PIPE, check=True, timeout=15).stdout


def encode(announcements):
    """Returns each line's recipients and text, having checked its size, its UTF-8 and that
    live prints the same."""
    queue = "".join(json.dumps(announcement) + "\n" for announcement in announcements)
    output = run(["encode", "session"], queue.encode())
    assert run(["live", "--interval", "0"], GREETING + queue.encode() + MOTD_END) == output
    lines = output.split(b"\r\n")
    assert lines.pop() == b""
    assert all(len(PREFIX + line + b"\r\n") <= 512 for line in lines)
    fields = (line.decode().split(" ", 2) for line in lines)
    return [(targets.split(","), text[1:]) for _, targets, text in fields]


with open("session", "wb") as session:
    session.write(GREETING)

# Long messages, including ones with nowhere good to split.
for unit in ["some words ", "x", "語", "🇫🇷", "\u0301", "👩\u200d"]:
    text = unit * (4_000_000 // len(unit.encode()))
    assert "".join(part for _, part in encode([{"to": ["#a"], "text": text}])) == text, unit

# Many recipients, each named twice.
names = [f"#room{number}" for number in range(100_000)]
lines = encode([{"to": names + [name.upper() for name in names], "text": "hi"}])
assert [name for targets, _ in lines for name in targets] == names

# A label on every line of a long message, and on every group's line.
label = "\x0303[CI]\x03"
parts = [part for _, part in encode([{"to": ["#a"], "label": label, "text": "7" * 4_000_000}])]
assert all(part.startswith(label + "\x0f") for part in parts)
assert "".join(part[len(label) + 1:] for part in parts) == "7" * 4_000_000
lines = encode([{"to": names, "label": "x" * 400, "text": "hi"}])
assert [name for targets, _ in lines for name in targets] == names
assert {part for _, part in lines} == {"x" * 400 + "hi"}

# A long queue.
assert len(encode({"to": ["#a"], "text": f"news {number}"} for number in range(100_000))) == 100_000

# A long session, which ends with a nick change.
log = GREETING + "".join(
    f"@time=2027-01-06T10:00:00Z :user{number % 999}!u@h PRIVMSG #room{number % 50} :hi {number}\r\n"
    for number in range(300_000)
).encode() + b":bot NICK herald\r\n"
assert b"nick: herald\n" in run(["status", "-"], log)
assert run(["decode"], log).count(b"> hi ") == 300_000
assert run(["live"], log + MOTD_END + b'{"to": ["#a"], "text": "hi"}') == b"PRIVMSG #a :hi\r\n"

# A long message, whose room keeps changing while it waits for the pace.
text = "some words " * 100_000
log = GREETING + MOTD_END + json.dumps({"to": ["#a"], "text": text}).encode() + b"\n"
log += b":s 396 bot h :is your host\r\n:s 396 bot bots.example.org :is your host\r\n" * 100_000
lines = run(["live", "--burst", "1000", "--interval", "1"], log).decode().splitlines()
assert "".join(line.removeprefix("PRIVMSG #a :") for line in lines) == text

# A reply with many entries, of which only the last is about the bot.
entries = b"".join(b"user%d=+u@h " % number for number in range(300_000))
log = GREETING + b":s 302 bot :" + entries + b"bot=+~bot@" + b"h" * 70 + b"\r\n"
assert b"host: unknown\nprefix: 81 bytes\n" in run(["status", "-"], log)

# A long name that's all Latin-1, which Unicode's rules compare a byte at a time.
log = GREETING + b":s 005 bot CASEMAPPING=rfc8265\r\n:ann JOIN #" + b"\xe9" * 1_000_000 + b"\r\n"
assert run(["decode"], log).decode() == f"== #{'é' * 1_000_000} ==\n-- ann joined\n"

# Many names that one rule tells apart and the next doesn't, while the rule keeps changing.
ASCII, RFC1459 = b":s 005 bot CASEMAPPING=ascii\r\n", b":s 005 bot -CASEMAPPING\r\n"
nicks = [f"{number:017b}".replace("0", "[").replace("1", "{").encode() for number in range(100_000)]
log = GREETING + b"".join(ASCII + b":n%b JOIN #%b\r\n" % (nick, nick) + RFC1459 for nick in nicks)
log += b"".join(ASCII + RFC1459 + b":N%b QUIT\r\n" % nicks[0] for _ in nicks)
assert run(["decode"], log) == b"\n".join(
    b"== #%b ==\n-- n%b joined\n-- N%b quit\n" % (nick, nick, nicks[0]) for nick in nicks
)

# One line that joins many channels, and one that kicks someone from each.
rooms, kicked = ",".join(names), ",".join("ann" for _ in names)
log = GREETING + f":ann JOIN {rooms}\r\nKICK {rooms} {kicked}\r\n:ann QUIT\r\n".encode()
assert run(["decode"], log).decode() == "\n".join(
    f"== {name} ==\n-- ann joined\n-- bot kicked ann\n" for name in names
)

# Many host changes before the welcome, of which only the first is long.
log = b":s 396 * " + b"h" * 70 + b" :is your host\r\n" + b":s 396 * h :is your host\r\n" * 300_000
assert b"host: unknown\nprefix: 81 bytes\n" in run(["status", "-"], log + GREETING)

# An announcement after a great deal of padding.
log = GREETING + MOTD_END + b" \t\r" * 1_000_000 + b'{"to": ["#a"], "text": "hi"}\n'
assert run(["live"], log) == b"PRIVMSG #a :hi\r\n"
