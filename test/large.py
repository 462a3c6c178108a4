#!/usr/bin/env python3
"""Runs large inputs through the built program, $PROGRAM, in an empty folder."""
import json
import os
import subprocess

PREFIX = b":bot!~bot@bots.example.org "
GREETING = (
    b":s 001 bot :Welcome bot!~bot@bots.example.org\r\n"
    b":s 005 bot TARGMAX=PRIVMSG: :are supported\r\n"
)
MOTD_END = b":s 376 bot :End of MOTD\r\n"
HELLO = b'{"to": ["#a"], "text": "hi"}'
ROOMS = [f"#room{number}" for number in range(100_000)]


def run(arguments, given):
    command = [os.environ["PROGRAM"], *arguments]
    return subprocess.run(command, input=given, stdout=subprocess.PIPE, check=True, timeout=15).stdout


def encode(announcements):
    """Returns each line's recipients and text, having checked its size, its UTF-8 and that
    live prints the same."""
    queue = "".join(json.dumps(announcement) + "\n" for announcement in announcements)
    output = run(["encode", "session"], queue.encode())
    assert run(["live", "--interval", "0"], GREETING + queue.encode() + MOTD_END) == output
    lines = output.split(b"\r\n")
    assert lines.pop() == b""
    assert all(len(PREFIX + line + b"\r\n") <= 512 for line in lines)
    fields = (line.decode().split(" ", 2) for line in lines)
    return [(targets.split(","), text[1:]) for _, targets, text in fields]


def recipients(lines):
    return [name for targets, _ in lines for name in targets]


def expect_room_for_70_byte_host(session):
    assert b"host: unknown\nprefix: 81 bytes\n" in run(["status", "-"], session)


# Announcements.


def test_long_messages():
    """Most of these have nowhere good to split."""
    for unit in ["some words ", "x", "語", "🇫🇷", "\u0301", "👩\u200d"]:
        text = unit * (4_000_000 // len(unit.encode()))
        assert "".join(part for _, part in encode([{"to": ["#a"], "text": text}])) == text, unit


def test_many_recipients_each_named_twice():
    lines = encode([{"to": ROOMS + [room.upper() for room in ROOMS], "text": "hi"}])
    assert recipients(lines) == ROOMS


def test_a_label_on_every_line_of_a_long_message():
    label, text = "\x0303[CI]\x03", "7" * 4_000_000
    parts = [part for _, part in encode([{"to": ["#a"], "label": label, "text": text}])]
    assert all(part.startswith(label + "\x0f") for part in parts)
    assert "".join(part[len(label) + 1:] for part in parts) == text


def test_a_label_on_the_line_of_every_group():
    lines = encode([{"to": ROOMS, "label": "x" * 400, "text": "hi"}])
    assert recipients(lines) == ROOMS
    assert {part for _, part in lines} == {"x" * 400 + "hi"}


def test_a_long_queue():
    queue = ({"to": ["#a"], "text": f"news {number}"} for number in range(100_000))
    assert len(encode(queue)) == 100_000


# Running live.


def test_room_that_keeps_changing_while_a_long_message_waits_for_the_pace():
    text = "some words " * 100_000
    announcement = json.dumps({"to": ["#a"], "text": text}).encode() + b"\n"
    changes = b":s 396 bot h :is your host\r\n:s 396 bot bots.example.org :is your host\r\n" * 100_000
    given = GREETING + MOTD_END + announcement + changes
    lines = run(["live", "--burst", "1000", "--interval", "1"], given).decode().splitlines()
    assert "".join(line.removeprefix("PRIVMSG #a :") for line in lines) == text


def test_an_announcement_after_a_great_deal_of_padding():
    given = GREETING + MOTD_END + b" \t\r" * 1_000_000 + HELLO + b"\n"
    assert run(["live"], given) == b"PRIVMSG #a :hi\r\n"


# Sessions.


def test_a_long_session_that_ends_with_a_nick_change():
    chat = "".join(
        f"@time=2027-01-06T10:00:00Z :user{number % 999}!u@h PRIVMSG #room{number % 50} :hi {number}\r\n"
        for number in range(300_000)
    )
    session = GREETING + chat.encode() + b":bot NICK herald\r\n"
    assert b"nick: herald\n" in run(["status", "-"], session)
    assert run(["decode"], session).count(b"> hi ") == 300_000
    assert run(["live"], session + MOTD_END + HELLO) == b"PRIVMSG #a :hi\r\n"


def test_a_reply_whose_last_entry_of_many_is_about_the_bot():
    others = b"".join(b"user%d=+u@h " % number for number in range(300_000))
    reply = b":s 302 bot :" + others + b"bot=+~bot@" + b"h" * 70 + b"\r\n"
    expect_room_for_70_byte_host(GREETING + reply)


def test_many_early_hosts_of_which_only_the_first_is_long():
    first = b":s 396 * " + b"h" * 70 + b" :is your host\r\n"
    expect_room_for_70_byte_host(first + b":s 396 * h :is your host\r\n" * 300_000 + GREETING)


# Decoding.


def test_a_long_name_in_latin1():
    """Unicode's rules compare it a byte at a time."""
    log = GREETING + b":s 005 bot CASEMAPPING=rfc8265\r\n:ann JOIN #" + b"\xe9" * 1_000_000 + b"\r\n"
    assert run(["decode"], log).decode() == f"== #{'é' * 1_000_000} ==\n-- ann joined\n"


def test_many_names_while_the_rule_for_them_keeps_changing():
    """One rule tells these names apart, and the next doesn't."""
    to_ascii, to_rfc1459 = b":s 005 bot CASEMAPPING=ascii\r\n", b":s 005 bot -CASEMAPPING\r\n"
    nicks = [f"{number:017b}".replace("0", "[").replace("1", "{").encode() for number in range(100_000)]
    joins = b"".join(to_ascii + b":n%b JOIN #%b\r\n" % (nick, nick) + to_rfc1459 for nick in nicks)
    quits = (to_ascii + to_rfc1459 + b":N%b QUIT\r\n" % nicks[0]) * len(nicks)
    assert run(["decode"], GREETING + joins + quits) == b"\n".join(
        b"== #%b ==\n-- n%b joined\n-- N%b quit\n" % (nick, nick, nicks[0]) for nick in nicks
    )


def test_a_join_and_a_kick_that_each_list_many_channels():
    rooms, kicked = ",".join(ROOMS), ",".join("ann" for _ in ROOMS)
    log = GREETING + f":ann JOIN {rooms}\r\nKICK {rooms} {kicked}\r\n:ann QUIT\r\n".encode()
    assert run(["decode"], log).decode() == "\n".join(
        f"== {room} ==\n-- ann joined\n-- bot kicked ann\n" for room in ROOMS
    )


def main():
    with open("session", "wb") as session:
        session.write(GREETING)

    for name, test in list(globals().items()):
        if name.startswith("test_"):
            test()


if __name__ == "__main__":
    main()
