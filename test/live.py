#!/usr/bin/env python3
"""Runs the built program, $PROGRAM, on real pipes and a real clock."""
import os
import signal
import subprocess
import time

GREETING = b":s 001 bot :Welcome bot!~bot@h.example\r\n:s 376 bot :End of MOTD\r\n"

signal.alarm(50)  # A line that's never flushed would otherwise hang this script.
with subprocess.Popen(
    [os.environ["PROGRAM"], "live", "--burst", "2", "--interval", "200"],
    stdin=subprocess.PIPE, stdout=subprocess.PIPE, stderr=subprocess.PIPE, bufsize=0,
) as live:
    # Each line and each report arrives while the input is still open, and no line comes early.
    start = time.monotonic()
    live.stdin.write(GREETING + b'{"to": ["#a"], "text": "1\\n2\\n3\\n4\\n5"}\n{"to": [], "text": "x"}\n')
    for number in range(1, 6):
        assert live.stdout.readline() == b"PRIVMSG #a :%d\r\n" % number
        assert number <= 2 + (time.monotonic() - start) / 0.2
    assert live.stderr.readline() == b"linebudget: -:4: not sent: there are no recipients\n"

    # What's waiting at the end of the input still goes out at the pace.
    live.stdin.write(b'{"to": ["#a"], "text": "6\\n7"}\n')
    live.stdin.close()
    assert live.stdout.read() == b"PRIVMSG #a :6\r\nPRIVMSG #a :7\r\n"
    assert 7 <= 2 + (time.monotonic() - start) / 0.2
    assert live.wait() == 1
