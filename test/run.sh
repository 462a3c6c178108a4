#!/bin/sh
# Tests the output and exit codes of the built program, $PROGRAM. It runs in an empty folder.
set -eu

# Runs a command, saves what it prints in the files out and err, and checks its exit code.
expect_exit() {
  expected_code=$1
  shift
  code=0
  "$@" > out 2> err || code=$?
  if [ "$code" != "$expected_code" ]; then
    echo "$*: expected exit code $expected_code, but got $code: $(cat err)"
    exit 1
  fi
}

expect_text() {
  grep -qF -- "$2" "$1" || { echo "expected '$2' in $1, but got: $(cat "$1")"; exit 1; }
}

printf ':s 001 bot :Welcome bot!u@h\r\n:s 005 bot TARGMAX=PRIVMSG:4 :are supported\r\n' > session
expect_exit 0 "$PROGRAM" status session
expect_text out 'prefix: 9 bytes'

printf '%s\n' '{"to": ["#a", "#A", "b"], "text": "\u0002hi\r\nQUIT"}' '{"to": [], "text": "x"}' > queue
printf 'PRIVMSG #a,b :\002hi\r\nPRIVMSG #a,b :\002QUIT\r\n' > expected
expect_exit 1 "$PROGRAM" encode session queue
cmp expected out
expect_text err 'queue:2: not sent: there are no recipients'

expect_exit 0 "$PROGRAM" decode expected
expect_text out '<me> QUIT'

expect_exit 2 "$PROGRAM" status missing
expect_text err 'no such file or folder'

{ cat session; printf ':s 376 bot :End of MOTD\r\n'; cat queue; } > stream
expect_exit 1 "$PROGRAM" live < stream
cmp expected out
expect_text err '-:5: not sent: there are no recipients'

if [ -w /dev/full ]; then
  for arguments in 'encode session queue' 'live < stream' 'decode expected' 'status session'; do
    expect_exit 2 sh -c "\"\$PROGRAM\" $arguments > /dev/full"
    expect_text err 'the disk is full'
  done
fi

expect_exit 0 "$PROGRAM" --help
expect_text out usage
