# Reviews

## 2027-01-06: independent review
Read the spec, the code and the claims, and ran the built program on cut, malformed and replayed
sessions, odd JSON, Unicode names, odd time tags, unclosed batches, and inputs of several megabytes.
Ran `stet test --for 3m`. Found no panic, slow input or injected command. No real server was tried.

### Bugs, worst first
Sizes are those of the longest relayed line, for 900 bytes of text on a 512-byte server. The history
has a failing test, a wider check and a fix for each.

| Input | Right answer | What it did |
|-|-|-|
| The bot's old message, from a shorter host, replayed with no batch | Lines fit | 532 bytes |
| A session that ends in the middle of a 396, a NICK or a welcome | At least a warning | Up to 540 bytes, silently |
| Text with rows of colored spaces | Everything visible arrives | Dropped the rows |
| A session with CR CR LF endings and two nick changes | The last nick counts | Missed it: 515 bytes |
| A 396, CHGHOST or NICK with an empty value | Lines fit | Up to 535 bytes |
| `decode` of an old QUIT in one channel's history | Shown in that channel | Showed it in others, and hid the real one |
| `decode` of a multiline message cut off by a reconnection | Shown in its place | Showed it last, under another title |

### Left for the owner, who has since decided
This is how the review found them. The first two have been mended, and so has a host that only a
reply shows. The rest stay as they are, and README.md lists them as limits.
- **A cut last line is still believed,** now with a warning. NOTES.md has the question.
- **Latin-1 and UTF-8 spellings are one name.** On a server that allows both, a stranger whose nick
  is the bot's `café` in Latin-1 is taken for the bot (534 bytes), and `decode` merges two channels
  that differ that way. The alternative is to keep names as bytes throughout.
- **A host change that the server doesn't report is missed,** even if a WHOIS or USERHOST reply
  shows it, and an old JOIN that's replayed with no batch is believed. The alternative is an option
  that always keeps room for the longest host.
- **One person can get two copies** as `#room` and `@#room`, or as `ann` and `ann@server`.
- **Unicode names follow RFC 8265,** also where the server says `rfc7613`. So `straße` and `STRASSE`
  are two recipients, as are `ΟΔΟΣ` and `οδοσ`, and a server that folds them sends two copies.
- **An unknown CASEMAPPING, such as `rfc3454`, gets a warning and `rfc1459`.** Then `É` and `é` both
  get a copy, and `a{` is dropped as a repeat of `a[`. The alternative is to refuse the session.

## 2027-01-07: review after `live` and labels
Read the spec, the code and the claims, and ran the built program against a separate model client.
It took 120,000 random announcements, most with labels, through both `encode` and `live`, and 1,500
paced runs whose host, limits and connection changed between lines. Also tried odd JSON, signals,
sockets, slow and closed readers, input in small pieces, odd logs and a 40 MB message. Found no
panic, slow input, injected command, or lost, repeated or wrongly formatted text. No real server
was tried.

Below, the session begins with `:s 001 bot :Welcome bot!~bot@h.example`, and HOST stands for
`project/example/bots/announcer`. Sizes are those of the longest relayed line, for a long text to
`#a` on a 512-byte server.

### Bugs, worst first
Both are narrow. The first has since been mended, and the owner has left the second as it is.
1. **A new host on the bot's own BATCH line is missed.**
   - Input: the session's last line is `:bot!~bot@HOST BATCH +1 draft/multiline #a`.
   - Right answer: lines fit. NOTES.md says that the host comes from the prefix of the bot's "own
     lines other than messages", and an AWAY with that prefix does give 512 bytes.
   - What it did: `status` still says `h.example`, and `encode` and `live` give 533 bytes, with no
     warning and exit code 0. Lines fit again once a message in that batch shows the host.
2. **A group leaves a short text one byte too few, if the label needs a reset on that line.**
   - Input: `LINELEN=161 TARGMAX=PRIVMSG:`, the recipients `#channel-number-01` to
     `#channel-number-04`, the label `\u000303[CI]\u0003`, and the text
     `5 builds passed, and the release is now ready.`
   - Right answer: the text stays whole, on a line to three channels and a line to the fourth, as it
     does with `LINELEN=160`. NOTES.md lets a group leave less than half of the line only if the
     text needs less, and with its reset this text needs 47 bytes.
   - What it did: `encode` grouped all four, which left 46 bytes, and put `ready.` on a second line.

### Left for the owner
Each of these follows the tickets or NOTES.md, but could hurt a user. The announcement with a tab
has since been mended, and the owner has left the rest as they are.
- **After a reconnection, `live` sends as soon as it reads 376.** Five waiting lines came out at
  once, before the bot could have joined its channels. A channel that bars outsiders would reject
  them, and nothing is reported. If the server hides the host just after 376, they're 533 bytes.
  The alternative is a way for the bot to say when it's ready, or advice to pass 376 on late.
- **A reader that pauses gets a burst.** Writes to a pipe end at once, so with `--interval 100`, 34
  lines were waiting after 3 seconds, and the README's `forward` would send them together.
- **`live` reads no input while the pace lets it print.** With `--interval 0` or a burst of 1,000,
  and a stalled reader, all 850 lines of a message were sized for the old host, though most were
  printed seconds after a 396 was written. The alternative is to read before each line.
- **A signal loses what's waiting, with no report.** And a restarted `live` prints nothing, and
  gives no warning, until it's told a greeting or its input ends.
- **Only four kinds of reply cast doubt on the host.** A WHOX (354), NAMES (353) or logout (901)
  reply that showed HOST left lines of 533 bytes. README.md now names the four.
- **Under `rfc8265`, the server's spelling of a name can be longer than the bot's.** If the bot
  joined `#ｎｅｗｓ` and writes to `#news`, a server that relays its own spelling makes 520 bytes.
- **An announcement that `live` takes for a server's line is lost with exit code 0.** One with a tab
  before its `{` only gets "ignored a line that isn't an IRC message", though `encode` sends it.
- **A tab or a no-break space counts as something to see.** A text of just one is accepted, and such
  a line within a text is sent, where it looks like the label alone.

## 2027-01-07: review of `decode`, files and Unicode
Looked where the last review didn't. Read the code, and ran the built program on:
- logs with reconnections, nested and repeated history, and odd CTCP, tags and times, and a million
  random lines;
- 10,000 texts built from known graphemes, piped from `encode` into `decode`;
- 18,000 pairs of names under `rfc8265`, against Python's Unicode tables. Only halfwidth Hangul and
  U+FFE3 differed, and that RFC allows neither in a name;
- odd greetings, and links, pipes, folders, closed streams and a full disk;
- 200,000 conversations, quits or open batches, and megabytes of flags, accents or codes. None took
  over a second.

Found no panic, lost message, cut grapheme or control character in what's decoded. No real server
was tried. The last review's two bugs are still there. WELCOME stands for
`:s 001 bot :Welcome bot!~bot@h.example`, and HOST and the sizes are as above.

### Bugs, worst first
Both are in `decode`, and give no warning and exit code 0. Both have since been mended.
1. **Once the rule for names changes, one channel is shown as two, and two as one.** That happens in
   a log that begins partway through a connection, as a daily log does, and then has a reconnection.
   - Input:

         :ann[m]!a@h PRIVMSG #dev[ops] :before
         WELCOME
         :s 005 bot CASEMAPPING=ascii :are supported
         :bob!b@h PRIVMSG #dev[ops] :after
         :ann[m]!a@h QUIT :bye
         :eve!e@h PRIVMSG #dev{ops} :elsewhere

   - Right answer: `#dev[ops]` has `before`, `after` and the quit, and `#dev{ops}` has `elsewhere`.
     A name that's spelled the same is one name under either rule, and the server has just said that
     these two channels differ. NOTES.md shows a quit where that person "has been seen and hasn't
     left".
   - What it did: printed two conversations titled `#dev[ops]`, one with `before` and `elsewhere`
     and one with `after`, and left out the quit. `#Équipe` is split, and `Émile`'s quit is lost, in
     the same way under `UTF8MAPPING=rfc8265`.
2. **A JOIN or PART of several channels is shown in a channel that doesn't exist.** This is narrow,
   since servers usually relay one channel a line, but a log with the bot's own lines can have it.
   - Input: WELCOME, `JOIN #a,#b`, `:ann!a@h PRIVMSG #a :hi`, `:ann!a@h PART #a,#b` and
     `:ann!a@h QUIT :bye`.
   - Right answer: the join and the part are shown in both `#a` and `#b`, as a PRIVMSG to `#a,#b`
     is. The quit isn't shown, since ann has left.
   - What it did: put the join and the part under `== #a,#b ==`, and showed the quit in `#a`.

### Left for the owner
Each of these follows NOTES.md or isn't covered by it, but could hurt a user. A 396 or 900 before
the welcome now counts, and the owner has left the rest as they are.
- **What the server says before its welcome is forgotten.** With a 396 and a 900 that show HOST just
  before WELCOME, as a login during registration could give, `encode` and `live` made 533 bytes. A
  `LINELEN=300` sent then is lost too. The alternative is to let such lines cast doubt on the
  welcome.
- **Text can put another bot's command at the start of a line.** `New issue: `, 465 `x`s and
  ` !kick ann` gave the line `PRIVMSG #a :!kick ann`, and a line break does the same. The server
  sees no command, but a channel's services may obey one from the bot. A label prevents it, which
  README.md could advise for other people's text.
- **A session that's cut just before a new value is accepted in silence.** With `:s 396 bot` as its
  unended last line, lines were 533 bytes with HOST. The alternative is to refuse any unended 396,
  005, or CHGHOST or NICK of the bot's.
- **If a log loses the line that closes some history, a later batch with its id is history too.**
  A 396 in it was missed (533 bytes), and a netsplit's quit was shown in the wrong channel.
- **`decode` doesn't mark history.** A message that's seen live and then replayed is shown twice,
  even with the same `msgid`. If the bot's nick has changed, replayed private messages go under
  `ann and bot`, apart from `ann`, though their batch names ann.
- **`decode` goes by nicks, not people.** After ann becomes `ann_away`, her private messages go
  under a new title, and those of a stranger who takes `ann` go under hers. And after the bot leaves
  a channel, later quits and nick changes are still shown there.
