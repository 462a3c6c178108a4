# Reviews

## 2027-01-06: independent review
Read the spec, the code and the claims, and ran the built program on cut, malformed and replayed
sessions, odd JSON, Unicode names, odd time tags, unclosed batches, and inputs of several megabytes.
Ran `stet test --for 3m`. Found no panic, slow input or injected command. No real server was tried.

### Bugs, worst first
Sizes are those of the longest relayed line, for 900 bytes of text on a 512-byte server. The history
has a failing test, a wider check and a fix for each.

| Input | Right answer | What it did |
|-|-|-|
| The bot's old message, from a shorter host, replayed with no batch | Lines fit | 532 bytes |
| A session that ends in the middle of a 396, a NICK or a welcome | At least a warning | Up to 540 bytes, silently |
| Text with rows of colored spaces | Everything visible arrives | Dropped the rows |
| A session with CR CR LF endings and two nick changes | The last nick counts | Missed it: 515 bytes |
| A 396, CHGHOST or NICK with an empty value | Lines fit | Up to 535 bytes |
| `decode` of an old QUIT in one channel's history | Shown in that channel | Showed it in others, and hid the real one |
| `decode` of a multiline message cut off by a reconnection | Shown in its place | Showed it last, under another title |

### Left for the owner, who has since decided
This is how the review found them. The first two have been mended, and so has a host that only a
reply shows. The rest stay as they are, and README.md lists them as limits.
- **A cut last line is still believed,** now with a warning. NOTES.md has the question.
- **Latin-1 and UTF-8 spellings are one name.** On a server that allows both, a stranger whose nick
  is the bot's `café` in Latin-1 is taken for the bot (534 bytes), and `decode` merges two channels
  that differ that way. The alternative is to keep names as bytes throughout.
- **A host change that the server doesn't report is missed,** even if a WHOIS or USERHOST reply
  shows it, and an old JOIN that's replayed with no batch is believed. The alternative is an option
  that always keeps room for the longest host.
- **One person can get two copies** as `#room` and `@#room`, or as `ann` and `ann@server`.
- **Unicode names follow RFC 8265,** also where the server says `rfc7613`. So `straße` and `STRASSE`
  are two recipients, as are `ΟΔΟΣ` and `οδοσ`, and a server that folds them sends two copies.
- **An unknown CASEMAPPING, such as `rfc3454`, gets a warning and `rfc1459`.** Then `É` and `é` both
  get a copy, and `a{` is dropped as a repeat of `a[`. The alternative is to refuse the session.
