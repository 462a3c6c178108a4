# Notes

## Open questions
None.

## Rules that must always hold
1. No line loses its ending: with the bot's prefix added, it fits the server's limit. For `live`,
   those are the prefix and the limits that are known as the line is printed.
2. No character is cut in two.
3. Nothing in a message, a label or a recipient's name is ever taken for a command.
4. No line names more recipients than the server allows.
5. Each recipient, however many ways its name is spelled, gets everything visible in an announcement
   once, in order and formatted as it was written, or else the announcement is reported. In `live`,
   that holds whatever changes meanwhile, and for every announcement that `encode` would send.
6. Every line of a labeled announcement begins with its label, also after `live` splits the rest
   again.
7. `live` never prints lines faster than its pace allows.
8. Nobody else is taken for the bot.
9. Nothing that someone says on IRC can control the terminal that shows the decoded conversation.
10. A change in the rule for names never starts a second conversation under the same title.

## Other rules
These are the rules that neither SPEC.md nor README.md gives.

**Learning from a session**
- The bot's nick comes from 001 and its own NICK. Its user name and host come from a whole
  `nick!user@host` at the end of 001, the prefix of its own lines other than messages and BATCH
  lines, 396 and CHGHOST. The latest counts.
- A message (PRIVMSG, NOTICE or TAGMSG) or a BATCH line with the bot's nick may be old, and a reply
  about the bot (311, 352, 900 or 302) may show its hidden host. So these never make a part known,
  and make one unknown if they show another value. A value that's empty or has a space is passed
  over, and so is a whole reply that lacks a field.
- A new user name or host that's empty or has a space makes that part unknown. A NICK to such a
  name is ignored, and a 001 with one leaves the bot unwelcomed.
- A change to the bot's user mode `x` makes its host unknown until a later line shows it.
- A known user name or host takes just its own size. An unknown one takes the server's limit, or the
  size of the longest that's been shown for the bot since the latest welcome, if that's more. That
  covers the welcome's address, the prefix of any of its own lines, 396, CHGHOST and those replies,
  but not a value that's empty or has a space.
- Each 001 starts a new connection, and all that was learned is forgotten. The exception is a 396 or
  900 from before the first welcome, or after an `ERROR`, with no further `ERROR` since. That counts
  as a reply about the bot just after the welcome, whatever nick it names. A 001 that leaves the bot
  unwelcomed isn't that welcome, and doesn't end the wait.
- Unless 005 says otherwise, a line has 512 bytes and one recipient, names compare by `rfc1459`, a
  user name has up to 10 bytes after a `~`, and a host up to 64.
- TARGMAX overrides MAXTARGETS, and UTF8MAPPING overrides CASEMAPPING.
- A session's line that isn't IRC, or a 005 value that isn't understood, is ignored with a warning.
  That doesn't change the exit code of `encode` or `status`.
- An incoming byte that isn't UTF-8 is shown as Latin-1, and takes one byte in the prefix. A name
  with one is never the same as its UTF-8 spelling, so `decode` may give two conversations the same
  title. Under `rfc8265`, such a byte still matches its own other case in Latin-1.
- A line ends at an LF, and any CRs just before that are part of the ending.
- A session's last line, or `live`'s, can be refused as cut short even if only its LF is missing,
  and even if all that it would change is the room that's kept for the prefix. Any other line with
  no ending counts as whole, including an `ERROR`, a 376, a 422 or an announcement.

**Encoding**
- An announcement is refused if it has an unknown field, no recipients, a name that can't be a
  parameter, nothing visible for text, or no room on a line.
- Repeated recipients are dropped within an announcement, and the first spelling is used. If a new
  rule for names makes two recipients one, `live` drops the later spelling with no report.
- A line's whole list of recipients counts toward the limit, though most servers relay just one.
- A group stops growing when it would leave the text less than half of the line, unless the text
  needs less. It always leaves at least 40 bytes. When `live` groups the rest again, the text needs
  the room of what's left, with the codes that reopen its formatting.
- A line breaks after a space, which stays on that line. A word that's longer than a line is cut
  between graphemes, or between characters if one grapheme is too long.
- CR and LF in the text start a new line, and formatting carries over.
- A line that would have only spaces and codes isn't sent, unless a space can be seen: it has a
  background color, or is reversed, underlined or struck through. So a recipient has the whole text
  once only what can't be seen is left.

**Labels**
- A label's bytes come off a line's room first, as those of `ACTION ` do. The rules for grouping,
  splitting and lack of room apply to what's left.
- The reset after a label that leaves formatting on is on every line, and counts as the label's. One
  that only keeps a color code from swallowing the text is just on the lines that need it. It counts
  as reopened formatting does, but not toward a group's size.
- A label alone doesn't make a line worth sending, or a text worth accepting.
- An empty label is the same as none. One that isn't a string, even `null`, is refused.

**Running live**
- An announcement's turn comes when its first line could be printed, pace and all.
- A refusal that no server could change, such as bad JSON, a bad name or a bad label, waits for the
  server and for earlier announcements, but not for the pace. Once the input has ended, no refusal
  waits for the pace.
- The rest of an announcement is dropped as soon as a change leaves it no room, even if the room
  would come back. Changes during a greeting only count once the server is ready.
- A line counts toward the pace from when its write ends, so a write that has to wait for the reader
  doesn't earn a burst.
- Unfinished announcements are also reported when the last line is cut short, or the input or output
  fails. The exit code is then 2.

**Decoding**
- Messages, notices, CTCP, joins, parts, kicks and topics are shown. A nick change or a quit is
  shown where that person has been seen and hasn't left. Other commands are left out.
- A line is shown once for each entry in its list of targets, even a repeated one. A KICK gives a
  line for each nick in its list, in its one channel or in the one at the same position. With any
  other number of channels, it can't be decoded, and none of it is shown.
- If a name matches several titles or nicks, it's the one that's spelled the same, or else the
  earliest. A change of rule alone moves and merges nothing. A multiline message is compared when
  its batch ends.
- A title or a nick is known by the spelling that it was first seen in. A quit or a nick change
  frees the old nick, and a new nick counts as first seen then, in place of the one that it matches.
- A replayed nick change or quit is shown only in the conversation whose history it's in. Nobody
  counts as seen, or as having left, because of a replay.
- A multiline batch that never closes is shown where its connection ends.
- A line with no prefix is taken to be the bot's own, so the encoder's output can be decoded.
- A private conversation is named for the other party, or for both if neither is known as the bot.
  Those two match its title in either order.
- A `time` tag that isn't valid is ignored. A tab becomes a space, and other control characters and
  direction marks become U+FFFD.
