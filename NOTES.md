# Notes

## Open questions
- **Which line has to fit when recipients are grouped?** Most servers relay a copy that names one
  recipient, but the brief says that every line fits once the prefix is added. So the whole list of
  recipients is counted, which is safe either way.
- **What if the session never shows the bot's user name or host?** The brief only speaks of the
  known prefix. Room is kept for the longest that the server allows.
- **What happens to the rest of a queue when one announcement can't be sent?** The others go out,
  and the exit code is 1. So a caller should retry only the announcements that were reported.

## Rules that must always hold
1. No line loses its ending: it fits the server's limit after the bot's prefix is added.
2. No character is cut in two.
3. Nothing in a message, or in a recipient's name, is ever taken for a command.
4. Every recipient gets one copy, however many ways its name is spelled.
5. No line names more recipients than the server allows.
6. Everything visible in a message arrives, in order, and formatted as it was written.
7. Nothing that someone says on IRC can control the terminal that shows the decoded conversation.
