:irc.example.org 001 herald :Welcome herald!~news@bots.example.org
:irc.example.org 005 herald LINELEN=100 :are supported
{"to": ["#news"], "text": "Version 2.0 is out, with faster builds, smaller downloads, clearer errors and a new café theme."}
:irc.example.org 376 herald :End of the message of the day
:irc.example.org 396 herald project/example/bots/announcer :is now your host
