:irc.example.org 001 newsbot :Welcome to ExampleNet
:irc.example.org 005 newsbot CASEMAPPING=rfc1459 LINELEN=120 TARGMAX=PRIVMSG:3,NOTICE:3 :are supported
:newsbot!~news@bots.example.org JOIN #news
:newsbot!~news@bots.example.org NICK herald
@time=2027-01-06T09:30:00.000Z :ann!ann@example.net PRIVMSG #News :Any word on the release?
@time=2027-01-06T09:30:12.000Z :bob!bob@example.net PRIVMSG herald :Tell me when it's out
@time=2027-01-06T09:31:40.000Z :ann!ann@example.net PART #news :lunch
