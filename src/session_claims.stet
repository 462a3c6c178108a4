// What's proved of `Session.learn`, for any session and any line, and the terms that it's said in.
part of session

// If what was known of the bot was true, it stays true, whatever other people say or do.
pub proof fn what_is_known_stays_true(earlier: Session, line: Message, was: Prefix, now: Prefix) {
  require is_true_of(earlier.bot, was), not earlier.is_history(line)
  require could_report(line, was, now, earlier.rules.name_rule())
  claim is_true_of(earlier.after(line).bot, now)

  // The proof is much quicker with each kind of change taken alone.
  prove if line.command == "396" { is_true_of(earlier.after(line).bot, now) }
  prove if line.command == "NICK" { is_true_of(earlier.after(line).bot, now) }
  prove if line.command == "CHGHOST" { is_true_of(earlier.after(line).bot, now) }
  prove if line.command == "MODE" { is_true_of(earlier.after(line).bot, now) }
  prove if replies.is_reply(line) { is_true_of(earlier.after(line).bot, now) }
}

// Even if it wasn't true, there's now room for whatever a reply shows of the bot.
pub proof fn a_reply_is_allowed_for(earlier: Session, line: Message) {
  claim if not earlier.is_history(line) and replies.addresses(line) is some(addresses) {
    later = earlier.after(line)
    every shown in addresses {
      if earlier.is_bot(shown.name) { later.bot is some(bot) and allows_for(bot, shown) }
    }
  }
}

// And for the prefix of any line of its own, unless that line goes on to give a new address.
pub proof fn an_own_prefix_is_allowed_for(earlier: Session, line: Message) {
  claim if not earlier.is_history(line)
      and line.source is some(source)
      and earlier.is_bot(source.name)
      and line.command is not "001" | "005" | "396" | "CHGHOST"
      and replies.addresses(line) is none {
    earlier.after(line).bot is some(bot) and allows_for(bot, source)
  }
}

// What's shown while a welcome is awaited is held, until that welcome or an ERROR.
pub proof fn early_addresses_are_held(earlier: Session, line: Message) {
  claim {
    later = earlier.after(line)
    later.early_addresses
      == if earlier.is_history(line) {
        earlier.early_addresses
      } else if line.command == "ERROR" or (line.command == "001" and later.bot is not none) {
        []
      } else if earlier.awaits_welcome() and replies.own_address(line) is some(shown) {
        earlier.early_addresses + [shown]
      } else {
        earlier.early_addresses
      }
  }
}

// And the welcome leaves room for all that was held.
pub proof fn early_addresses_are_allowed_for(earlier: Session, line: Message) {
  claim if line.command == "001"
      and not earlier.is_history(line)
      and earlier.after(line).bot is some(bot) {
    every shown in earlier.early_addresses { allows_for(bot, shown) }
  }
}

// A reply never makes anything known, and one about other people changes nothing.
pub proof fn a_reply_only_adds_doubt(earlier: Session, line: Message) {
  claim if replies.addresses(line) is some(addresses) {
    later = earlier.after(line)
    only_adds_doubt(earlier.bot, later.bot)
      and (later.bot == earlier.bot or any shown in addresses { earlier.is_bot(shown.name) })
  }
}

// A line that can only cast doubt never leaves less room for the prefix.
pub proof fn doubt_never_takes_room_away(earlier: Session, line: Message) {
  require line.command is "PRIVMSG" | "NOTICE" | "TAGMSG" | "BATCH"
    or replies.addresses(line) is not none
  claim if earlier.bot is some(was) {
    later = earlier.after(line)
    later.bot is some(now) and prefix_size(now, later.rules) >= prefix_size(was, later.rules)
  }

  // The rules stay, and an unknown part has at least the room that it had when it was known.
  only_a_greeting_changes_the_rules(earlier, line)
  prove only_adds_doubt(earlier.bot, earlier.after(line).bot)
}

pub proof fn history_teaches_nothing(earlier: Session, line: Message) {
  claim if earlier.is_history(line) {
    later = earlier.after(line)
    later.bot == earlier.bot and identical(later.rules, earlier.rules)
  }
}

// A welcome gives the nick, and brings back the default rules.
pub proof fn a_welcome_starts_afresh(earlier: Session, line: Message) {
  claim if line.command == "001" and line.params.size >= 1 and not earlier.is_history(line) {
    later = earlier.after(line)
    later.rules == Rules {} and match Word.of(line.params[0]) {
      some(nick) => later.bot is some(bot) and bot.name == nick
      none => later.bot is none
    }
  }
}

pub proof fn only_a_greeting_changes_the_rules(earlier: Session, line: Message) {
  claim if line.command != "001" and line.command != "005" {
    identical(earlier.after(line).rules, earlier.rules)
  }
}

// Only the end of a live greeting makes the server ready, and a live ERROR or welcome undoes that.
pub proof fn the_stage_follows_the_greeting(earlier: Session, line: Message) {
  claim earlier.after(line).stage
    == if earlier.is_history(line) {
      earlier.stage
    } else {
      match line.command {
        "001" => Stage.greeting
        "376" | "422" if earlier.stage is :greeting => :ready
        "ERROR" => :closed
        else => earlier.stage
      }
    }
}

// The prefix that the server really puts on the bot's lines.
pub data Prefix { nick: Raw, user: Raw, host: Raw }

// The nick is right, and so is each other part that's known.
spec fn is_true_of(bot: Bot?, real: Prefix) -> Bool {
  bot is some(Bot { name, user, host })
    and name == real.nick
    and (user.known else real.user) == real.user
    and (host.known else real.host) == real.host
}

// An honest server could send this line, after its welcome, as the bot's prefix goes from `was` to
// `now`.
spec fn could_report(line: Message, was: Prefix, now: Prefix, mapping: CaseMapping) -> Bool {
  is_own = line.source is some(source) and mapping.is_same(was.nick, source.name)

  // A message or its BATCH line may be history that nothing marks, and then its prefix is old.
  may_be_old = line.command is "PRIVMSG" | "NOTICE" | "TAGMSG" | "BATCH"
  if is_own
      and not may_be_old
      and line.source is some(source)
      and ((source.user else was.user) != was.user or (source.host else was.host) != was.host) {
    return false
  }

  params = line.params
  if line.command == "NICK" and is_own and params.size >= 1 and Word.of(params[0]) is not none {
    now == Prefix { ..was, nick: params[0] }
  } else if line.command == "CHGHOST" and is_own and params.size >= 2 {
    now == Prefix { ..was, user: params[0], host: params[1] }
  } else if line.command == "396" and params.size >= 2 {
    now.nick == was.nick
      and not now.user.has('@')
      and not now.host.has('@')
      and (params[1] == now.user + "@" + now.host
        or (params[1] == now.host and now.user == was.user))
  } else if line.command == "MODE"
      and params.size >= 2
      and mapping.is_same(was.nick, params[0])
      and params[1].has('x') {
    now.nick == was.nick and now.user == was.user
  } else {
    line.command != "001" and now == was
  }
}

// If this were the real address, it would be known, or else unknown with room kept for it.
spec fn allows_for(bot: Bot, shown: Source) -> Bool {
  (shown.user is not some(user) or may_be(user, bot.user, 0))
    and (shown.host is not some(host) or may_be(host, bot.host, 0))
}

// It's the same nick, each other part is as it was or is unknown, and no size is forgotten.
spec fn only_adds_doubt(earlier: Bot?, later: Bot?) -> Bool {
  (some(was), some(now)) = (earlier, later) else return later == earlier
  now.name == was.name
    and (now.user.known is none or now.user.known == was.user.known)
    and (now.host.known is none or now.host.known == was.host.known)
    and now.user.longest >= was.user.longest
    and now.host.longest >= was.host.longest
}
