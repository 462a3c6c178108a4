// Reads the addresses in a server's replies to WHOIS, WHO, a login, USERHOST and a host change.
import ./message { Message, Source, Word }

// Returns everyone whose address the line gives, or none if it isn't a 311, 352, 900 or 302.
pub fn addresses(line: Message) -> List<Source>? {
  match (line.command[..], line.params[..]) {
    ("311", [_, nick, user, host, ..]) => [address(nick, user, host)]
    ("352", [_, _, user, host, _, nick, ..]) => [address(nick, user, host)]
    ("900", [_, mask, ..]) => if parse_mask(mask) is some(found) { [found] } else { [] }
    ("302", [_, entries, ..]) => entries.split(' ').filter_map(entry => parse_userhost(entry))
    ("311" | "352" | "900" | "302", _) => []
    else => none
  }
}

// The address in a host change or a login, which a server only sends to the client that it's about.
pub fn own_address(line: Message) -> Source? {
  match (line.command[..], line.params[..]) {
    ("396", [nick, shown, ..]) => match shown.cut('@') {
      (user, some(host)) => address(nick, user, host)
      (host, none) => Source { name: nick, host: Word.of(host) }
    }
    ("900", [_, mask, ..]) => parse_mask(mask)
    else => none
  }
}

fn address(nick: [u8], user: [u8], host: [u8]) -> Source {
  Source { name: nick, user: Word.of(user), host: Word.of(host) }
}

// Reads NICK!USER@HOST, which has to have all three parts.
fn parse_mask(mask: [u8]) -> Source? {
  (before_host, host) = mask.cut('@')
  (nick, user) = before_host.cut('!')
  address(nick, try user, try host)
}

// Reads NICK=+USER@HOST. An operator's nick has a * after it, and - in place of + means away.
fn parse_userhost(entry: [u8]) -> Source? {
  (marked_nick, some(rest)) = entry.cut('=') else return none
  user_and_host = try (rest.strip_prefix("+") else rest.strip_prefix("-"))
  (user, host) = user_and_host.cut('@')
  address(marked_nick.strip_suffix("*") else marked_nick, user, try host)
}
