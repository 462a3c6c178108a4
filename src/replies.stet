// Reads the addresses in a server's replies to WHOIS, WHO, a login, USERHOST and a host change.
import ./message { Mask, Message, Source }

pub fn is_reply(line: Message) -> Bool { line.command is "311" | "352" | "900" | "302" }

// Returns everyone whose address the line gives, or none if it isn't one of those replies.
pub fn addresses(line: Message) -> List<Source>? {
  match (line.command[..], line.params[..]) {
    ("311", [_, nick, user, host, ..]) => [address(nick, user, host)]
    ("352", [_, _, user, host, _, nick, ..]) => [address(nick, user, host)]
    ("900", [_, mask, ..]) => if parse_login(mask) is some(found) { [found] } else { [] }
    ("302", [_, entries, ..]) => entries.split(' ').filter_map(entry => parse_userhost(entry))
    else => if is_reply(line) { [] } else { none }
  }
}

// The address in a host change or a login, which a server only sends to the client that it's about.
pub fn own_address(line: Message) -> Source? {
  match (line.command[..], line.params[..]) {
    ("396", [nick, shown, ..]) => parse_host_change(nick, shown).source()
    ("900", [_, mask, ..]) => parse_login(mask)
    else => none
  }
}

// Reads the HOST or USER@HOST of a 396.
pub fn parse_host_change(nick: [u8], shown: [u8]) -> Mask {
  match shown.cut('@') {
    (user, some(host)) => Mask { name: nick, user, host }
    (host, none) => Mask { name: nick, user: none, host }
  }
}

fn address(nick: [u8], user: [u8], host: [u8]) -> Source {
  Mask { name: nick, user, host }.source()
}

// Unlike a line's prefix, this has to have all three parts, like the fields of any other reply.
fn parse_login(text: [u8]) -> Source? {
  mask = Mask.parse(text)
  address(mask.name, try mask.user, try mask.host)
}

// Reads NICK=+USER@HOST. An operator's nick has a * after it, and - in place of + means away.
fn parse_userhost(entry: [u8]) -> Source? {
  (marked_nick, some(rest)) = entry.cut('=') else return none
  user_and_host = try (rest.strip_prefix("+") else rest.strip_prefix("-"))
  (user, host) = user_and_host.cut('@')
  address(marked_nick.strip_suffix("*") else marked_nick, user, try host)
}
