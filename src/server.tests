fn rules_from(tokens: Str) -> Rules {
  var rules = Rules {}
  for token in tokens.words() { rules.apply(token) }
  rules
}

const every_token =
  "LINELEN=1024 CASEMAPPING=ascii USERLEN=18 HOSTLEN=90 CHANTYPES=# STATUSMSG=@+ MAXTARGETS=3"

test "each token sets its rule, and others are ignored" {
  expect rules_from("{every_token} NETWORK=Example SAFELIST") == Rules {
    line_limit: 1024,
    case_mapping: :ascii,
    max_user_size: 18,
    max_host_size: 90,
    channel_types: "#",
    status_marks: "@+",
    targets_of_any_command: :at_most(3),
  }
}

test "a withdrawn token goes back to its default" {
  withdrawals = every_token.words().map(token => "-{token.cut('=').0}").join(" ")
  expect rules_from("{every_token} TARGMAX=NOTICE:2 {withdrawals} -TARGMAX") == Rules {}
}

test "recipients are grouped only where the server says so" {
  expect rules_from("").target_limit(:privmsg) == :at_most(1)
  expect rules_from("MAXTARGETS=4").target_limit(:notice) == :at_most(4)
  expect rules_from("TARGMAX=").target_limit(:privmsg) == :at_most(1)
  expect rules_from("TARGMAX=JOIN:,privmsg:4,NOTICE:2").target_limit(:privmsg) == :at_most(4)
  expect rules_from("TARGMAX=PRIVMSG:4,NOTICE:").target_limit(:notice) == :unlimited
  expect rules_from("TARGMAX=PRIVMSG:4 MAXTARGETS=9").target_limit(:notice) == :at_most(1)
}

test "UTF8MAPPING overrides CASEMAPPING, in either order" {
  expect rules_from("UTF8MAPPING=rfc8265 CASEMAPPING=ascii").name_rule() == :precis
  expect rules_from("CASEMAPPING=ascii UTF8MAPPING=rfc8265").name_rule() == :precis
  expect rules_from("CASEMAPPING=ascii UTF8MAPPING=rfc8265 -UTF8MAPPING").name_rule() == :ascii
}

test "a value that makes no sense is refused" {
  token = each(
    "LINELEN",
    "LINELEN=0",
    "LINELEN=-5",
    "HOSTLEN=9223372036854775807",
    "USERLEN=99999999999999999999",
    "TARGMAX=PRIVMSG",
    "TARGMAX=PRIVMSG:0",
    "CASEMAPPING=klingon",
  )

  expect rules_from(token) fails BadValue {}
}

test "a target's channel" {
  rules = rules_from("CHANTYPES=#& STATUSMSG=&@")
  expect rules.channel_of(each("#room", "@#room", "&#room")) == "#room"
  expect rules.channel_of("&local") == "&local"
  expect rules.channel_of(each("", "@", "ann", "+room", "é#")) is none
}
