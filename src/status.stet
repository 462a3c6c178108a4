// Describes what was learned from a session, for a person to read.
import printf
import ./charset
import ./server { Command, Rules }
import ./session { Bot }

pub fn describe(bot: Bot, rules: Rules) -> List<Text> {
  var lines: List<Text> = [
    "nick: {charset.to_text(bot.name)}",
    "user: {charset.to_text(bot.user.known else "unknown")}",
    "host: {charset.to_text(bot.host.known else "unknown")}",
    "prefix: {session.prefix_size(bot, rules)} bytes",
    "line limit: {rules.line_limit} bytes",
    "case mapping: {rules.name_rule().label}",
  ]

  for command in Command.all {
    lines.push(match rules.target_limit(command) {
      :at_most(count) => "{command.word} recipients: {count}"
      :unlimited => "{command.word} recipients: unlimited"
    })
  }

  lines.map(line => printf.replace_control_chars(line))
}
