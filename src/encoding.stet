// Turns an announcement into the lines that the bot sends.
part draft, delivery, proofs/delivery, proofs/encoding

import json { Json }
import ./labels { Label }
import ./names { CaseMapping }
import ./reading
import ./recipients
import ./server { Command, Rules, TargetLimit }
import ./session { Bot }
import ./splitting { Place, Script }

// An action is a CTCP request, and each of its lines has to be a whole one.
pub table Kind | command: Command | before_text: Str | after_text: Str {
  privmsg      | :privmsg         | ""               | ""
  notice       | :notice          | ""               | ""
  action       | :privmsg         | "\u{1}ACTION "   | "\u{1}"
}

pub data Announcement { to: List<Text>, text: Text, kind: Kind = :privmsg, label: Text = "" }

pub Announcement is Json

pub type Refusal = no_recipients | bad_recipient(Text) | bad_label | no_text | no_room(List<Text>)

pub fn Refusal.reason(self) -> Text {
  match self {
    :no_recipients => "there are no recipients"
    :bad_recipient(name) => "{json.quote(name)} can't be a recipient's name"
    :bad_label => "a label can't have a line break, a NUL or the CTCP byte"
    :no_text => "there's no text to show"
    :no_room(group) => "a line to {group.join(",")} has no room for the text"
  }
}

pub type Line { pub readonly kind: Kind, pub readonly to: List<Text>, label: Label, text: Text }
  claim not @to.is_empty() and every name in @to { is_one_parameter(name) }
  claim reading.is_inert(@label.text) and reading.is_inert(@text)
  claim reading.stay_apart(@label.text, @text)

spec fn is_one_parameter(name: [u8]) -> Bool {
  name.size > 0
    and name[0] != ':'
    and not name.has(' ')
    and not name.has(',')
    and reading.is_inert(name)
}

// The line as it's sent.
pub fn Line.wire(self) -> Text {
  // The server sees one command, and a client sees a CTCP request only in an action.
  claim result.ends_with("\r\n")
  claim every byte in result.bytes[..result.size - 2] {
    byte != '\r' and byte != '\n' and byte != 0
  }

  claim if @kind is not :action { not result.has(0x01) }

  // It says what the Line does, so what's proved of Lines is true of what's sent.
  claim result == match @kind {
    :privmsg => "PRIVMSG " + @to.join(",") + " :" + @label.text + @text + "\r\n"
    :notice => "NOTICE " + @to.join(",") + " :" + @label.text + @text + "\r\n"
    :action => "PRIVMSG " + @to.join(",") + " :\u{1}ACTION " + @label.text + @text + "\u{1}\r\n"
  }

  frame(@kind, @to, @label.text, @text)
}

fn frame(kind: Kind, to: [Text], label: Str, text: Str) -> Text {
  "{kind.command.word} {to.join(",")} :{kind.before_text}{label}{text}{kind.after_text}\r\n"
}

// The texts that the server relays to the recipient that has this key. A line that names it twice
// is relayed twice.
spec fn relayed(lines: [Line], mapping: CaseMapping, key: [u8]) -> [[u8]] {
  lines.flat_map(
    line => range_list(0, recipients.mentions(line.to, mapping, key)).map(_ => line.text.bytes)
  )
}

// It has recipients and something to read, each name could be a nick or a channel, the label is
// harmless, and a line to any one of them would have 40 bytes left for text.
spec fn is_sendable(announcement: Announcement, line_size: Int) -> Bool {
  claim if result { line_size > 0 }

  framing = match announcement.kind {
    :privmsg => "PRIVMSG  :\r\n".size
    :notice => "NOTICE  :\r\n".size
    :action => "PRIVMSG  :\u{1}ACTION \u{1}\r\n".size
  }

  label_size = announcement.label.size
    + if labels.has_control_byte(announcement.label) { 1 } else { 0 }
  not announcement.to.is_empty()
    and reading.is_inert(announcement.label)
    and not reading.is_blank(reading.meant(announcement.text))
    and every name in announcement.to {
      is_one_parameter(name)
        and (every byte in name.bytes { byte >= ' ' })
        and framing + name.size + label_size + 40 <= line_size
    }
}

// Returns all of the announcement's lines, or refuses it whole. A Delivery would make the same
// lines if nothing changed, but it takes up to twice as long, since it looks ahead and regroups at
// each one.
pub fn encode(announcement: Announcement, bot: Bot, rules: Rules) -> List<Line> {
  claim if is_sendable(announcement, rules.line_limit - session.prefix_size(bot, rules)) {
    succeeds
  }

  claim if succeeds {
    every line in result {
      session.prefix_size(bot, rules) + line.wire().size <= rules.line_limit
    }
  }

  claim if succeeds {
    every line in result {
      if rules.target_limit(line.kind.command) is :at_most(limit) { line.to.size <= limit }
    }
  }

  // Every recipient is on some line, in one spelling or another.
  claim if succeeds {
    every name in announcement.to {
      any line in result {
        any other in line.to { rules.name_rule().key(other) == rules.name_rule().key(name) }
      }
    }
  }

  // Each recipient reads the whole message just once, however many ways its name is spelled.
  claim if succeeds {
    every name in announcement.to {
      reading.shows_whole(
        relayed(result, rules.name_rule(), rules.name_rule().key(name)),
        reading.meant(announcement.text),
      )
    }
  }

  claim if succeeds {
    every line in result { line.label.is_for(announcement.label) }
  }

  // Nobody else gets any of it.
  claim if succeeds {
    every line in result {
      line.kind == announcement.kind and every name in line.to { announcement.to.has(name) }
    }
  }

  Announcement { to, text, kind, .. } = announcement
  draft = Draft.new(announcement)
  budget = line_budget(bot, rules) else fail Refusal.no_room(to)
  prove if is_sendable(announcement, budget) {
    every name in to {
      name.size + splitting.ample_room <= draft.shared_room(budget)
    }
  }

  mapping = rules.name_rule()
  groups = recipients.group(
    recipients.without_repeats(to, mapping),
    rules.target_limit(kind.command),
    draft.room_for_names(draft.script.start(), budget),
  )

  var lines = List<Line>()
  for at, group in groups {
    invariant every earlier in groups[..at] {
      any line in lines { line.to == earlier }
    }

    invariant every name in to {
      is_served(groups[..at], lines, mapping, mapping.key(name), text)
    }

    // A name alone has ample room, and a group only grows while that's left.
    prove if is_sendable(announcement, budget) {
      group.join(",").size + splitting.ample_room <= draft.shared_room(budget)
    }

    spec before = lines
    added = draft.lines_to(group, budget)
    prove every name in to {
      is_served(groups[..at + 1], before + added, mapping, mapping.key(name), text)
    } by {
      serving_a_group(groups, at, before, added, mapping, mapping.key(name), text)
    }

    lines.append(added)

    // This is the line that the group is on.
    prove lines[before.size].to == group
  }

  lines
}

// Returns the lines that give this group the whole text.
fn Draft.lines_to(self, group: [Text], budget: Size) -> List<Line> {
  proved require not group.is_empty() and every name in group { is_one_parameter(name) }
  claim if succeeds {
    every line in result { line.wire().size <= budget }
  }

  claim if succeeds {
    every line in result {
      line.to == group and line.kind == @kind and line.label == @script.label
    }
  }

  claim if succeeds { not result.is_empty() }
  claim if @room(group, budget) >= splitting.ample_room and not reading.is_blank(@script.whole()) {
    succeeds
  }

  claim if succeeds {
    reading.shows_whole(result.map(line => line.text.bytes), @script.whole())
  }

  parts = @script.split(@room(group, budget)) catch splitting.NoRoom {} {
    fail Refusal.no_room(copy group)
  }

  // A Delivery refuses a blank text before it knows the room. Here a lack of room comes first.
  if parts.is_empty() { fail Refusal.no_text }
  parts.map(part => @line(group, part))
}
