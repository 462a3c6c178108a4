// The rules for laying out an announcement's lines, which `encode` and a Delivery both follow.
part of encoding

// What each of an announcement's recipients is to be sent.
type Draft { kind: Kind, script: Script }

// Refuses an announcement whose recipients or label no server could take.
fn Draft.new(announcement: Announcement) -> Draft {
  claim if succeeds {
    result.kind == announcement.kind
      and result.script.whole() == reading.meant(announcement.text)
      and result.script.label.is_for(announcement.label)
  }

  Announcement { to, text, kind, label } = announcement
  if to.is_empty() { fail Refusal.no_recipients }
  if to.first_where(name => not recipients.is_valid(name)) is some(name) {
    fail Refusal.bad_recipient(name)
  }

  Draft { kind, script: Script.new(text, Label.of(label) else fail Refusal.bad_label) }
}

// The most that a line may take as it's sent, or none if the prefix alone is over the limit.
fn line_budget(bot: Bot, rules: Rules) -> Size? {
  Size.of(rules.line_limit - session.prefix_size(bot, rules))
}

// The bytes of a line that its recipients' names and its text have between them.
spec fn Draft.shared_room(self, budget: Int) -> Int {
  budget
    - @kind.command.word.size
    - @kind.before_text.size
    - @kind.after_text.size
    - "  :\r\n".size
    - @script.label.text.size
}

// The bytes that are left for text on a line to this group.
fn Draft.room(self, group: [Text], budget: Size) -> Int {
  claim result == @shared_room(budget) - group.join(",").size

  budget - frame(@kind, group, "", "").size - @script.label.text.size
}

// The most bytes that a group's names may take, if it's to be sent the text from this place on.
// Giving the text half of a line keeps the total number of lines lowest, unless it needs less.
fn Draft.room_for_names(self, place: Place, budget: Size) -> Int {
  proved require @script.has(place)
  claim result + splitting.ample_room <= @shared_room(budget)

  shared_room = @room([], budget)
  shared_room - max(min(@script.size_left(place), shared_room / 2), splitting.ample_room)
}

fn Draft.line(self, group: [Text], take text: Text) -> Line {
  proved require not group.is_empty() and every name in group { is_one_parameter(name) }
  proved require reading.is_inert(text) and reading.stay_apart(@script.label.text, text)

  Line { kind: @kind, to: copy group, label: @script.label, text }
}
