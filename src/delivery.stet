// Encodes an announcement a line at a time, each for the prefix and the rules of its moment.
part of encoding

pub type Delivery {
  kind: Kind,
  script: Script,
  text_size: Size,
  start: Place,
  to: List<Text>,
  places: Map<Text, Place> = Map(),  // Where each recipient's last line ended, if it's had one.
  served: Size = 0,                  // How many at the front of `to` have the whole text.
  // Neither check is repeated until what it depends on changes.
  checked_mapping: CaseMapping? = none,
  checked_budget: Size? = none,
}
  claim @served <= @to.size and every name in @to { is_one_parameter(name) }
  claim @script.has(@start) and every _, place in @places { @script.has(place) }

// Refuses what couldn't be sent to any server.
pub fn Delivery.new(announcement: Announcement) -> Delivery {
  Announcement { to, text, kind } = announcement
  check_recipients(to)
  script = Script.new(text)
  if not script.has_text() { fail Refusal.no_text }
  Delivery { kind, start: script.start(), script, text_size: text.size, to }
}

pub fn Delivery.is_finished(self) -> Bool { @served == @to.size }

// Drops repeated recipients for good, and fails if what's left has no room for one of the others.
pub fn Delivery.adapt(edit self, bot: Bot, rules: Rules) {
  mapping = rules.name_rule()
  if @checked_mapping != mapping {
    // Nobody is further on than those before it, so the spelling that's kept has missed nothing.
    @to = recipients.without_repeats(@to, mapping)
    @served = 0
    @checked_mapping = mapping
    @pass_served()
  }

  if @is_finished() { return }
  budget = line_budget(bot, rules) else fail Refusal.no_room(copy @to[@served..])
  if @checked_budget == budget { return }

  // A group of several always leaves ample room, so it's enough to try each name alone.
  for name in @to[@served..] {
    if not @script.fits(@place_of(name), room_left(budget, @kind, [name])) {
      fail Refusal.no_room([name])
    }
  }

  @checked_budget = budget
}

// Returns the next line and counts it as sent, or returns none if everyone has the whole text.
pub fn Delivery.next_line(edit self, bot: Bot, rules: Rules) -> Line? {
  claim if succeeds and result is some(line) {
    session.prefix_size(bot, rules) + line.wire().size <= rules.line_limit
  }

  claim if succeeds and result is some(line) {
    if rules.target_limit(line.kind.command) is :at_most(limit) { line.to.size <= limit }
  }

  @adapt(bot, rules)
  if @is_finished() { return none }

  budget = line_budget(bot, rules) else panic("adapt found room")
  var place = @place_of(@to[@served])
  group = @next_group(place, budget, rules.target_limit(@kind.command))
  text = @script.next_part(edit place, room_left(budget, @kind, group)) catch splitting.NoRoom {} {
    fail Refusal.no_room(group)
  }

  for name in group { @places[name] = place }
  @pass_served()
  Line { kind: @kind, to: group, text: text else panic("a place before the end has text after it") }
}

// Groups recipients as `encode` would for what's left, but only those that are at this place.
fn Delivery.next_group(self, place: Place, budget: Size, limit: TargetLimit) -> List<Text> {
  proved require @served < @to.size and @script.has(place)

  // The marks for NUL and the CTCP byte make the script longer than the text that `encode`
  // measures.
  text_size = min(@text_size, @script.size_left(place))
  shared_room = room_left(budget, @kind, [])
  waiting = @to[@served..]
  most = recipients.first_group_count(
    waiting,
    limit,
    shared_room - room_kept_for_text(text_size, shared_room),
  )

  copy waiting[..waiting[..most].find_where(name => @place_of(name) != place) else most]
}

fn Delivery.place_of(self, name: Str) -> Place { @places.get(name) else @start }

fn Delivery.pass_served(edit self) {
  while @served < @to.size and @script.is_end(@place_of(@to[@served])) { @served += 1 }
}
