// Encodes an announcement a line at a time, each for the prefix and the rules of its moment.
part of encoding

pub type Delivery {
  draft: Draft,
  start: Place,
  to: List<Text>,
  places: Map<Text, Place> = Map(),  // Where each recipient's last line ended, if it's had one.
  served: Size = 0,                  // How many at the front of `to` have the whole text.
  // Neither check is repeated until what it depends on changes.
  checked_mapping: CaseMapping? = none,
  checked_budget: Size? = none,
  sent: ProofOnly<List<Line>> = proof_only([]),
}
  claim @served <= @to.size and every name in @to { is_one_parameter(name) }
  claim @draft.script.has(@start) and every _, place in @places { @draft.script.has(place) }
  claim if @checked_mapping is some(mapping) { are_distinct(@to, mapping) }

  // Everyone has been sent the text up to their place, once and in order.
  claim every name: Text {
    @draft.script.is_shown_up_to(texts_to(@sent, name), @places.get(name) else @start)
  }

  claim every name in @to[..@served] { @draft.script.is_end(@places.get(name) else @start) }

// Refuses what couldn't be sent to any server.
pub fn Delivery.new(announcement: Announcement) -> Delivery {
  claim if succeeds {
    result.draft.script.whole() == reading.meant(announcement.text)
      and result.draft.script.label.is_for(announcement.label)
      and result.to == announcement.to
      and result.draft.kind == announcement.kind
      and result.sent.is_empty()
  }

  draft = Draft.new(announcement)
  if not draft.script.has_text() { fail Refusal.no_text }
  Delivery { start: draft.script.start(), draft, to: announcement.to }
}

pub fn Delivery.is_finished(self) -> Bool { @served >= @to.size }

// It's the same message, and the only names that have gone are other spellings of those that stay.
spec fn Delivery.carries_on(self, earlier: Delivery, mapping: CaseMapping) -> Bool {
  identical(@draft, earlier.draft)
    and (every name in @to { earlier.to.has(name) })
    and every name in earlier.to {
      any other in @to { mapping.key(other) == mapping.key(name) }
    }
}

// Drops repeated recipients for good, and fails if what's left has no room for one of the others.
pub fn Delivery.adapt(edit self, bot: Bot, rules: Rules) {
  claim @carries_on(old self, rules.name_rule()) and @sent == old @sent
  claim are_distinct(@to, rules.name_rule())

  mapping = rules.name_rule()
  if @checked_mapping != mapping {
    // Nobody is further on than those before it, so the spelling that's kept has missed nothing.
    @to = recipients.without_repeats(@to, mapping)
    @served = 0
    @checked_mapping = mapping
    @pass_served()
  }

  if @is_finished() { return }
  budget = line_budget(bot, rules) else fail Refusal.no_room(copy @to[@served..])
  if @checked_budget == budget { return }

  // A group of several always leaves ample room, so it's enough to try each name alone.
  for name in @to[@served..] {
    if not @draft.script.fits(@place_of(name), @draft.room([name], budget)) {
      fail Refusal.no_room([name])
    }
  }

  @checked_budget = budget
}

// Returns the next line and counts it as sent, or returns none if everyone has the whole text.
pub fn Delivery.next_line(edit self, bot: Bot, rules: Rules) -> Line? {
  claim if succeeds and result is some(line) {
    session.prefix_size(bot, rules) + line.wire().size <= rules.line_limit
  }

  claim if succeeds and result is some(line) {
    if rules.target_limit(line.kind.command) is :at_most(limit) { line.to.size <= limit }
  }

  claim @carries_on(old self, rules.name_rule())
  claim if succeeds and result is some(line) {
    @sent == old @sent + [line]
      and line.kind == @draft.kind
      and line.label == @draft.script.label
      and (every name in line.to { @to.has(name) })
      and are_distinct(line.to, rules.name_rule())
  } else {
    @sent == old @sent
  }

  // It only ends once each recipient has been sent the whole message.
  claim if succeeds and result is none {
    every name in @to {
      reading.shows_whole(texts_to(@sent, name), @draft.script.whole())
    }
  }

  @adapt(bot, rules)
  if @is_finished() {
    prove every name in @to {
      reading.shows_whole(texts_to(@sent, name), @draft.script.whole())
    } by {
      splitting.the_end_leaves_nothing(@draft.script, texts_to(@sent, name), @place_of(name))
    }

    return none
  }

  budget = line_budget(bot, rules) else panic("adapt found room")
  place = @place_of(@to[@served])
  group = @next_group(place, budget, rules.target_limit(@draft.kind.command))
  (line, reached) = @line_to(group, place, budget)
  @record(line, reached)
  @pass_served()
  line
}

// Returns the line that goes on from this place, and where it ends.
fn Delivery.line_to(self, group: [Text], place: Place, budget: Size) -> (Line, Place) {
  proved require not group.is_empty() and @draft.script.has(place)
  proved require every name in group { is_one_parameter(name) and @place_of(name) == place }
  claim if succeeds {
    (line, reached) = result
    line.to == group
      and line.kind == @draft.kind
      and line.wire().size <= budget
      and @draft.script.has(reached)
  }

  claim if succeeds { result.0.label == @draft.script.label }
  claim if succeeds {
    (line, reached) = result
    every name in group {
      @draft.script.is_shown_up_to(texts_to(@sent, name) + [line.text.bytes], reached)
    }
  }

  var reached = place
  room = @draft.room(group, budget)
  part = @draft.script.next_part(edit reached, room) catch splitting.NoRoom {} {
    fail Refusal.no_room(copy group)
  }

  text = part else panic("only the end has no text after it")
  prove every name in group {
    @draft.script.is_shown_up_to(texts_to(@sent, name) + [text.bytes], reached)
  } by {
    splitting.going_on(@draft.script, texts_to(@sent, name), place, text, reached)
  }

  (@draft.line(group, text), reached)
}

fn Delivery.record(edit self, line: Line, reached: Place) {
  proved require @draft.script.has(reached)
  proved require every name in line.to {
    @draft.script.is_shown_up_to(texts_to(@sent, name) + [line.text.bytes], reached)
  }

  proved require every name in @to[..@served] { not line.to.has(name) }
  claim @sent == old @sent + [line]

  for at, name in line.to {
    invariant every other: Text {
      @places.get(other)
        == if line.to[..at].has(other) { reached } else { (old @places).get(other) }
    }

    @places[name] = reached
  }

  @sent = proof_only(@sent + [line])
}

// Recipients can only share a line if they've reached the same place.
fn Delivery.next_group(self, place: Place, budget: Size, limit: TargetLimit) -> List<Text> {
  proved require @served < @to.size and place == @place_of(@to[@served])
  claim 1 <= result.size <= @to.size - @served and result == @to[@served..@served + result.size]
  claim limit.allows(result.size) and every name in result { @place_of(name) == place }

  waiting = @to[@served..]
  most = recipients.first_group_count(waiting, limit, @draft.room_for_names(place, budget))
  copy waiting[..waiting[..most].find_where(name => @place_of(name) != place) else most]
}

fn Delivery.place_of(self, name: Str) -> Place { @places.get(name) else @start }

fn Delivery.pass_served(edit self) {
  while @served < @to.size and @draft.script.is_end(@place_of(@to[@served])) { @served += 1 }
}
