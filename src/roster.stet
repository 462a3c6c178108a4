// The names that a log has shown, kept as they were spelled, since the rule that compares them can
// change at any line.
import ./message { Raw }
import ./names { CaseMapping, Key }

pub type Roster {
  added: List<Raw> = [],              // In order, with those that have since been removed.
  positions: Map<Raw, Size> = Map(),  // Where each name that's still here is in `added`.
  indexes: Map<CaseMapping, Index> = Map(),
}

// The first `size` positions, by one rule's keys. Each rule has its own index, which catches up
// when it's used, so a log that keeps changing the rule is no slower to read.
type Index { size: Size = 0, by_key: Map<Key, Deque<Size>> = Map() }

pub fn Roster.new() -> Roster { Roster {} }

// Returns the known name that's spelled as one of these, or else the earliest that the rule takes
// for one of them.
pub fn Roster.find(edit self, spellings: [[u8]], rule: CaseMapping) -> Raw? {
  for spelling in spellings {
    if @positions.has(spelling) { return spelling }
  }

  earliest = try spellings.filter_map(spelling => @earliest_match(spelling, rule)).min()
  name_at(@added, earliest)
}

// Like `find`, but a name that isn't known is added.
pub fn Roster.enter(edit self, name: [u8], rule: CaseMapping) -> Raw {
  if @find([name], rule) is some(known) { return known }

  @add(name)
  name
}

pub fn Roster.add(edit self, spelling: [u8]) {
  @positions[spelling] = @added.size
  @added.push(spelling)
}

pub fn Roster.remove(edit self, spelling: [u8]) { _ = @positions.swap_remove(spelling) }

fn Roster.earliest_match(edit self, name: [u8], rule: CaseMapping) -> Size? {
  edit index = @indexes.get_or_insert(rule, Index {})
  for position in index.size..@added.size {
    index.by_key.get_or_insert(rule.key(@added[position]), Deque()).push_back(position)
  }

  index.size = @added.size

  edit matches = index.by_key.get(rule.key(name)) else return none
  while matches.first() is some(position) {
    if @positions.get(name_at(@added, position)) == position { return position }
    matches.pop_front()  // That name has been removed.
  }

  none
}

fn name_at(added: [Raw], position: Size) -> [u8] {
  added.get(position) else panic("an index holds only positions of names that were added")
}
