// The names that a log has shown, each with a value. They're kept as they were spelled, since the
// rule that compares them can change at any line.
import ./message { Raw }
import ./names { CaseMapping, Key }

// A name's position in its roster, which no change of rule can alter.
pub type Id = Size

pub data Member<T> { name: Raw, value: T }

pub type Roster<T> {
  members: List<Member<T>> = [],  // In order, with those that have since been removed.
  ids: Map<Raw, Id> = Map(),      // Of the names that are still here.
  indexes: Map<CaseMapping, Index> = Map(),
}

// The first `size` members, by one rule's keys. Each rule has its own index, which catches up
// when it's used, so a log that keeps changing the rule is no slower to read.
type Index { size: Size = 0, by_key: Map<Key, Deque<Id>> = Map() }

pub fn Roster.new() -> Roster<T> { Roster {} }

// Finds the known name that's spelled as one of these, or else the earliest that the rule takes
// for one of them.
pub fn Roster.find(edit self, spellings: [[u8]], rule: CaseMapping) -> Id? {
  for spelling in spellings {
    if @ids.get(spelling) is some(id) { return id }
  }

  spellings.filter_map(spelling => @earliest_match(spelling, rule)).min()
}

pub fn Roster.add(edit self, name: [u8], take value: T) -> Id {
  id = @members.size
  @ids[name] = id
  @members.push(Member { name, value })
  id
}

// Frees the name, so that it's no longer found.
pub fn Roster.remove(edit self, id: Id) { _ = @ids.swap_remove(member_at(@members, id).name) }

pub fn Roster.value(self, id: Id) -> edit T { member_at(edit @members, id).value }

// Returns every name that was ever added, in order.
pub fn Roster.into_members(take self) -> List<Member<T>> { @members }

fn Roster.earliest_match(edit self, name: [u8], rule: CaseMapping) -> Id? {
  edit index = @indexes.get_or_insert(rule, Index {})
  for id in index.size..@members.size {
    index.by_key.get_or_insert(rule.key(@members[id].name), Deque()).push_back(id)
  }

  index.size = @members.size

  edit matches = index.by_key.get(rule.key(name)) else return none
  while matches.first() is some(id) {
    if @ids.get(member_at(@members, id).name) == id { return id }
    matches.pop_front()  // That name has been removed.
  }

  none
}

fn member_at<T>(members: [Member<T>], id: Id) -> edit Member<T> {
  members.get(id) else panic("an Id comes from its own roster")
}
