// Checks recipients' names, drops repeats, and groups what's left onto lines.
import ./names { CaseMapping, Key }
import ./server { TargetLimit }

// A space, a comma or a leading colon would change where a line's parameters begin and end.
pub fn is_valid(name: Str) -> Bool {
  not name.is_empty() and name[0] != ':' and name.bytes.all(byte => byte > ' ' and byte != ',')
}

// How many of the names the server takes for the recipient that has this key. Every real name
// passes the test of its size, which is there because a proof's texts have no limit.
pub spec fn mentions(given: [Text], mapping: CaseMapping, key: [u8]) -> Int {
  given.count(name => name.size <= Size.max_items() and mapping.key(name) == key)
}

// Keeps the first spelling of each name.
pub fn without_repeats(given: [Text], mapping: CaseMapping) -> List<Text> {
  // Nobody gets two copies, nobody is left out, and nobody is added.
  claim every i in 0..result.size {
    every j in 0..i { mapping.key(result[i]) != mapping.key(result[j]) }
  }

  claim every name in given {
    any other in result { mapping.key(other) == mapping.key(name) }
  }

  claim every name in result { given.has(name) }
  claim every name in given { mentions(result, mapping, mapping.key(name)) == 1 }

  var kept = List<Text>(), seen = Set<Key>()
  for name in given {
    invariant every key in seen {
      any other in kept { mapping.key(other) == key }
    }

    invariant every key: Key {
      mentions(kept, mapping, key) == if seen.has(key) { 1 } else { 0 }
    }

    key = mapping.key(name)
    if not seen.has(key) {
      seen.add(key)
      kept.push(name)
    }
  }

  kept
}

// Fills each group in turn. Joined by commas, a group of several takes at most `max_size` bytes.
pub fn group(recipients: [Text], limit: TargetLimit, max_size: Int) -> List<List<Text>> {
  claim result.flat_map(names => names) == recipients
  claim every names in result { not names.is_empty() and limit.allows(names.size) }
  claim every names in result { names.size == 1 or names.join(",").size <= max_size }

  var groups = List<List<Text>>(), from = 0
  while from < recipients.size {
    count = first_group_count(recipients[from..], limit, max_size)
    groups.push(copy recipients[from..from + count])
    from += count
  }

  groups
}

pub fn first_group_count(recipients: [Text], limit: TargetLimit, max_size: Int) -> Int {
  require not recipients.is_empty()
  claim 1 <= result <= recipients.size and limit.allows(result)
  claim result == 1 or recipients[..result].join(",").size <= max_size

  var count = 1, size: Int = recipients[0].size
  while count < recipients.size and limit.allows(count + 1) {
    invariant size == recipients[..count].join(",").size

    added = ",".size + recipients[count].size
    if size > max_size or added > max_size - size { break }
    size += added
    count += 1
  }

  count
}

expect ["ann", "#room", "@#room", "#né", "#a:b", "ann@irc.example"].all(name => is_valid(name))
expect not ["", ":ann", "a b", "a,b", "a\r\nQUIT", "a\u{0}", "a\u{1}"].any(name => is_valid(name))

test "repeats go by the server's rule" {
  given: List<Text> = ["Ann[", "#room", `ann{`, "#ROOM", "ann["]
  expect without_repeats(given, :rfc1459) == ["Ann[", "#room"]
  expect without_repeats(given, :ascii) == ["Ann[", "#room", `ann{`]
}

test "a group is limited by its count and by its size" {
  given: List<Text> = ["a", "b", "c", "longest", "d"]
  expect group(given, :at_most(2), 99) == [["a", "b"], ["c", "longest"], ["d"]]
  expect group(given, :unlimited, 5) == [["a", "b", "c"], ["longest"], ["d"]]
  expect group(given, :unlimited, 4) == [["a", "b"], ["c"], ["longest"], ["d"]]
}
