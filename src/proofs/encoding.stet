// Why each recipient is sent the message just once.
part of encoding

proof fn relayed_to_group(
  earlier: [Line],
  added: [Line],
  group: [Text],
  mapping: CaseMapping,
  key: [u8],
) {
  require every line in added { line.to == group }
  decreases added.size
  claim if recipients.mentions(group, mapping, key) == 0 {
    relayed(earlier + added, mapping, key) == relayed(earlier, mapping, key)
  }

  claim if recipients.mentions(group, mapping, key) == 1 {
    relayed(earlier + added, mapping, key)
      == relayed(earlier, mapping, key) + added.map(line => line.text.bytes)
  }

  if not added.is_empty() {
    relayed_to_group(earlier, added[..added.size - 1], group, mapping, key)
  }
}

// The recipient has the whole message if it's in one of these groups, and otherwise has nothing.
spec fn is_served(
  groups: [List<Text>],
  lines: [Line],
  mapping: CaseMapping,
  key: [u8],
  text: [u8],
) -> Bool {
  if recipients.mentions(groups.flat_map(names => names), mapping, key) == 0 {
    relayed(lines, mapping, key).is_empty()
  } else {
    reading.shows_whole(relayed(lines, mapping, key), reading.meant(text))
  }
}

proof fn serving_a_group(
  groups: [List<Text>],
  at: Int,
  earlier: [Line],
  added: [Line],
  mapping: CaseMapping,
  key: [u8],
  text: [u8],
) {
  require 0 <= at < groups.size
  require recipients.mentions(groups.flat_map(names => names), mapping, key) == 1
  require is_served(groups[..at], earlier, mapping, key, text)
  require every line in added { line.to == groups[at] }
  require reading.shows_whole(added.map(line => line.text.bytes), reading.meant(text))
  claim is_served(groups[..at + 1], earlier + added, mapping, key, text)

  relayed_to_group(earlier, added, groups[at], mapping, key)
  prove groups == groups[..at + 1] + groups[at + 1..]
}
