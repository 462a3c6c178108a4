// Why each recipient is sent the message just once, however the groups change.
part of encoding

// The texts of the lines that name this recipient.
spec fn texts_to(lines: [Line], name: Str) -> [[u8]] {
  lines.filter(line => line.to.has(name)).map(line => line.text.bytes)
}

spec fn are_distinct(given: [Text], mapping: CaseMapping) -> Bool {
  every i in 0..given.size {
    every j in 0..i { mapping.key(given[i]) != mapping.key(given[j]) }
  }
}
