// A server's rule for comparing the names of users and channels.
import unicode
import ./charset

pub table CaseMapping | label: Str {
  ascii               | "ascii"
  rfc1459             | "rfc1459"
  rfc1459_strict      | "rfc1459-strict"
  precis              | "rfc8265"
}

// Reads the value of CASEMAPPING, which has several spellings for some rules.
pub table mapping_named(label: Str) -> CaseMapping? {
  "ascii"                              => :ascii
  "rfc1459"                            => :rfc1459
  "rfc1459-strict" or "strict-rfc1459" => :rfc1459_strict
  "rfc7613" or "rfc8265" or "precis"   => :precis
  else                                 => none
}

// Two names are the same to the server if their keys are equal.
pub type Key = List<u8>

pub fn CaseMapping.key(self, name: [u8]) -> Key {
  if self is :precis { return precis_key(name) }
  name.map(byte => @fold(byte))
}

pub fn CaseMapping.is_same(self, first: [u8], second: [u8]) -> Bool {
  if self is not :precis and first.size != second.size { return false }
  @key(first) == @key(second)
}

// The protocol's own list of the characters that are another's upper case.
spec fn is_upper_case_of(mapping: CaseMapping, upper: u8, lower: u8) -> Bool {
  is_letter_pair = 'A' <= upper <= 'Z' and lower - 'a' == upper - 'A'
  is_bracket_pair = (upper, lower) is ('[', '{') | (']', '}') | ('\\', '|')
  match mapping {
    :ascii | :precis => is_letter_pair
    :rfc1459_strict => is_letter_pair or is_bracket_pair
    :rfc1459 => is_letter_pair or is_bracket_pair or (upper, lower) is ('^', '~')
  }
}

spec fn is_same_byte(mapping: CaseMapping, a: u8, b: u8) -> Bool {
  a == b or is_upper_case_of(mapping, a, b) or is_upper_case_of(mapping, b, a)
}

// Names are the same if they differ only in case, and different otherwise.
pub proof fn only_case_is_ignored(mapping: CaseMapping, first: [u8], second: [u8]) {
  require mapping is not :precis
  claim mapping.is_same(first, second)
    == (first.size == second.size
      and every i in 0..first.size { is_same_byte(mapping, first[i], second[i]) })
}

fn CaseMapping.fold(self, byte: u8) -> u8 {
  last_upper_case: u8 = match self {
    :ascii | :precis => 'Z'
    :rfc1459_strict => ']'
    :rfc1459 => '^'
  }

  if 'A' <= byte <= last_upper_case { byte + 32 } else { byte }
}

// No UTF-8 text has this byte.
const latin1_mark: u8 = 0xff

// A byte that isn't UTF-8 has the case of its Latin-1 letter, but is marked to keep the two apart.
fn precis_key(name: [u8]) -> Key {
  if name.utf8() is some(text) { return precis_form(text).into_bytes() }

  var key = Key(), rest = name
  while rest.find_invalid_utf8() is some(at) {
    key.extend(precis_form(charset.to_text(rest[..at])))
    key.push(latin1_mark)
    key.extend(precis_form("{Char(rest[at])}"))
    rest = rest[at + 1..]
  }

  key.extend(precis_form(charset.to_text(rest)))
  key
}

// The UsernameCaseMapped profile of RFC 8265: normal widths, then lower case, then NFC.
fn precis_form(name: Str) -> Text {
  var narrow = ""
  for char in name.chars {
    is_width_variant = char is '\u{ff01}'..='\u{ffee}'
    if is_width_variant { narrow.add(unicode.nfkc("{char}")) } else { narrow.push_char(char) }
  }

  unicode.nfc(unicode.lower(narrow))
}

expect CaseMapping.ascii.is_same("#Room", "#rOOM")
expect not CaseMapping.ascii.is_same("ann[m]", `ann{m}`)
expect not CaseMapping.ascii.is_same("É", "é")
expect CaseMapping.rfc1459.is_same(`A[]\^`, `a{}|~`)
expect not CaseMapping.rfc1459.is_same("a_", "a\u{7f}")
expect CaseMapping.rfc1459_strict.is_same(`A[]\`, `a{}|`)
expect not CaseMapping.rfc1459_strict.is_same("a^", "a~")
expect CaseMapping.precis.is_same("#CAFÉ", "#ｃafe\u{301}")
expect not CaseMapping.precis.is_same("straße", "strasse")
expect CaseMapping.all.all(mapping => mapping_named(mapping.label) == mapping)
