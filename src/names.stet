// What may name a material or a stack, and when two names count as one.
import unicode { name_key }

pub fn is_name(text: Str) -> Bool { not unicode.trim(text).is_empty() }

// Names count as one if they have the same key. The prover can't tell that `name_key` always
// returns, so the `else` makes this defined for every name.
pub spec fn key(name: Str) -> [u8] {
  if name_key(name) returns _ { name_key(name) } else { name }
}

pub fn is_same_name(a: Str, b: Str) -> Bool {
  claim result == (key(a) == key(b))

  name_key(a) == name_key(b)
}

pub fn are_distinct(names: [Text]) -> Bool {
  claim result == names.all_distinct(name => key(name))

  var seen = Set<Text>()
  for at, name in names {
    invariant every folded: Text {
      seen.has(folded) == any earlier in 0..at { key(names[earlier]) == folded }
    }

    invariant names[..at].all_distinct(earlier => key(earlier))

    if not seen.add(name_key(name)) { return false }
  }

  true
}
