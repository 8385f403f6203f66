// What may name a material or a stack, and when two names count as one.
import unicode { name_key }

pub fn is_name(text: Str) -> Bool { not unicode.trim(text).is_empty() }

// Names count as one if they have the same key. The prover can't tell that `name_key` always
// returns, so the `else` makes this defined for every name.
pub spec fn key(name: Str) -> [u8] {
  if name_key(name) returns _ { name_key(name) } else { name }
}

pub fn is_same_name(a: Str, b: Str) -> Bool {
  claim result == (key(a) == key(b))

  name_key(a) == name_key(b)
}

// The positions of two names that count as one.
pub fn find_repeat(names: [Text]) -> (Size, Size)? {
  claim (result is none) == names.all_distinct(name => key(name))
  claim if result is some((first, second)) {
    first < second < names.size and key(names[first]) == key(names[second])
  }

  var seen = Map<Text, Size>()
  for at, name in names {
    invariant every folded, earlier in seen { earlier < at and key(names[earlier]) == folded }
    invariant every folded: Text {
      seen.has(folded) == any earlier in 0..at { key(names[earlier]) == folded }
    }

    invariant names[..at].all_distinct(earlier => key(earlier))

    own_key = name_key(name)
    if seen.get(own_key) is some(earlier) { return (earlier, at) }
    seen[own_key] = at
  }

  none
}
