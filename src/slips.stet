// Typing slips: one character changed, dropped or added, or two neighboring ones swapped.
import ./code

// Whether `typed` is what comes of one slip in typing `meant`.
pub spec fn one_slip_apart(meant: [u8], typed: [u8]) -> Bool {
  meant != typed and any at in 0..=meant.size { slips_at(meant, typed, at) }
}

spec fn slips_at(meant: [u8], typed: [u8], at: Int) -> Bool {
  0 <= at <= min(meant.size, typed.size)
    and meant[..at] == typed[..at]
    and slips_first(meant[at..], typed[at..])
}

spec fn slips_first(meant: [u8], typed: [u8]) -> Bool {
  is_changed = meant.size >= 1 and typed.size >= 1 and meant[1..] == typed[1..]
  is_dropped = meant.size >= 1 and meant[1..] == typed
  is_added = typed.size >= 1 and meant == typed[1..]
  is_swapped = meant.size >= 2 and typed == [meant[1], meant[0]] + meant[2..]
  is_changed or is_dropped or is_added or is_swapped
}

pub spec fn in_alphabet(key: [u8]) -> Bool {
  every c in key { code.alphabet.bytes.has(c) }
}

// Whether any key that's one slip away from this one is taken.
//
// It tries each of them, which is about 60 for each character of the key. That's over ten times
// as fast as a store index of near keys, since a table finds at once that it lacks a key.
pub fn has_neighbor(key: Str, is_taken: pure fn(Str) -> Bool) -> Bool {
  require key.is_ascii()
  claim every other: Text {
    if in_alphabet(other.bytes) and one_slip_apart(key.bytes, other.bytes) and is_taken(other) {
      result
    }
  }

  for at in 0..=key.size {
    if has_neighbor_at(key, at, is_taken) { return true }
  }

  false
}

fn has_neighbor_at(key: Str, at: Size, is_taken: pure fn(Str) -> Bool) -> Bool {
  claim every other: Text {
    if in_alphabet(other.bytes)
        and other != key
        and slips_at(key.bytes, other.bytes, at)
        and is_taken(other) {
      result
    }
  }

  (head, tail) = (key[..at], key[at..])
  if any_between(head, tail, is_taken) { return true }  // added
  if tail.is_empty() { return false }

  if is_taken(head + tail[1..]) { return true }  // dropped

  // changed
  if any_between(head, tail[1..], other => other != key and is_taken(other)) { return true }

  // swapped
  tail.size >= 2 and tail[0] != tail[1] and is_taken(head + tail[1..2] + tail[..1] + tail[2..])
}

// Whether `test` is true of any text that has one character of the alphabet between these two.
fn any_between(head: Str, tail: Str, test: pure fn(Str) -> Bool) -> Bool {
  claim every other: Text {
    if other.size == head.size + 1 + tail.size
        and other.bytes == head.bytes + [other[head.size]] + tail.bytes
        and code.alphabet.bytes.has(other[head.size])
        and test(other) {
      result
    }
  }

  var candidate = ""
  for character in code.alphabet.bytes {
    candidate.clear()
    candidate.add(head)
    candidate.push(character)
    candidate.add(tail)
    if test(candidate) { return true }
  }

  false
}
