// Typing slips: one character changed, dropped or added, or two neighboring ones swapped.
import ./code { folded, in_alphabet, spaced, typed_key }

// Whether `typed` is what comes of one slip in typing `meant`.
pub spec fn one_slip_apart(meant: [u8], typed: [u8]) -> Bool {
  meant != typed and any at in 0..=meant.size { slips_at(meant, typed, at) }
}

spec fn slips_at(meant: [u8], typed: [u8], at: Int) -> Bool {
  0 <= at <= min(meant.size, typed.size)
    and meant[..at] == typed[..at]
    and slips_first(meant[at..], typed[at..])
}

spec fn slips_first(meant: [u8], typed: [u8]) -> Bool {
  is_changed = meant.size >= 1 and typed.size >= 1 and meant[1..] == typed[1..]
  is_dropped = meant.size >= 1 and meant[1..] == typed
  is_added = typed.size >= 1 and meant == typed[1..]
  is_swapped = meant.size >= 2 and typed == [meant[1], meant[0]] + meant[2..]
  is_changed or is_dropped or is_added or is_swapped
}

// Whether a search may stop once it has found something.
pub type Search = until_found | in_full

// Returns the taken keys that are one slip away from this one. A key may be listed more than once.
//
// It tries each of them, which is about 60 for each character of the key. That's over ten times
// as fast as a store index of near keys, since a table finds at once that it lacks a key.
pub fn neighbors(key: Str, search: Search, is_taken: pure fn(Str) -> Bool) -> List<Text> {
  require key.is_ascii()
  claim every other: Text {
    if in_alphabet(other.bytes) and one_slip_apart(key.bytes, other.bytes) and is_taken(other) {
      result.has(other) or (search is :until_found and not result.is_empty())
    }
  }

  claim every other in result { one_slip_apart(key.bytes, other.bytes) and is_taken(other) }

  var found = List<Text>()
  for at in 0..=key.size {
    found.append(neighbors_at(key, at, is_taken))
    if search is :until_found and not found.is_empty() { break }
  }

  found
}

fn neighbors_at(key: Str, at: Size, is_taken: pure fn(Str) -> Bool) -> List<Text> {
  claim every other: Text {
    if in_alphabet(other.bytes)
        and other != key
        and slips_at(key.bytes, other.bytes, at)
        and is_taken(other) {
      result.has(other)
    }
  }

  claim every other in result {
    other != key and slips_at(key.bytes, other.bytes, at) and is_taken(other)
  }

  (head, tail) = (key[..at], key[at..])
  var found = all_between(head, tail, is_taken)  // added
  if tail.is_empty() { return found }

  dropped = head + tail[1..]
  if is_taken(dropped) { found.push(dropped) }

  found.append(all_between(head, tail[1..], other => other != key and is_taken(other)))  // changed

  if tail.size >= 2 and tail[0] != tail[1] {
    swapped = head + tail[1..2] + tail[..1] + tail[2..]
    if is_taken(swapped) { found.push(swapped) }
  }

  found
}

// Returns the texts that have one character of the alphabet between these two, and pass the test.
fn all_between(head: Str, tail: Str, test: pure fn(Str) -> Bool) -> List<Text> {
  claim every other: Text {
    result.has(other) == (has_one_between(other.bytes, head.bytes, tail.bytes) and test(other))
  }

  var found = List<Text>(), candidate = ""
  for character in code.alphabet.bytes {
    candidate.clear()
    candidate.add(head)
    candidate.push(character)
    candidate.add(tail)
    if test(candidate) { found.push(candidate) }
  }

  found
}

spec fn has_one_between(text: [u8], head: [u8], tail: [u8]) -> Bool {
  text.size == head.size + 1 + tail.size
    and text == head + [text[head.size]] + tail
    and code.alphabet.bytes.has(text[head.size])
}

// A slip in a code as it's printed is at most one slip in its key, even if it involves a hyphen.
pub proof fn folding_adds_no_slip(meant: [u8], typed: [u8]) {
  require one_slip_apart(meant, typed)
  claim folded(meant) == folded(typed) or one_slip_apart(folded(meant), folded(typed))

  prove every at in 0..=meant.size {
    if slips_at(meant, typed, at) { within_a_slip(folded(meant), folded(typed)) }
  } by {
    folding_at(meant, typed, at)
  }
}

// That's so even if what's typed by mistake is a tab or a line break.
pub proof fn typing_adds_no_slip(printed: [u8], typed: [u8]) {
  require in_alphabet(folded(printed)), one_slip_apart(printed, typed)
  claim folded(printed) == typed_key(typed) or one_slip_apart(folded(printed), typed_key(typed))

  prove spaced(printed) == printed
  prove every at in 0..=printed.size {
    if slips_at(printed, typed, at) { slips_at(printed, spaced(typed), at) }
  }

  if printed != spaced(typed) { folding_adds_no_slip(printed, spaced(typed)) }
}

spec fn within_a_slip(a: [u8], b: [u8]) -> Bool { a == b or one_slip_apart(a, b) }

// Whether typing `typed` in place of the few characters `meant` is at most one slip.
spec fn is_small_edit(meant: [u8], typed: [u8]) -> Bool {
  (meant.size <= 1 and typed.size <= 1) or (meant.size == 2 and typed == [meant[1], meant[0]])
}

proof fn folding_at(meant: [u8], typed: [u8], at: Int) {
  claim if slips_at(meant, typed, at) { within_a_slip(folded(meant), folded(typed)) }

  if not slips_at(meant, typed, at) { return }
  (head, a, b) = (meant[..at], meant[at..], typed[at..])
  (removed, added) = if a.size >= 1 and b.size >= 1 and a[1..] == b[1..] {
    (1, 1)
  } else if a.size >= 1 and a[1..] == b {
    (1, 0)
  } else if b.size >= 1 and a == b[1..] {
    (0, 1)
  } else {
    (2, 2)
  }

  (was, now, tail) = (a[..removed], b[..added], a[removed..])
  folding_in_parts(head, was, tail)
  folding_in_parts(head, now, tail)
  small_edit_is_a_slip(folded(head), folded(was), folded(now), folded(tail))
}

proof fn folding_in_parts(a: [u8], b: [u8], c: [u8]) {
  claim folded(a + b + c) == folded(a) + folded(b) + folded(c)
}

proof fn small_edit_is_a_slip(head: [u8], meant: [u8], typed: [u8], tail: [u8]) {
  require is_small_edit(meant, typed)
  claim within_a_slip(head + meant + tail, head + typed + tail)

  prove meant == typed or slips_at(head + meant + tail, head + typed + tail, head.size)
}
