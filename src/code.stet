// How a coupon code is read. Two texts are the same code if they have the same *key*, which is
// what's left once case, separators and the differences between lookalikes are taken out.

// The most characters that a code may have. Its separators count, except when it's typed.
pub const max_size = 40

// The characters that keys are made of. No two of them look alike.
pub const digits = "0123456789"
pub const letters = "ACDEFGHJKMNPQRTUVWXY"
pub const alphabet = "0123456789ACDEFGHJKMNPQRTUVWXY"

fn is_separator(character: u8) -> Bool { character is '-' | ' ' }

// Returns the one character that stands for this one and for all that look like it.
fn fold(character: u8) -> u8 {
  match character.upper_ascii() {
    'O' => '0'
    'I' | 'L' => '1'
    'Z' => '2'
    'S' => '5'
    'B' => '8'
    other => other
  }
}

pub spec fn in_alphabet(key: [u8]) -> Bool {
  every c in key { alphabet.bytes.has(c) }
}

// These say what a code and its key are, for claims. They mustn't call `fold` or `is_separator`, or
// a mistake there would change the claims too.
pub spec fn is_code(text: [u8]) -> Bool {
  text.size <= 40 and folded(text).size > 0 and in_alphabet(folded(text))
}

pub spec fn folded(text: [u8]) -> [u8] {
  text.filter(c => c != '-' and c != ' ').map(c => read_as(c))
}

spec fn read_as(character: u8) -> u8 {
  match character {
    'O' | 'o' => '0'
    'I' | 'i' | 'L' | 'l' => '1'
    'Z' | 'z' => '2'
    'S' | 's' => '5'
    'B' | 'b' => '8'
    'a'..='z' => character - 'a' + 'A'
    else => character
  }
}

// These say the same of a code that's typed, pasted or scanned. It may have tabs and line breaks
// around it, and any number of separators.
pub spec fn is_typed_code(text: [u8]) -> Bool {
  1 <= typed_key(text).size <= 40 and in_alphabet(typed_key(text)) and has_no_break_inside(text)
}

pub spec fn typed_key(text: [u8]) -> [u8] { folded(spaced(text)) }

pub spec fn spaced(text: [u8]) -> [u8] {
  text.map(c => if is_break(c) { ' ' } else { c })
}

spec fn is_break(character: u8) -> Bool { character is '\t' | '\r' | '\n' }

spec fn is_spacing(text: [u8]) -> Bool {
  every c in text { c == ' ' or is_break(c) }
}

spec fn has_no_break_inside(text: [u8]) -> Bool {
  every at in 0..text.size {
    if is_break(text[at]) { is_spacing(text[..at]) or is_spacing(text[at..]) }
  }
}

// What that's for: a code can be typed as it's printed, and spacing around it never changes which
// code it is.
pub proof fn a_code_can_be_typed(printed: [u8]) {
  claim if is_code(printed) {
    is_typed_code(printed) and typed_key(printed) == folded(printed)
  }
}

pub proof fn spacing_changes_no_code(before: [u8], text: [u8], after: [u8]) {
  require is_spacing(before), is_spacing(after)
  claim is_typed_code(before + text + after) == is_typed_code(text)
  claim typed_key(before + text + after) == typed_key(text)

  spacing_before(before, text)
  spacing_after(before + text, after)
}

proof fn spacing_before(before: [u8], text: [u8]) {
  require is_spacing(before)
  claim typed_key(before + text) == typed_key(text)
  claim has_no_break_inside(before + text) == has_no_break_inside(text)

  filter_none(spaced(before), c => c != '-' and c != ' ')
}

proof fn spacing_after(text: [u8], after: [u8]) {
  require is_spacing(after)
  claim typed_key(text + after) == typed_key(text)
  claim has_no_break_inside(text + after) == has_no_break_inside(text)

  filter_none(spaced(after), c => c != '-' and c != ' ')
}

// Returns none unless the text is a code: ASCII letters and digits, with any hyphens and spaces.
pub fn key_of(text: Str) -> Text? {
  claim (result is not none) == is_code(text.bytes)
  claim if result is some(key) { key.bytes == folded(text.bytes) and in_alphabet(key.bytes) }

  if text.size > max_size { return none }

  var key = ""
  for at, character in text.bytes {
    invariant key.bytes == folded(text.bytes[..at]) and in_alphabet(key.bytes)

    if is_separator(character) { continue }
    if not (character.is_letter() or character.is_digit()) { return none }
    key.push(fold(character))
  }

  if key.is_empty() { none } else { key }
}

const spacing = ascii_set(" \t\r\n")

// Use this to find a stored code, and `key_of` for a new one.
pub fn key_of_typed(typed: Str) -> Text? {
  claim (result is not none) == is_typed_code(typed.bytes)
  claim if result is some(key) { key.bytes == typed_key(typed.bytes) }

  trimmed = typed.bytes.trim_chars(spacing)
  bare = trimmed.filter(character => not is_separator(character))

  spec end = typed.bytes.skip_back(spacing)
  spec start = typed.bytes[..end].skip(0, spacing)
  proof spacing_changes_no_code(typed.bytes[..start], trimmed, typed.bytes[end..])
  prove typed.bytes == typed.bytes[..start] + trimmed + typed.bytes[end..]
  proof trimmed_is_read_as_it_is(trimmed)
  prove folded(bare) == folded(trimmed) and folded(bare).size == bare.size

  key_of(try bare.utf8())
}

proof fn trimmed_is_read_as_it_is(text: [u8]) {
  require text.size == 0 or not (is_spacing(text[..1]) or is_spacing(text[text.size - 1..]))
  claim is_typed_code(text) == (1 <= folded(text).size <= 40 and in_alphabet(folded(text)))
  claim if is_typed_code(text) { typed_key(text) == folded(text) }

  if any c in text { is_break(c) } { prove not has_no_break_inside(text) }
}
