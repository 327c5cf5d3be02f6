// How a coupon code is read. Two texts are the same code if they have the same *key*, which is
// what's left once case, separators and the differences between lookalikes are taken out.

// The most characters that a code may have, counting its separators.
pub const max_size = 40

// The characters that keys are made of. No two of them look alike.
pub const digits = "0123456789"
pub const letters = "ACDEFGHJKMNPQRTUVWXY"
pub const alphabet = "0123456789ACDEFGHJKMNPQRTUVWXY"

fn is_separator(character: u8) -> Bool { character is '-' | ' ' }

// Returns the one character that stands for this one and for all that look like it.
fn fold(character: u8) -> u8 {
  match character.upper_ascii() {
    'O' => '0'
    'I' | 'L' => '1'
    'Z' => '2'
    'S' => '5'
    'B' => '8'
    other => other
  }
}

pub spec fn in_alphabet(key: [u8]) -> Bool {
  every c in key { alphabet.bytes.has(c) }
}

// These say what a code and its key are, for claims. They mustn't call `fold` or `is_separator`, or
// a mistake there would change the claims too.
pub spec fn is_code(text: [u8]) -> Bool {
  text.size <= 40 and folded(text).size > 0 and in_alphabet(folded(text))
}

pub spec fn folded(text: [u8]) -> [u8] {
  text.filter(c => c != '-' and c != ' ').map(c => read_as(c))
}

spec fn read_as(character: u8) -> u8 {
  match character {
    'O' | 'o' => '0'
    'I' | 'i' | 'L' | 'l' => '1'
    'Z' | 'z' => '2'
    'S' | 's' => '5'
    'B' | 'b' => '8'
    'a'..='z' => character - 'a' + 'A'
    else => character
  }
}

// Returns none unless the text is a code: ASCII letters and digits, with any hyphens and spaces.
pub fn key_of(text: Str) -> Text? {
  claim (result is not none) == is_code(text.bytes)
  claim if result is some(key) { key.bytes == folded(text.bytes) and in_alphabet(key.bytes) }

  if text.size > max_size { return none }

  var key = ""
  for at, character in text.bytes {
    invariant key.bytes == folded(text.bytes[..at]) and in_alphabet(key.bytes)

    if is_separator(character) { continue }
    if not (character.is_letter() or character.is_digit()) { return none }
    key.push(fold(character))
  }

  if key.is_empty() { none } else { key }
}
