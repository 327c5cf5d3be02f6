// How a coupon code is read. Two texts are the same code if they have the same *key*, which is
// what's left once case, separators and the differences between lookalikes are taken out.

// The most characters that a code may have, counting its separators.
pub const max_size = 40

// The characters that keys are made of. No two of them look alike.
pub const digits = "0123456789"
pub const letters = "ACDEFGHJKMNPQRTUVWXY"
pub const alphabet = "0123456789ACDEFGHJKMNPQRTUVWXY"

fn is_separator(character: u8) -> Bool { character is '-' | ' ' }

// Returns the one character that stands for this one and for all that look like it.
fn fold(character: u8) -> u8 {
  match character.upper_ascii() {
    'O' => '0'
    'I' | 'L' => '1'
    'Z' => '2'
    'S' => '5'
    'B' => '8'
    other => other
  }
}

// Returns none unless the text is a code: ASCII letters and digits, with any hyphens and spaces.
pub fn key_of(text: Str) -> Text? {
  if text.size > max_size { return none }

  var key = ""
  for character in text.bytes {
    if is_separator(character) { continue }
    if not (character.is_letter() or character.is_digit()) { return none }
    key.push(fold(character))
  }

  if key.is_empty() { none } else { key }
}
