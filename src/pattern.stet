// A pattern is a code with placeholders, such as SAVE-****-####.
import clock { random_id }
import ./code

pub type Pattern = Text
  where is_pattern(it),
    "must be 1 to 40 letters, digits, hyphens, spaces and the placeholders #, @ and *"

const placeholders = ascii_set("#@*")

// What may be printed in place of one of a pattern's characters, if that's a placeholder.
table choices(character: u8) -> Str? {
  '#'  => code.digits
  '@'  => code.letters
  '*'  => code.alphabet
  else => none
}

fn is_pattern(text: Str) -> Bool {
  code.key_of(text.replace("#", "0").replace("@", "0").replace("*", "0")) is not none
}

// Returns one of the pattern's codes, which nobody can predict from the others.
pub fn draw(pattern: Pattern) -> Text {
  var printed = ""
  for character in pattern.bytes {
    printed.push(if choices(character) is some(set) { set[random_id(set.size)] } else { character })
  }

  printed
}

// The keys of the stretches between the placeholders, which all of the pattern's codes contain.
pub fn fixed_keys(pattern: Pattern) -> List<Text> {
  pattern.split_in(placeholders).filter_map(part => code.key_of(part))
}

// Whether no choice of codes could give this many that are more than a slip apart.
//
// Two codes that agree everywhere but at the widest placeholder are one slip apart. So there can't
// be more codes than there are ways to fill in the other placeholders.
pub fn is_too_small(pattern: Pattern, quantity: u32) -> Bool {
  var widths = pattern.bytes.filter_map(character => choices(character)?.size).sorted(), ways = 1
  _ = widths.pop()
  for width in widths {
    if ways >= quantity { break }
    ways *= width
  }

  ways < quantity
}
