// A partner's list, which is UTF-8 text with one code on each line.
import error
import ./batch { max_quantity }

// `number` counts from 1, and counts blank lines too, as an editor does.
pub data Line { number: Int, text: Text }

// Enough of a line to recognize it by. That's far more than a code may have, so a line that's cut
// to this size is still rejected.
const kept_bytes = 100

// Returns the lines that aren't blank, trimmed. Fails with 400 if there are none or too many.
pub fn read_lines(body: [u8]) -> List<Line> {
  claim if succeeds { 1 <= result.size <= max_quantity }

  text = body.utf8() else fail error.bad_request("The list isn't UTF-8 text.", code: "not_text")
  var lines = List<Line>(), number = 0
  for line in text.trim_prefix("\u{feff}").split('\n') {
    number += 1
    if line.is_blank() { continue }
    if lines.size >= max_quantity {
      fail error.bad_request("A list can have at most 100,000 codes.", code: "too_many_codes")
    }

    lines.push(Line { number, text: line.trim().first_bytes(kept_bytes) })
  }

  if lines.is_empty() {
    fail error.bad_request("The list has no codes.", code: "empty_list")
  }

  lines
}
