// Screening is the whole check on a new code, whether it was drawn or is a line of a list.
import ./batch { Refusal }
import ./code { folded, is_code }
import ./slips { Search, one_slip_apart }
import ./state { Clash, Code, Rejection, State }

// Adds a code to the batch, or returns why it can't. No code gets in by any other way. Only a full
// search finds the first of several codes that it's too close to.
pub fn add_code(edit state: State, id: Str, printed: Str, search: Search) -> Rejection? {
  claim if (old state).keeps_codes_apart() { state.keeps_codes_apart() }
  claim if (old state).keeps_places_apart() and state.batches.row(id)?.status is some(:filling) {
    state.keeps_places_apart()
  }

  // A good code is never refused, and a bad one is refused for a fault that it has.
  claim if result is some(rejection) { has_fault(old state, printed.bytes, rejection.reason) }
  claim if result is none and (old state).keeps_codes_apart() {
    every fault: Refusal { not has_fault(old state, printed.bytes, fault) }
  }

  // A clash is true at this moment, and is with the first code that the line is too close to.
  claim if result is some(rejection) and (old state).keeps_codes_apart() {
    rejection.text == printed and (old state).bears_out(rejection)
  }

  claim if search is :in_full
      and (old state).keeps_codes_apart()
      and result is some(rejection)
      and rejection.reason is :too_close {
    rejection.clash is some(clash) and is_first_near(old state, folded(printed.bytes), clash)
  }

  key = code.key_of(printed) else return Rejection { text: printed, reason: :malformed }
  if state.blocked.any_in(key) { return Rejection { text: printed, reason: :blocked_word } }
  if state.codes.get(key) is some(same) { return ran_into(same, printed, :duplicate) }

  near = slips.neighbors(key, search, other => state.codes.has(other))
  if first_code(state, near) is some(first) { return ran_into(first, printed, :too_close) }

  var filling = state.batch(id)
  state.codes.insert(key, Code { printed, batch_id: id, position: filling.size })
  filling.size += 1
  state.batches.put(id, filling)
  none
}

fn ran_into(other: Code, text: Str, reason: Refusal) -> Rejection {
  Rejection { text, reason, clash: Clash { batch_id: other.batch_id, printed: other.printed } }
}

// Goes by batch, and then by position. Batches' ids sort in the order that they were submitted.
fn first_code(state: State, keys: [Text]) -> Code? {
  claim (result is none) == keys.is_empty()
  claim if result is some(first) {
    any key in keys { state.codes.row(key) == first } and every key in keys {
      state.codes.row(key) is some(row) and is_no_later(first, row)
    }
  }

  rows = keys.map(key => state.codes.get(key) else panic("a neighbor is a stored code"))
  rows.min_by(row => (row.batch_id[..], row.position))
}

spec fn has_fault(state: State, printed: [u8], fault: Refusal) -> Bool {
  key = folded(printed)
  match fault {
    :malformed => not is_code(printed)
    :blocked_word => not state.blocked.are_absent_from(key)
    :duplicate => any other: Text { state.codes.row(other) is not none and other.bytes == key }
    :too_close => any other: Text {
      state.codes.row(other) is not none and one_slip_apart(key, other.bytes)
    }
  }
}

spec fn is_first_near(state: State, key: [u8], clash: Clash) -> Bool {
  any first_key: Text {
    state.codes.row(first_key) is some(first)
      and first.batch_id == clash.batch_id
      and first.printed == clash.printed
      and every other: Text {
        if state.codes.row(other) is some(row) and one_slip_apart(key, other.bytes) {
          is_no_later(first, row)
        }
      }
  }
}

spec fn is_no_later(a: Code, b: Code) -> Bool {
  a.batch_id < b.batch_id or (a.batch_id == b.batch_id and a.position <= b.position)
}
