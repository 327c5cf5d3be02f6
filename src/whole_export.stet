// Proves what an export's parts come to when they're taken together. Only tests call this code.
part of exporting

// The parts joined, and the keys of all the codes that they went through, whether stopped or not.
pub data Joined { text: Text, keys: List<Text> }

// Begins an export in the `first` state, and reads each part from the next of the `later` ones, as
// the route does. Returns none if those run out before the parts do.
pub fn join_parts(first: State, id: Str, later: [State]) -> Joined? {
  claim succeeds == (first.batches.row(id)?.status is some(:accepted))
  claim if succeeds and first.batches.row(id) is some(found) and later.size > found.size {
    result is not none
  }

  // rules/codes.stet proves that no change breaks either of these.
  spec is_reachable = first.keeps_places_apart()
    and every state in later { state.has_same_codes(first, id) }

  // The text is exactly the batch's codes that weren't stopped, each once and in the batch's order.
  claim if succeeds and result is some(whole) and is_reachable {
    whole.text.bytes == listing(first, not_stopped(first, whole.keys))
      and whole.keys.size == first.batches.row(id)?.size
      and are_in_place(first, id, whole.keys)
      and every key: Text {
        whole.keys.has(key) == (first.codes.row(key)?.batch_id == id)
      }
  }

  // Whoever splits it into lines gets one code on each, and never the same one twice.
  claim if succeeds and result is some(whole) and is_reachable and first.keeps_codes_apart() {
    codes = not_stopped(first, whole.keys).map(key => printed(first, key))
    whole.text.bytes.parts('\n') == codes + [[]] and every at in 0..codes.size {
      every earlier in 0..at { codes[earlier] != codes[at] }
    }
  }

  var export = begin(first, id), text = "", keys = List<Text>()
  for done, state in later {
    invariant done <= export.position <= export.size and keys.size == export.position
    invariant if is_reachable { are_in_place(first, id, keys) }
    invariant if is_reachable { text.bytes == listing(first, not_stopped(first, keys)) }

    // allow(lost-edit): only its position changes, which isn't stored
    part = export.next(state) else {
      proof if first.keeps_codes_apart() { lines_are_codes(first, not_stopped(first, keys)) }
      proof if is_reachable { none_is_left_out(first, id, keys) }
      return Joined { text, keys }
    }

    more = state.keys_between(id, keys.size, export.position - 1)
    prove if is_reachable { part.bytes == listing(first, not_stopped(first, more)) } by {
      a_later_part_is_the_same(first, state, export, more)
    }

    text.add(part)
    keys.append(more)
  }

  none
}

spec fn not_stopped(state: State, keys: [Text]) -> [Text] {
  keys.filter(key => state.stopped_by(key) is none)
}

// Each key is that of the batch's code at its position in the list.
spec fn are_in_place(state: State, id: Text, keys: [Text]) -> Bool {
  every at in 0..keys.size {
    state.codes.row(keys[at]) is some(row) and row.batch_id == id and row.position == at
  }
}

proof fn a_later_part_is_the_same(first: State, state: State, export: Export, keys: [Text]) {
  require state.has_same_codes(first, export.batch_id), identical(export.stops, first.stops)
  require every key in keys { state.codes.row(key)?.batch_id == export.batch_id }
  claim listing(state, export.kept(state, keys)) == listing(first, not_stopped(first, keys))

  prove export.kept(state, keys) == not_stopped(first, keys)
}

proof fn none_is_left_out(state: State, id: Text, keys: [Text]) {
  require state.keeps_places_apart(), are_in_place(state, id, keys)
  require state.batches.row(id) is some(found)
    and found.status is :accepted
    and found.size == keys.size
  claim every key: Text { keys.has(key) == (state.codes.row(key)?.batch_id == id) }

  prove every key: Text {
    if state.codes.row(key) is some(row) and row.batch_id == id { keys[row.position] == key }
  }
}
