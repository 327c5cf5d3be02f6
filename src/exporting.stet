// What gets printed.
import error
import ./state { State }

// Returns an accepted batch's codes, one on each line, apart from those that are stopped. Fails
// with 404 or 409 for any other batch.
pub fn text_of(state: State, id: Str) -> Text {
  claim succeeds == (state.batches.row(id)?.status is some(:accepted))
  claim if succeeds {
    result.bytes == listing(state, not_stopped(state, state.keys_of(id)))
  }

  claim if succeeds { state.keys_of(id).size == state.batches.row(id)?.size }

  // Whoever splits it into lines gets one code on each, and never the same one twice.
  claim if succeeds and state.keeps_codes_apart() {
    codes = not_stopped(state, state.keys_of(id)).map(key => printed(state, key))
    result.bytes.parts('\n') == codes + [[]] and every at in 0..codes.size {
      every earlier in 0..at { codes[earlier] != codes[at] }
    }
  }

  found = error.found(state.batches.get(id))
  if found.status is not :accepted {
    fail error.conflict("Only an accepted batch can be exported.", code: "wrong_status")
  }

  keys = state.keys_of(id)
  if keys.size != found.size { panic("a batch's size is its number of codes") }

  var text = ""
  for position, key in keys {
    invariant text.bytes == listing(state, not_stopped(state, keys[..position]))
    invariant every at in 0..position { state.codes.row(keys[at])?.position == at }

    // The store doesn't claim that an index gives a row only once, so this makes sure of it.
    row = state.codes.get(key) else panic("a batch's code is there")
    if row.position != position { panic("a batch has one code at each position") }
    if state.stops.at(id, position) is none { text.add("{row.printed}\n") }
  }

  spec kept = not_stopped(state, keys)
  prove if state.keeps_codes_apart() {
    listing(state, kept).parts('\n') == kept.map(key => printed(state, key)) + [[]]
  } by {
    lines_are_codes(state, kept)
  }

  text
}

spec fn not_stopped(state: State, keys: [Text]) -> [Text] {
  keys.filter(key => state.stopped_by(key) is none)
}

spec fn listing(state: State, keys: [Text]) -> [u8] {
  keys.flat_map(key => printed(state, key) + ['\n'])
}

spec fn printed(state: State, key: Text) -> [u8] {
  if state.codes.row(key) is some(row) { row.printed.bytes } else { [] }
}

proof fn lines_are_codes(state: State, keys: [Text]) {
  require state.keeps_codes_apart()
  claim listing(state, keys).parts('\n') == keys.map(key => printed(state, key)) + [[]]

  if keys.size == 0 { return }
  prove not printed(state, keys[0]).has('\n')
  parts_join(printed(state, keys[0]), '\n', listing(state, keys[1..]))
  lines_are_codes(state, keys[1..])
}
