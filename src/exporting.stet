// What gets printed. The claims here are about one part, and whole_export.stet joins them up.
part whole_export

import ./state { State, part_size }
import ./statuses
import ./stops { Stops }

// An accepted batch's codes, one on each line, apart from those that were stopped when it began.
// It's read a part at a time, each from the latest state, since issued codes never change.
pub type Export {
  batch_id: Text,
  stops: Stops,
  size: Size,          // how many codes the batch has
  position: Size = 0,  // how many of them it has gone through
  pub readonly bytes: Size,
}

// Fails with 404 or 409 unless the batch is accepted.
pub fn begin(state: State, id: Str) -> Export {
  claim succeeds == (state.batches.row(id)?.status is some(:accepted))
  claim if succeeds {
    result.batch_id == id
      and identical(result.stops, state.stops)
      and result.size == state.batches.row(id)?.size
      and result.position == 0
  }

  found = statuses.accepted_batch(state, id, refusal: "Only an accepted batch can be exported.")
  var size = 0, bytes = 0
  for row in state.codes.all_by(it => it.place).under(id) {
    size += 1
    bytes += row.read(code => {
      if state.stops.at(id, code.position) is none { code.printed.size + 1 } else { 0 }
    })
  }

  if size != found.size { panic("a batch's size is its number of codes") }
  Export { batch_id: id, stops: copy state.stops, size, bytes }
}

// Returns the lines of the next part, or none once it has gone through every position.
pub fn Export.next(edit self, state: State) -> Text? {
  claim identical(self, Export { ..old self, position: @position })
  claim (result is none) == (old @position >= @size)
  claim if result is some(text) {
    old @position < @position <= @size and {
      keys = state.keys_between(@batch_id, old @position, @position - 1)
      keys.size == @position - old @position
        and text.bytes == listing(state, @kept(state, keys))
        and every at in 0..keys.size { state.codes.row(keys[at])?.position == old @position + at }
    }
  }

  // Whoever splits it into lines gets one code on each, and never the same one twice.
  claim if result is some(text) and state.keeps_codes_apart() {
    keys = @kept(state, state.keys_between(@batch_id, old @position, @position - 1))
    codes = keys.map(key => printed(state, key))
    text.bytes.parts('\n') == codes + [[]] and every at in 0..codes.size {
      every earlier in 0..at { codes[earlier] != codes[at] }
    }
  }

  if @position >= @size { return none }

  (first, end) = (@position, min(@position + part_size, @size))
  keys = state.keys_between(@batch_id, first, end - 1)
  if keys.size != end - first { panic("a batch has a code at each position") }

  var text = ""
  for done, key in keys {
    invariant text.bytes == listing(state, @kept(state, keys[..done]))
    invariant every at in 0..done { state.codes.row(keys[at])?.position == first + at }

    // The store doesn't claim that an index gives a row only once, so this makes sure of it.
    row = state.codes.get(key) else panic("a batch's code is there")
    if row.position != first + done { panic("a batch has one code at each position") }
    if @stops.at(@batch_id, row.position) is none { text.add("{row.printed}\n") }
  }

  spec kept = @kept(state, keys)
  prove if state.keeps_codes_apart() {
    listing(state, kept).parts('\n') == kept.map(key => printed(state, key)) + [[]]
  } by {
    lines_are_codes(state, kept)
  }

  @position = end
  text
}

spec fn Export.kept(self, state: State, keys: [Text]) -> [Text] {
  keys.filter(
    key => state.codes.row(key) is some(row) and @stops.at(@batch_id, row.position) is none
  )
}

spec fn listing(state: State, keys: [Text]) -> [u8] {
  keys.flat_map(key => printed(state, key) + ['\n'])
}

spec fn printed(state: State, key: Text) -> [u8] {
  if state.codes.row(key) is some(row) { row.printed.bytes } else { [] }
}

proof fn lines_are_codes(state: State, keys: [Text]) {
  require state.keeps_codes_apart()
  claim listing(state, keys).parts('\n') == keys.map(key => printed(state, key)) + [[]]

  if keys.size == 0 { return }
  prove not printed(state, keys[0]).has('\n')
  parts_join(printed(state, keys[0]), '\n', listing(state, keys[1..]))
  lines_are_codes(state, keys[1..])
}
