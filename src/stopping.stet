// A partial recall, which stops some of an accepted batch's codes.
import error
import ./code
import ./redeeming { is_typed_as, is_usable }
import ./state { PartialRecall, State, part_size }
import ./statuses

// The codes that it names, as they were typed.
pub type Named = codes(List<Text>) | run(first: Text, last: Text)

pub data NewRecall { id: Text, batch_id: Text, reason: Text, by: Text, at: Moment }

// This isn't an `error.Error`, whose message is logged and so can't quote what may be a code.
pub data NotInBatch { typed: Text }

data Tally { recalled: Size = 0, redeemed: Size = 0, already_recalled: Size = 0 }

// Stops the unused codes among those that are named, and saves the partial recall. Returns its
// number in the batch.
pub fn recall_part(edit state: State, new: NewRecall, named: Named) -> Int {
  claim identical(state, State {
    ..old state,
    stops: state.stops,
    partial_recalls: state.partial_recalls,
  })

  claim succeeds
    == (are_in_batch(old state, new.batch_id, named) and any key: Text {
      names(old state, new.batch_id, named, key) and is_usable(old state, key)
    })

  claim if succeeds and (old state).keeps_places_apart() {
    every key: Text {
      is_stopped = names(old state, new.batch_id, named, key) and is_usable(old state, key)
      state.stopped_by(key) == if is_stopped { some(result) } else { (old state).stopped_by(key) }
    }
  }

  NewRecall { id, batch_id, reason, by, at } = new
  _ = statuses.accepted_batch(state, batch_id)
  number = state.partial_recalls.count_under(batch_id) + 1
  var tally = Tally {}
  match named {
    :codes(texts) => {
      keys = Set.of(texts.map(typed => find(state, batch_id, typed).0)).keys()
      stop_unused(edit state, batch_id, keys, number, edit tally)
    }
    :run(first, last) => {
      (start, end) = (find(state, batch_id, first).1, find(state, batch_id, last).1)
      if end < start {
        fail error.new(422, "`last` comes before `first`.", code: "bad_range")
      }

      stop_run(edit state, batch_id, start, end, number, edit tally)
    }
  }

  Tally { recalled, redeemed, already_recalled } = tally
  if recalled == 0 {
    fail error.conflict("Each of those codes is used or recalled.", code: "nothing_to_recall")
  }

  saved = PartialRecall { id, reason, by, at, recalled, redeemed, already_recalled }
  state.partial_recalls.insert((batch_id, number), saved)
  number
}

spec fn are_in_batch(state: State, batch_id: Text, named: Named) -> Bool {
  match named {
    :codes(texts) => every typed in texts { is_in_batch(state, batch_id, typed) }
    :run(first, last) => is_in_batch(state, batch_id, first) and is_in_batch(state, batch_id, last)
  }
}

spec fn is_in_batch(state: State, batch_id: Text, typed: Text) -> Bool {
  any key: Text {
    is_typed_as(key, typed) and state.codes.row(key)?.batch_id == batch_id
  }
}

spec fn names(state: State, batch_id: Text, named: Named, key: Text) -> Bool {
  state.codes.row(key) is some(row) and row.batch_id == batch_id and match named {
    :codes(texts) => any typed in texts { is_typed_as(key, typed) }
    :run(first, last) => any start: Text {
      is_typed_as(start, first)
        and state.codes.row(start) is some(it)
        and it.position <= row.position
    }
      and any end: Text {
        is_typed_as(end, last) and state.codes.row(end) is some(it) and row.position <= it.position
      }
  }
}

// Returns the key and the position of the batch's code that was typed.
fn find(state: State, batch_id: Str, typed: Str) -> (Text, Size) {
  key = code.key_of_typed(typed) else fail NotInBatch { typed }
  row = state.codes.get(key) else fail NotInBatch { typed }
  if row.batch_id != batch_id { fail NotInBatch { typed } }
  (key, row.position)
}

fn stop_run(
  edit state: State,
  batch_id: Str,
  first: Size,
  last: Size,
  number: Int,
  edit tally: Tally,
) {
  claim only_stopped(old state, state, batch_id, number)
  claim tally.follows(old tally, old state, state, batch_id)
  claim stopped_just(old state, state, batch_id, number, first, last)

  var start = first
  while start <= last {
    invariant first <= start
      and stopped_just(old state, state, batch_id, number, first, min(start - 1, last))

    end = min(start + part_size - 1, last)
    stop_part(edit state, batch_id, start, end, number, edit tally)
    start = end + 1
  }
}

fn stop_part(
  edit state: State,
  batch_id: Str,
  first: Size,
  last: Size,
  number: Int,
  edit tally: Tally,
) {
  claim only_stopped(old state, state, batch_id, number)
  claim tally.follows(old tally, old state, state, batch_id)
  claim stopped_just(old state, state, batch_id, number, first, last)

  stop_unused(edit state, batch_id, state.keys_between(batch_id, first, last), number, edit tally)
}

spec fn only_stopped(before: State, after: State, batch_id: Text, number: Int) -> Bool {
  identical(after, State { ..before, stops: after.stops })
    and after.stops.only_gained(before.stops, batch_id, number)
}

// The count of recalled codes has gone up if any was stopped, and otherwise is the same.
spec fn Tally.follows(self, was: Tally, before: State, after: State, batch_id: Text) -> Bool {
  @recalled >= was.recalled
    and (@recalled > was.recalled) == any position: Size {
      before.stops.at(batch_id, position) is none and after.stops.at(batch_id, position) is not none
    }
}

spec fn stopped_just(
  before: State,
  after: State,
  batch_id: Text,
  number: Int,
  first: Int,
  last: Int,
) -> Bool {
  every id: Text {
    every position: Size {
      was = before.stops.at(id, position)
      is_stopped = id == batch_id and first <= position <= last and was is none and any key: Text {
        before.codes.row(key)?.batch_id == batch_id and is_unused_at(before, key, position)
      }

      after.stops.at(id, position) == if is_stopped { some(number) } else { was }
    }
  }
}

spec fn is_unused_at(state: State, key: Text, position: Int) -> Bool {
  state.codes.row(key)?.position == position and state.redemptions.row(key) is none
}

fn stop_unused(edit state: State, batch_id: Str, keys: [Text], number: Int, edit tally: Tally) {
  claim only_stopped(old state, state, batch_id, number)
  claim tally.follows(old tally, old state, state, batch_id)
  claim every id: Text {
    every position: Size {
      was = (old state).stops.at(id, position)
      is_stopped = id == batch_id
        and was is none
        and any key in keys { is_unused_at(state, key, position) }
      state.stops.at(id, position) == if is_stopped { some(number) } else { was }
    }
  }

  var positions = Set<Size>()
  for done, key in keys {
    invariant tally.recalled == old tally.recalled
    invariant every position: Size {
      positions.has(position)
        == (state.stops.at(batch_id, position) is none
          and any at in 0..done { is_unused_at(state, keys[at], position) })
    }

    row = state.codes.get(key) else panic("a named code is there")
    if state.stops.at(batch_id, row.position) is not none {
      tally.already_recalled += 1
    } else if state.redemptions.has(key) {
      tally.redeemed += 1
    } else {
      positions.add(row.position)
    }
  }

  state.stops.add(batch_id, positions, number)
  tally.recalled += positions.size
}
