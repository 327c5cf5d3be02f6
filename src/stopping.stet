// A partial recall, which stops some of an accepted batch's codes.
import error
import ./batch { Batch, Quantity }
import ./code
import ./state { PartialRecall, State }

// The codes that it names, as they were typed.
pub type Named = codes(List<Text>) | run(first: Text, last: Text)

pub data NewRecall { id: Text, batch_id: Text, reason: Text, by: Text, at: Moment }

// This isn't an `error.Error`, whose message is logged and so can't quote what may be a code.
pub data NotInBatch { typed: Text }

data Tally { recalled: Size = 0, redeemed: Size = 0, already_recalled: Size = 0 }

const part_size = 500

// Stops the unused codes among those that are named, and saves the partial recall. Returns its
// number in the batch.
pub fn recall(edit state: State, new: NewRecall, named: Named) -> Int {
  NewRecall { id, batch_id, reason, by, at } = new
  _ = accepted_batch(state, batch_id)
  number = state.partial_recalls.count_under(batch_id) + 1
  var tally = Tally {}
  match named {
    :codes(texts) => {
      keys = Set.of(texts.map(typed => find(state, batch_id, typed).0)).keys()
      stop_unused(edit state, batch_id, keys, number, edit tally)
    }
    :run(first, last) => {
      (start, end) = (find(state, batch_id, first).1, find(state, batch_id, last).1)
      if end < start {
        fail error.new(422, "`last` comes before `first`.", code: "bad_range")
      }

      stop_run(edit state, batch_id, start, end, number, edit tally)
    }
  }

  Tally { redeemed, already_recalled, .. } = tally
  recalled = Quantity.of(tally.recalled)
    else fail error.conflict("Each of those codes is used or recalled.", code: "nothing_to_recall")
  saved = PartialRecall { id, reason, by, at, recalled, redeemed, already_recalled }
  state.partial_recalls.insert((batch_id, number), saved)
  number
}

// Fails with 404 or 409 unless there's such a batch, and it's accepted.
pub fn accepted_batch(state: State, id: Str) -> Batch {
  found = error.found(state.batches.get(id))
  if found.status is not :accepted {
    fail error.conflict("The batch's status doesn't allow that.", code: "wrong_status")
  }

  found
}

// Returns the key and the position of the batch's code that was typed.
fn find(state: State, batch_id: Str, typed: Str) -> (Text, Size) {
  key = code.key_of(typed) else fail NotInBatch { typed }
  row = state.codes.get(key) else fail NotInBatch { typed }
  if row.batch_id != batch_id { fail NotInBatch { typed } }
  (key, row.position)
}

// Takes the run a part at a time, because when memory is full a request may use only about 1 MB.
fn stop_run(
  edit state: State,
  batch_id: Str,
  first: Size,
  last: Size,
  number: Int,
  edit tally: Tally,
) {
  var start = first
  while start <= last {
    end = min(start + part_size - 1, last)
    keys =
      state.codes.all_by(it => it.place).from((batch_id, start)).through((batch_id, end)).keys()
    stop_unused(edit state, batch_id, keys, number, edit tally)
    start = end + 1
  }
}

fn stop_unused(edit state: State, batch_id: Str, keys: [Text], number: Int, edit tally: Tally) {
  var positions = Set<Size>()
  for key in keys {
    row = state.codes.get(key) else panic("a named code is there")
    if state.stops.at(batch_id, row.position) is not none {
      tally.already_recalled += 1
    } else if state.redemptions.has(key) {
      tally.redeemed += 1
    } else {
      positions.add(row.position)
    }
  }

  state.stops.add(batch_id, positions, number)
  tally.recalled += positions.size
}
