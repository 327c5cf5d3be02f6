// A partial recall, which stops some of an accepted batch's codes.
import error
import ./batch { Batch, Quantity }
import ./code
import ./state { PartialRecall, State }

// The codes that it names, as they were typed.
pub type Named = codes(List<Text>) | run(first: Text, last: Text)

pub data NewRecall { id: Text, batch_id: Text, reason: Text, by: Text, at: Moment }

// This isn't an `error.Error`, whose message is logged and so can't quote what may be a code.
pub data NotInBatch { typed: Text }

// Stops the unused codes among those that are named, and saves the partial recall. Returns its
// number in the batch.
pub fn recall(edit state: State, new: NewRecall, named: Named) -> Quantity {
  NewRecall { id, batch_id, reason, by, at } = new
  _ = accepted_batch(state, batch_id)
  keys = keys_named(state, batch_id, named)
  positions = unused_positions(state, keys)
  recalled = Quantity.of(positions.size)
    else fail error.conflict("Each of those codes is used or recalled.", code: "nothing_to_recall")
  redeemed = keys.count(key => state.redemptions.has(key))
  already_recalled = keys.size - recalled - redeemed

  number = Quantity.of(state.partial_recalls.count_under(batch_id) + 1)
    else panic("a batch has no more partial recalls than codes")
  saved = PartialRecall { id, reason, by, at, recalled, redeemed, already_recalled }
  state.partial_recalls.insert((batch_id, number), saved)
  state.stops.add(batch_id, positions, number)
  number
}

// Fails with 404 or 409 unless there's such a batch, and it's accepted.
pub fn accepted_batch(state: State, id: Str) -> Batch {
  found = error.found(state.batches.get(id))
  if found.status is not :accepted {
    fail error.conflict("The batch's status doesn't allow that.", code: "wrong_status")
  }

  found
}

fn keys_named(state: State, batch_id: Str, named: Named) -> List<Text> {
  match named {
    :codes(texts) => Set.of(texts.map(typed => find(state, batch_id, typed).0)).keys()
    :run(first, last) => {
      (start, end) = (find(state, batch_id, first).1, find(state, batch_id, last).1)
      if end < start {
        fail error.new(422, "`last` comes before `first`.", code: "bad_range")
      }

      state.codes.all_by(it => it.place).from((batch_id, start)).through((batch_id, end)).keys()
    }
  }
}

// Returns the key and the position of the batch's code that was typed.
fn find(state: State, batch_id: Str, typed: Str) -> (Text, Size) {
  key = code.key_of(typed) else fail NotInBatch { typed }
  row = state.codes.get(key) else fail NotInBatch { typed }
  if row.batch_id != batch_id { fail NotInBatch { typed } }
  (key, row.position)
}

fn unused_positions(state: State, keys: [Text]) -> Set<Size> {
  var positions = Set<Size>()
  for key in keys {
    row = state.codes.get(key) else panic("a named code is there")
    if state.stops.at(row.batch_id, row.position) is none and not state.redemptions.has(key) {
      positions.add(row.position)
    }
  }

  positions
}
