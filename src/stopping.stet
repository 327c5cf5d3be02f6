// A partial recall, which stops some of an accepted batch's codes.
import error
import ./batch { Quantity }
import ./code
import ./state { PartialRecall, State }

pub data NewRecall { id: Text, batch_id: Text, reason: Text, by: Text, at: Moment }

// This isn't an `error.Error`, whose message is logged and so can't quote what may be a code.
pub data NotInBatch { typed: Text }

// Stops the unused codes among those that are named, and saves the partial recall.
pub fn recall(edit state: State, new: NewRecall, named: [Text]) {
  _ = accepted_batch(state, new.batch_id)
  keys = Set.of(named.map(typed => key_in(state, new.batch_id, typed))).keys()
  redeemed = keys.count(key => state.redemptions.has(key))
  already_recalled = keys.count(key => state.stopped_by(key) is not none)
  recalled = Quantity.of(keys.size - redeemed - already_recalled)
    else fail error.conflict("Each of those codes is used or recalled.", code: "nothing_to_recall")

  stop_each(edit state, keys, new.id)
  NewRecall { reason, by, at, .. } = new
  state.partial_recalls.insert((new.batch_id, new.id), PartialRecall {
    reason,
    by,
    at,
    recalled,
    redeemed,
    already_recalled,
  })
}

// Fails with 404 or 409 unless there's such a batch, and it's accepted.
pub fn accepted_batch(state: State, id: Str) -> batch.Batch {
  found = error.found(state.batches.get(id))
  if found.status is not :accepted {
    fail error.conflict("The batch's status doesn't allow that.", code: "wrong_status")
  }

  found
}

fn key_in(state: State, batch_id: Str, typed: Str) -> Text {
  key = code.key_of(typed) else fail NotInBatch { typed }
  if state.codes.get(key)?.batch_id != batch_id { fail NotInBatch { typed } }
  key
}

fn stop_each(edit state: State, keys: [Text], recall_id: Str) {
  for key in keys {
    if state.redemptions.has(key) or state.stopped_by(key) is not none { continue }
    state.stopped_codes.insert(key, recall_id)
  }
}
