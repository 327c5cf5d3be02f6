// A partial recall, which stops some of an accepted batch's codes.
import error
import ./batch { Quantity }
import ./code
import ./state { PartialRecall, State, block_size }

// The codes that it names, as they were typed.
pub type Named = codes(List<Text>) | run(first: Text, last: Text)

pub data NewRecall { id: Text, batch_id: Text, reason: Text, by: Text, at: Moment }

// This isn't an `error.Error`, whose message is logged and so can't quote what may be a code.
pub data NotInBatch { typed: Text }

// Stops the unused codes among those that are named, and saves the partial recall.
pub fn recall(edit state: State, new: NewRecall, named: Named) {
  batch_id = new.batch_id
  _ = accepted_batch(state, batch_id)
  match named {
    :codes(texts) => {
      keys = Set.of(texts.map(typed => find(state, batch_id, typed).0)).keys()
      record(edit state, new, keys)
      stop_each(edit state, keys, new.id)
    }
    :run(first, last) => {
      (start, end) = (find(state, batch_id, first).1, find(state, batch_id, last).1)
      if end < start {
        fail error.new(422, "`last` comes before `first`.", code: "bad_range")
      }

      record(edit state, new, state.keys_between(batch_id, start, end))
      stop_run(edit state, batch_id, start, end, new.id)
    }
  }
}

// Fails with 404 or 409 unless there's such a batch, and it's accepted.
pub fn accepted_batch(state: State, id: Str) -> batch.Batch {
  found = error.found(state.batches.get(id))
  if found.status is not :accepted {
    fail error.conflict("The batch's status doesn't allow that.", code: "wrong_status")
  }

  found
}

// Returns the key and the position of the batch's code that was typed.
fn find(state: State, batch_id: Str, typed: Str) -> (Text, Size) {
  key = code.key_of(typed) else fail NotInBatch { typed }
  row = state.codes.get(key) else fail NotInBatch { typed }
  if row.batch_id != batch_id { fail NotInBatch { typed } }
  (key, row.position)
}

// Saves the partial recall, with the counts of these codes. Fails with 409 if it would stop none.
fn record(edit state: State, new: NewRecall, keys: [Text]) {
  redeemed = keys.count(key => state.redemptions.has(key))
  already_recalled = keys.count(key => state.stopped_by(key) is not none)
  recalled = Quantity.of(keys.size - redeemed - already_recalled)
    else fail error.conflict("Each of those codes is used or recalled.", code: "nothing_to_recall")

  NewRecall { id, batch_id, reason, by, at } = new
  saved = PartialRecall { reason, by, at, recalled, redeemed, already_recalled }
  state.partial_recalls.insert((batch_id, id), saved)
}

// Stops the blocks that lie wholly within the run, and then what that leaves at either end.
fn stop_run(edit state: State, batch_id: Str, first: Size, last: Size, recall_id: Str) {
  for block in first.ceil_div(block_size)..(last + 1) / block_size {
    if state.stopped_blocks.has((batch_id, block)) { continue }
    state.stopped_blocks.insert((batch_id, block), recall_id)
  }

  head = state.keys_between(batch_id, first, min(first + block_size, last))
  tail = state.keys_between(batch_id, max(first, last - block_size), last)
  stop_each(edit state, head + tail, recall_id)
}

fn stop_each(edit state: State, keys: [Text], recall_id: Str) {
  for key in keys {
    if state.redemptions.has(key) or state.stopped_by(key) is not none { continue }
    state.stopped_codes.insert(key, recall_id)
  }
}
