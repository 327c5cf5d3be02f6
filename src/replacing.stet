// A replacement, which is a new batch that makes up for the codes that a partial recall stopped.
import error
import ./batch { Origin, Quantity, is_abandoned }
import ./pattern { Pattern }
import ./state { State }
import ./statuses

// Fails with 404 unless the batch has a partial recall with this id.
pub fn origin_of(state: State, batch_id: Str, recall_id: Str) -> Origin {
  (owner, number) = error.found(state.partial_recalls.find(it => it.id, recall_id)).0
  if owner != batch_id { fail error.not_found() }
  Origin { batch_id, number }
}

// Makes `new_id` the partial recall's replacement, and returns the pattern and the quantity that it
// has to be submitted with, in the same change.
pub fn appoint(
  edit state: State,
  origin: Origin,
  new_id: Str,
  given: Pattern?,
) -> (Pattern, Quantity) {
  claim succeeds == can_be_replaced(old state, origin, given)
  claim if succeeds {
    match given {
      some(chosen) => result.0 == chosen
      none => state.batches.row(origin.batch_id)?.source == :pattern(result.0)
    }
  }

  var recall = state.partial_recall(origin.batch_id, origin.number)
  original = statuses.accepted_batch(state, origin.batch_id)
  if recall.replacement is some(latest) and not is_abandoned(state.batch(latest).status) {
    fail error.conflict("Those codes have a replacement.", code: "already_replaced")
  }

  wanted = match (given, original.source) {
    (some(chosen), _) | (none, :pattern(chosen)) => chosen
    (none, :list) => {
      fail error.new(422, "An imported batch has no pattern to use.", code: "pattern_needed")
    }
  }

  quantity = recall.recalled
  recall.replacement = some(new_id)
  state.partial_recalls.put((origin.batch_id, origin.number), recall)
  (wanted, quantity)
}

spec fn can_be_replaced(state: State, origin: Origin, given: Pattern?) -> Bool {
  state.batches.row(origin.batch_id) is some(original)
    and original.status is :accepted
    and (given is not none or original.source is :pattern(_))
    and (state.partial_recalls.row((origin.batch_id, origin.number))?.replacement is not some(id)
      or state.batches.row(id)?.status is some(:discarded | :failed(_)))
}
