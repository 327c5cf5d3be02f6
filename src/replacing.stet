// A replacement, which is a new batch that makes up for the codes that a partial recall stopped.
import error
import ./batch { Origin, Quantity, is_abandoned }
import ./pattern { Pattern }
import ./state { State }
import ./stopping

// Makes `new_id` the partial recall's replacement, and returns the pattern and the quantity that it
// has to be submitted with, in the same change.
pub fn appoint(
  edit state: State,
  origin: Origin,
  new_id: Str,
  given: Pattern?,
) -> (Pattern, Quantity) {
  key = (origin.batch_id, origin.recall_id)
  var recall = error.found(state.partial_recalls.get(key))
  original = stopping.accepted_batch(state, origin.batch_id)
  if recall.replacement is some(latest) and not is_abandoned(state.batch(latest).status) {
    fail error.conflict("Those codes have a replacement.", code: "already_replaced")
  }

  wanted = match (given, original.source) {
    (some(chosen), _) | (none, :pattern(chosen)) => chosen
    (none, :list) => {
      fail error.new(422, "An imported batch has no pattern to use.", code: "pattern_needed")
    }
  }

  quantity = recall.recalled
  recall.replacement = some(new_id)
  state.partial_recalls.put(key, recall)
  (wanted, quantity)
}
