// Finds the batch that a request names, and refuses the request if the batch's status rules it out.
import error
import ./batch { Batch, Status, can_move }
import ./state { State }

const not_allowed = "The batch's status doesn't allow that."

// Fails with 404 or 409 unless there's such a batch, and it's accepted.
pub fn accepted_batch(state: State, id: Str, refusal: error.Sentence = not_allowed) -> Batch {
  batch_where(state, id, refusal, status => status is :accepted)
}

// Fails with 404 or 409 unless there's such a batch, and it can be given this status.
pub fn movable_batch(state: State, id: Str, to: Status) -> Batch {
  batch_where(state, id, not_allowed, status => can_move(status, to))
}

fn batch_where(
  state: State,
  id: Str,
  refusal: error.Sentence,
  is_right: pure fn(Status) -> Bool,
) -> Batch {
  found = error.found(state.batches.get(id))
  if not is_right(found.status) { fail error.conflict(refusal, code: "wrong_status") }
  found
}
