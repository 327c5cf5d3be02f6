// What a manager decides about a batch.
import error
import ./batch { Batch, Status, can_move }
import ./state { State }

// Whether a batch's codes were clear of one edition of the blocked words.
pub type Screening { edition: Int, is_clear: Bool }

// Words may have been blocked since the batch was filled, so it's screened again to be accepted.
// That's too long a job for a change, and is done just before it. Any code that the batch gains in
// between is screened as it's added.
pub fn screen(state: State, id: Str) -> Screening {
  keys = state.codes.all_by(it => it.place).under(id).keys()
  Screening {
    edition: state.blocked.edition,
    is_clear: not keys.any(key => state.blocked.any_in(key)),
  }
}

pub fn accept(edit state: State, id: Str, screening: Screening, by: Str, now: Moment) {
  accepted = moved(state, id, :accepted, by, now)
  if screening.edition != state.blocked.edition {
    fail error.conflict("A word was just blocked. Try again.", code: "words_changed")
  }

  if not screening.is_clear {
    fail error.conflict("A code has a word that has since been blocked.", code: "blocked_word")
  }

  state.batches.put(id, accepted)
}

pub fn discard(edit state: State, id: Str, by: Str, now: Moment) {
  // A batch that's still filling is in the queue already, and frees its codes in that turn.
  is_queued = state.batches.get(id)?.status is some(:filling)
  state.batches.put(id, moved(state, id, :discarded, by, now))
  if not is_queued { state.queue.join(id, now) }
}

pub fn recall(edit state: State, id: Str, by: Str, now: Moment) {
  state.batches.put(id, moved(state, id, :recalled, by, now))
}

// Returns the batch as it would be after the move. Fails with 404 or 409 if it can't make that.
fn moved(state: State, id: Str, status: Status, by: Str, now: Moment) -> Batch {
  var found = error.found(state.batches.get(id))
  if not can_move(found.status, status) {
    fail error.conflict("The batch's status doesn't allow that.", code: "wrong_status")
  }

  found.move_to(status, some(by), now)
  found
}
