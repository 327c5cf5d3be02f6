// What a manager decides about a batch.
import error
import ./batch { Batch, Status, can_move }
import ./blocked { is_part_of }
import ./state { State }

// Whether a batch's codes were clear of the blocked words. It lists both, by their keys.
pub type Screening { batch_id: Text, keys: List<Text>, words: Set<Text>, is_clear: Bool }
  claim @is_clear == every key in @keys {
    every word in @words { not is_part_of(word.bytes, key.bytes) }
  }

spec fn Screening.is_current(self, state: State) -> Bool {
  @keys == state.keys_of(@batch_id) and every word: Text {
    @words.has(word) == (state.blocked.by_key.row(word) is not none)
  }
}

// Words may have been blocked since the batch was filled, so it's screened again to be accepted.
// That's too long a job for a change, and is done just before it.
pub fn screen(state: State, id: Str) -> Screening {
  claim result.batch_id == id and result.is_current(state)

  keys = state.keys_of(id)
  is_clear = not keys.any(key => state.blocked.any_in(key))
  Screening { batch_id: id, keys, words: Set.of(state.blocked.by_key.all().keys()), is_clear }
}

// Accepts the batch that was screened, unless a code or a word has been added since.
pub fn accept(edit state: State, screening: Screening, by: Str, now: Moment) {
  claim if succeeds {
    state.batches.row(screening.batch_id)?.status is some(:accepted)
  }

  claim if screening.is_current(old state) {
    succeeds
      == ((old state).batches.row(screening.batch_id)?.status is some(:staged)
        and (old state).is_clear_of_words(screening.batch_id))
  }

  id = screening.batch_id
  accepted = moved(state, id, :accepted, by, now)
  if state.keys_of(id) != screening.keys {
    fail error.conflict("The batch was still filling. Try again.", code: "wrong_status")
  }

  if not state.blocked.by_key.all().keys().all(word => screening.words.has(word)) {
    fail error.conflict("A word was just blocked. Try again.", code: "words_changed")
  }

  if not screening.is_clear {
    fail error.conflict("A code has a word that has since been blocked.", code: "blocked_word")
  }

  state.batches.put(id, accepted)
}

pub fn discard(edit state: State, id: Str, by: Str, now: Moment) {
  // A batch that's still filling is in the queue already, and frees its codes in that turn.
  is_queued = state.batches.get(id)?.status is some(:filling)
  state.batches.put(id, moved(state, id, :discarded, by, now))
  if not is_queued { state.queue.join(id, now) }
}

pub fn recall(edit state: State, id: Str, by: Str, now: Moment) {
  claim succeeds == ((old state).batches.row(id)?.status is some(:accepted))
  claim if succeeds { state.batches.row(id)?.status is some(:recalled) }
  claim state.batches.differs_only_at(old state.batches, id)

  state.batches.put(id, moved(state, id, :recalled, by, now))
}

// Returns the batch as it would be after the move. Fails with 404 or 409 if it can't make that.
fn moved(state: State, id: Str, status: Status, by: Str, now: Moment) -> Batch {
  var found = error.found(state.batches.get(id))
  if not can_move(found.status, status) {
    fail error.conflict("The batch's status doesn't allow that.", code: "wrong_status")
  }

  found.move_to(status, some(by), now)
  found
}
