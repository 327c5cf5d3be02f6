// What a manager decides about a batch.
import error
import server/store
import ./batch { Batch, Status }
import ./blocked { Words }
import ./state { Code, CodeIndexes, State }
import ./statuses

type Codes = store.Table<Text, Code, store.InMemory, CodeIndexes>

// Whether a batch's codes were clear of the blocked words. It keeps both tables as they were, which
// takes no memory, since a copy shares their rows.
pub type WordCheck { batch_id: Text, codes: Codes, words: Words, is_clear: Bool }
  claim @is_clear == every key: Text {
    if @codes.row(key)?.batch_id == @batch_id { @words.are_absent_from(key.bytes) }
  }

spec fn WordCheck.is_current(self, state: State) -> Bool {
  every key: Text {
    (@codes.row(key)?.batch_id == @batch_id) == (state.codes.row(key)?.batch_id == @batch_id)
  }
    and every word: Text {
      (@words.by_key.row(word) is none) == (state.blocked.by_key.row(word) is none)
    }
}

// Words may have been blocked since the batch was filled, so its codes are checked for them again
// when it's accepted. That's too long a job for a change, and is done just before it.
pub fn check_words(state: State, id: Str) -> WordCheck {
  claim result.batch_id == id and result.is_current(state)

  is_clear = is_clear_of_words(state, id)
  WordCheck { batch_id: id, codes: copy state.codes, words: copy state.blocked, is_clear }
}

fn is_clear_of_words(state: State, id: Str) -> Bool {
  claim result == state.is_clear_of_words(id)

  for row in state.codes.all_by(it => it.place).under(id) {
    invariant every key: Text {
      if state.codes.row(key)?.batch_id == id and _rest.rows_left().get(key) is none {
        state.blocked.are_absent_from(key.bytes)
      }
    }

    if state.blocked.any_in(row.key()) { return false }
  }

  true
}

// Accepts the batch that was checked, unless a code or a word has been added since.
pub fn accept(edit state: State, checked: WordCheck, by: Str, now: Moment) {
  claim if succeeds {
    state.batches.row(checked.batch_id)?.status is some(:accepted)
  }

  claim if succeeds { state.is_clear_of_words(checked.batch_id) }
  claim if checked.is_current(old state) {
    succeeds
      == ((old state).batches.row(checked.batch_id)?.status is some(:staged)
        and (old state).is_clear_of_words(checked.batch_id))
  }

  id = checked.batch_id
  accepted = moved(state, id, :accepted, by, now)
  if not checked.saw_each_code(state) {
    fail error.conflict("The batch was still filling. Try again.", code: "wrong_status")
  }

  if not checked.saw_each_word(state) {
    fail error.conflict("A word was just blocked. Try again.", code: "words_changed")
  }

  if not checked.is_clear {
    fail error.conflict("A code has a word that has since been blocked.", code: "blocked_word")
  }

  state.batches.put(id, accepted)
}

fn WordCheck.saw_each_code(self, state: State) -> Bool {
  claim result == every key: Text {
    if state.codes.row(key)?.batch_id == @batch_id { @codes.row(key)?.batch_id == @batch_id }
  }

  for row in state.codes.all_by(it => it.place).under(@batch_id) {
    invariant every key: Text {
      if state.codes.row(key)?.batch_id == @batch_id and _rest.rows_left().get(key) is none {
        @codes.row(key)?.batch_id == @batch_id
      }
    }

    if @codes.get(row.key())?.batch_id != @batch_id { return false }
  }

  true
}

fn WordCheck.saw_each_word(self, state: State) -> Bool {
  claim result == every word: Text {
    if state.blocked.by_key.row(word) is not none { @words.by_key.row(word) is not none }
  }

  for row in state.blocked.by_key.all() {
    if not @words.by_key.has(row.key()) { return false }
  }

  true
}

pub fn discard(edit state: State, id: Str, by: Str, now: Moment) {
  // A batch that's still filling is in the queue already, and frees its codes in that turn.
  is_queued = state.batches.get(id)?.status is some(:filling)
  state.batches.put(id, moved(state, id, :discarded, by, now))
  if not is_queued { state.queue.join(id, now) }
}

pub fn recall_whole(edit state: State, id: Str, by: Str, now: Moment) {
  claim succeeds == ((old state).batches.row(id)?.status is some(:accepted))
  claim if succeeds { state.batches.row(id)?.status is some(:recalled) }
  claim state.batches.differs_only_at(old state.batches, id)

  state.batches.put(id, moved(state, id, :recalled, by, now))
}

// Returns the batch as it would be after the move. Fails with 404 or 409 if it can't make that.
fn moved(state: State, id: Str, status: Status, by: Str, now: Moment) -> Batch {
  var found = statuses.movable_batch(state, id, status)
  found.move_to(status, some(by), now)
  found
}
