// Fills batches with codes, in the background. It takes small steps, each of which is one change,
// so that checkout never waits long, and so that the work carries on after a crash.
import server/saved_state { Tx }
import ./batch { Batch, Event, Quantity, is_abandoned }
import ./code
import ./pattern { Pattern }
import ./state { Code, State }

// How many codes one step tries or frees. A pattern that has this many tries in a step turned down,
// and no others, is taken to be out of room.
const step_size = 500

pub fn submit(
  edit state: State,
  id: Str,
  name: Str,
  source: Pattern,
  requested: Quantity,
  by: Str,
  now: Moment,
) {
  history: List<Event> = [Event { status: :filling, by: some(by), at: now }]
  state.batches.insert(id, Batch { name, pattern: source, requested, history })
  state.queue.join(id, now)
}

// Takes one step for the batch at this place in the queue.
pub fn take_turn(edit state: State, edit tx: Tx, place: Int) {
  id = (state.queue.turns.get(place) else panic("a turn that's due is there")).batch_id
  var current = state.batches.get(id) else panic("batches are never removed")
  if is_abandoned(current.status) {
    free_codes(edit state, id, edit current)
  } else {
    draw_codes(edit state, id, edit current, tx.now)
  }

  has_more = current.status is :filling or (is_abandoned(current.status) and current.size > 0)
  state.batches.put(id, current)
  if has_more { state.queue.stay(place) } else { state.queue.leave(place, tx.now) }
}

fn draw_codes(edit state: State, id: Str, edit filling: Batch, now: Moment) {
  size_before = filling.size
  for _ in 0..step_size {
    if filling.remaining() == 0 { break }
    _ = add_code(edit state, id, edit filling, pattern.draw(filling.pattern))
  }

  if filling.remaining() == 0 {
    filling.move_to(:staged, none, now)
  } else if filling.size == size_before {
    filling.move_to(:failed(:too_crowded), none, now)
  }
}

pub type Refusal = malformed | blocked_word | duplicate | too_close

// Adds a code to the batch, or returns why it can't. No code gets in by any other way.
fn add_code(edit state: State, id: Str, edit filling: Batch, printed: Str) -> Refusal? {
  key = code.key_of(printed) else return :malformed
  if state.blocked.any_in(key) { return :blocked_word }
  if state.codes.has(key) { return :duplicate }
  if state.has_code_near(key) { return :too_close }

  state.codes.insert(key, Code { printed, batch_id: id, position: filling.size })
  filling.size += 1
  none
}

fn free_codes(edit state: State, id: Str, edit abandoned: Batch) {
  for key in state.codes.all_by(it => it.place).under(id).limit(step_size).keys() {
    state.codes.remove(key)
    abandoned.size -= 1
  }
}
