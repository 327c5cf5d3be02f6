// Fills batches with codes, in the background. It takes small steps, each of which is one change,
// so that checkout never waits long, and so that the work carries on after a crash.
import server/saved_state { Tx }
import ./batch { Batch, Event, Quantity, Refusal, Source, is_abandoned, max_quantity }
import ./code
import ./pattern { Pattern }
import ./state { Code, Rejection, State }
import ./upload { Line }

// How many codes one step tries or frees. A pattern that has this many tries in a step turned down,
// and no others, is taken to be out of room.
const step_size = 500

pub data Submission { id: Text, name: Text, by: Text, at: Moment }

pub fn submit_pattern(edit state: State, new: Submission, wanted: Pattern, quantity: Quantity) {
  submit(edit state, new, :pattern(wanted), quantity)
}

pub fn submit_list(edit state: State, new: Submission, lines: [Line]) {
  require 1 <= lines.size <= max_quantity

  for start in 0..lines.size by step_size {
    state.uploads.insert((new.id, start), copy lines[start..].first_items(step_size))
  }

  submit(edit state, new, :list, lines.size)
}

fn submit(edit state: State, new: Submission, source: Source, requested: Quantity) {
  history: List<Event> = [Event { status: :filling, by: new.by, at: new.at }]
  state.batches.insert(new.id, Batch { name: new.name, source, requested, history })
  state.queue.join(new.id, new.at)
}

// Takes one step for the batch at this place in the queue.
pub fn take_turn(edit state: State, edit tx: Tx, place: Int) {
  id = (state.queue.turns.get(place) else panic("a turn that's due is there")).batch_id
  var current = state.batches.get(id) else panic("batches are never removed")
  if is_abandoned(current.status) {
    free_codes(edit state, id, edit current)
  } else {
    match current.source {
      :pattern(wanted) => draw_codes(edit state, id, edit current, wanted, tx.now)
      :list => screen_lines(edit state, id, edit current, tx.now)
    }
  }

  has_more = current.status is :filling or (is_abandoned(current.status) and current.size > 0)
  state.batches.put(id, current)
  if has_more { state.queue.stay(place) } else { state.queue.leave(place, tx.now) }
}

fn draw_codes(edit state: State, id: Str, edit filling: Batch, wanted: Pattern, now: Moment) {
  size_before = filling.size
  for _ in 0..step_size {
    if filling.remaining() == 0 { break }
    _ = add_code(edit state, id, edit filling, pattern.draw(wanted))
  }

  if filling.remaining() == 0 {
    filling.move_to(:staged, none, now)
  } else if filling.size == size_before {
    filling.move_to(:failed(:too_crowded), none, now)
  }
}

fn screen_lines(edit state: State, id: Str, edit filling: Batch, now: Moment) {
  part = (id, filling.size + filling.rejected)
  lines = state.uploads.get(part) else panic("a list that's filling has a next part")
  state.uploads.remove(part)
  for line in lines {
    reason = add_code(edit state, id, edit filling, line.text) else continue
    state.rejections.insert((id, line.number), Rejection { text: line.text, reason })
    filling.rejected += 1
  }

  if filling.remaining() == 0 {
    filling.move_to(if filling.size > 0 { :staged } else { :failed(:nothing_usable) }, none, now)
  }
}

// Adds a code to the batch, or returns why it can't. No code gets in by any other way.
fn add_code(edit state: State, id: Str, edit filling: Batch, printed: Str) -> Refusal? {
  key = code.key_of(printed) else return :malformed
  if state.blocked.any_in(key) { return :blocked_word }
  if state.codes.has(key) { return :duplicate }
  if state.has_code_near(key) { return :too_close }

  state.codes.insert(key, Code { printed, batch_id: id, position: filling.size })
  filling.size += 1
  none
}

fn free_codes(edit state: State, id: Str, edit abandoned: Batch) {
  _ = state.uploads.remove_range(:under(id))
  for key in state.codes.all_by(it => it.place).under(id).limit(step_size).keys() {
    state.codes.remove(key)
    abandoned.size -= 1
  }
}
