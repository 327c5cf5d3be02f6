// Takes a pattern or a list as a new batch, or says why not. minting.stet then fills the batch.
import error
import server/saved_state { Tx }
import ./access
import ./batch { Batch, Event, Origin, Quantity, Source, max_quantity }
import ./minting { round_size }
import ./pattern { Pattern }
import ./room
import ./state { State }
import ./upload { Line }

pub data Submission { id: Text, name: Text, by: Text, at: Moment, replaces: Origin? = none }

// A batch that the user who is making this change submits.
pub fn Submission.new(edit tx: Tx, name: Str, replaces: Origin? = none) -> Submission {
  Submission { id: tx.new_id(), name, by: access.user_name(tx), at: tx.now, replaces }
}

// Fails with 422 if the pattern can't work, or 507 if there's no room for its codes. `fitting` is
// what `room.for_codes` returned just before the change.
pub fn submit_pattern(
  edit state: State,
  new: Submission,
  wanted: Pattern,
  quantity: Quantity,
  fitting: Int,
) {
  if pattern.is_too_small(wanted, u32(quantity)) {
    fail error.new(422, "The pattern can't keep that many codes apart.", code: "pattern_too_small")
  }

  if pattern.fixed_keys(wanted).any(key => state.blocked.any_in(key)) {
    fail error.new(422, "The pattern has a blocked word in it.", code: "blocked_word")
  }

  room.insist_on(state, quantity, fitting)
  queue_pattern(edit state, new, wanted, quantity)
}

// Fails with 507 if there's no room for its codes.
pub fn submit_list(edit state: State, new: Submission, lines: [Line], fitting: Int) {
  room.insist_on(state, lines.size, fitting)
  queue_list(edit state, new, lines)
}

// This and `queue_list` refuse nothing, so only tests should call them from outside.
pub fn queue_pattern(edit state: State, new: Submission, wanted: Pattern, quantity: Quantity) {
  claim state.batches.row(new.id) is some(saved)
    and saved.source == :pattern(wanted)
    and saved.requested == quantity

  queue_batch(edit state, new, :pattern(wanted), quantity)
}

pub fn queue_list(edit state: State, new: Submission, lines: [Line]) {
  require 1 <= lines.size <= max_quantity
  claim state.batches.row(new.id) is some(saved)
    and saved.source is :list
    and saved.requested == lines.size
  claim every start in 0..lines.size by round_size { has_part(state, new.id, lines, start) }

  for start in 0..lines.size by round_size {
    invariant every part: (Text, Int) {
      state.uploads.row(part) == (old state).uploads.row(part)
        or ((old state).uploads.row(part) is none and part.0 == new.id)
    }

    invariant every earlier in 0..start by round_size { has_part(state, new.id, lines, earlier) }

    state.uploads.insert((new.id, start), copy lines[start..].first_items(round_size))
  }

  queue_batch(edit state, new, :list, lines.size)
}

spec fn has_part(state: State, id: Text, lines: [Line], start: Size) -> Bool {
  start <= lines.size
    and state.uploads.row((id, start)) is some(part)
    and part == lines[start..min(start + round_size, lines.size)]
}

fn queue_batch(edit state: State, new: Submission, source: Source, requested: Quantity) {
  history: List<Event> = [Event { status: :filling, by: new.by, at: new.at }]
  state.batches.insert(new.id, Batch {
    name: new.name,
    source,
    requested,
    history,
    replaces: new.replaces,
  })

  state.queue.join(new.id, new.at)
}
