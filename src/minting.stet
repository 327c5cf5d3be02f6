// Fills batches with codes, in the background. It works in small rounds, each of which is one
// change, so that checkout never waits long, and so that the work carries on after a crash.
import server/saved_state { Tx }
import ./batch { Batch, is_abandoned }
import ./pattern { Pattern }
import ./screening
import ./state { State }

// How many codes one round draws, screens or frees.
pub const round_size = 500

// Does one round for the batch at this place in the queue. But an abandoned batch's codes are freed
// first, wherever its own turn is, or they would keep good codes out.
pub fn take_turn(edit state: State, edit tx: Tx, place: Int) {
  // The proof of `State.rules` is too large without these.
  claim leaves_issued_alone(old state, state)
  claim every id: Text { state.uncounted(id) == (old state).uncounted(id) }
  claim if (old state).gives_turns() { state.gives_turns() }
  claim if (old state).keeps_codes_apart() { state.keeps_codes_apart() }
  claim if (old state).keeps_places_apart() { state.keeps_places_apart() }
  claim if (old state).tracks_replacements() { state.tracks_replacements() }
  claim if (old state).keeps_codes_apart() { state.bears_out_rejections_since(old state) }

  first = (state.queue.turns.get(place) else panic("a turn that's due is there")).batch_id
  id = state.next_to_free() else first
  current = state.batch(id)
  match (current.status, current.source) {
    (:filling, :pattern(wanted)) => draw_codes(edit state, id, wanted, tx.now)
    (:filling, :list) => screen_lines(edit state, id, tx.now)
    (:discarded | :failed(_), _) => free_codes(edit state, id)
    (:staged | :accepted | :recalled, _) => panic("a finished batch isn't in the queue")
  }

  Batch { status, size, .. } = state.batch(id)
  has_more = id != first or status is :filling or (is_abandoned(status) and size > 0)
  if has_more { state.queue.stay(place) } else { state.queue.leave(place, tx.now) }
}

spec fn leaves_issued_alone(before: State, after: State) -> Bool {
  identical(after.stops, before.stops)
    and every id: Text {
      if before.is_issued(id) or after.is_issued(id) {
        after.batches.row(id) == before.batches.row(id)
      }
    }
    and every key: Text {
      if before.codes.row(key) is some(row) and before.is_issued(row.batch_id) {
        after.codes.row(key) == row
      }
    }
}

fn draw_codes(edit state: State, id: Str, wanted: Pattern, now: Moment) {
  needed = state.batch(id).remaining()
  var added = 0
  for _ in 0..round_size {
    invariant only_gained_codes(old state, state, id)
    invariant if (old state).keeps_places_apart()
        and state.batches.row(id)?.status is some(:filling) {
      state.keeps_places_apart()
    }

    if added == needed { break }
    if screening.add_code(edit state, id, pattern.draw(wanted), :until_found) is none { added += 1 }
  }

  _ = state.batches.update(id, row => {
    if row.remaining() == 0 {
      row.move_to(:staged, none, now)
    } else if is_hopeless(added, row.remaining()) {
      row.move_to(:failed(:too_crowded), none, now)
    }
  })
}

// How many more rounds it's worth keeping the queue waiting. This doesn't depend on `round_size`.
const rounds_worth_trying = 500

// A margin for an unlucky round, so that a batch of nine tenths of a pattern's room is staged.
const allowed_shortfall = 10_000

// Whether the last round gave no code, or more rounds like it would still leave the batch far
// short.
fn is_hopeless(added: Size, remaining: Int) -> Bool {
  added == 0 or remaining > rounds_worth_trying * added + allowed_shortfall
}

fn screen_lines(edit state: State, id: Str, now: Moment) {
  Batch { size, rejected, .. } = state.batch(id)
  part = (id, size + rejected)
  lines = state.uploads.get(part) else panic("a list that's filling has a next part")
  state.uploads.remove(part)

  var refused = 0
  for done, line in lines {
    invariant every at in 0..done { state.accounts_for(id, lines[at]) }
    invariant every other: Text {
      state.rejections.count_in(:under(other))
        == (old state).rejections.count_in(:under(other)) + if other == id { refused } else { 0 }
    }

    invariant only_gained_codes(old state, state, id)
    invariant if (old state).keeps_codes_apart() { state.keeps_codes_apart() }
    invariant if (old state).keeps_codes_apart() { state.bears_out_rejections_since(old state) }
    invariant if (old state).keeps_places_apart()
        and state.batches.row(id)?.status is some(:filling) {
      state.keeps_places_apart()
    }

    rejection = screening.add_code(edit state, id, line.text, :in_full) else continue
    state.rejections.insert((id, line.number), rejection)
    refused += 1
  }

  _ = state.batches.update(id, row => {
    row.rejected += refused
    if row.remaining() == 0 {
      row.move_to(if row.size > 0 { :staged } else { :failed(:nothing_usable) }, none, now)
    }
  })
}

fn free_codes(edit state: State, id: Str) {
  _ = state.uploads.remove_range(:under(id))
  for key in state.codes.all_by(it => it.place).under(id).limit(round_size).keys() {
    invariant only_lost_codes(old state, state, id)

    if state.codes.get(key)?.batch_id != id { panic("the index has just the batch's own codes") }

    var abandoned = state.batch(id)
    state.codes.remove(key)
    abandoned.size -= 1
    state.batches.put(id, abandoned)
  }
}

spec fn only_gained_codes(before: State, after: State, id: Text) -> Bool {
  only_resized(before, after, id) and every key: Text {
    after.codes.row(key) == before.codes.row(key)
      or (before.codes.row(key) is none and after.codes.row(key)?.batch_id == id)
  }
}

spec fn only_lost_codes(before: State, after: State, id: Text) -> Bool {
  only_resized(before, after, id) and every key: Text {
    after.codes.row(key) == before.codes.row(key)
      or (after.codes.row(key) is none and before.codes.row(key)?.batch_id == id)
  }
}

spec fn only_resized(before: State, after: State, id: Text) -> Bool {
  after.batches.differs_only_at(before.batches, id)
    and match (before.batches.row(id), after.batches.row(id)) {
      (some(was), some(new)) => new == Batch { ..was, size: new.size }
      (was, new) => was == new
    }
}
