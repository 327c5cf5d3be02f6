// The batches that have background work to do. They're served strictly in order, so when two want
// the same code the earlier one gets it.
import server/store

pub data Turn { batch_id: Text, due: Moment? }
pub data TurnIndexes { due: store.Due }

pub TurnIndexes is store.Indexes<Int, Turn> {
  // A turn is also listed a century early, so that the queue doesn't stop if the clock is set back.
  // That alone would be slower, since the job takes up to a second to notice a time in the past.
  fn add_keys(edit self, _place: Int, turn: Turn) {
    @due.add(turn.due)
    @due.add(turn.due.map(due => due - 24h * 365 * 100))
  }
}

pub type Queue {
  pub readonly turns: store.Table<Int, Turn, store.InMemory, TurnIndexes> = store.Table(),
}

pub Queue is store.Tables

pub fn Queue.new() -> Queue { Queue {} }

// The places in use are consecutive numbers, the first turn is due and no other is, and no batch
// has two.
pub spec fn Queue.is_in_order(self) -> Bool {
  every place: Int {
    if @turns.row(place) is some(turn) {
      place >= 0 and (turn.due is not none or @turns.row(place - 1) is not none)
    }
  }
    and every place: Int {
      every later: Int {
        if place < later and @turns.row(place) is some(turn) and @turns.row(later) is some(other) {
          other.due is none and other.batch_id != turn.batch_id
        }
      }
    }
}

pub spec fn Queue.has(self, batch_id: Text) -> Bool {
  any place: Int { @turns.row(place)?.batch_id == batch_id }
}

pub fn Queue.join(edit self, batch_id: Str, now: Moment) {
  claim if (old self).is_in_order() and not (old self).has(batch_id) { @is_in_order() }
  claim every id: Text { @has(id) == (id == batch_id or (old self).has(id)) }

  match @turns.all().reversed().limit(1).keys().first() {
    some(last) => @turns.insert(last + 1, Turn { batch_id, due: none })
    none => @turns.insert(0, Turn { batch_id, due: now })
  }
}

// Keeps the first place for another round, which comes after the changes that are waiting.
pub fn Queue.stay(edit self, place: Int) {
  claim if (old self).is_in_order() { @is_in_order() }
  claim every id: Text { @has(id) == (old self).has(id) }

  _ = @turns.update(place, turn => { turn.due = turn.due.map(due => due + 1ms) })
}

pub fn Queue.leave(edit self, place: Int, now: Moment) {
  require @turns.get(place) is some(turn) and turn.due is not none
  claim if (old self).is_in_order() {
    @is_in_order() and every id: Text {
      @has(id) == ((old self).has(id) and (old self).turns.row(place)?.batch_id != id)
    }
  }

  @turns.remove(place)
  _ = @turns.update(place + 1, next => { next.due = now })
}
