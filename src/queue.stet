// The batches that have background work to do. They're served strictly in order, so when two want
// the same code the earlier one gets it, and an abandoned batch has freed its codes before a batch
// that's submitted afterward is screened.
import server/store

// Only the first turn in the queue is due.
pub data Turn { batch_id: Text, due: Moment? }
pub data TurnIndexes { due: store.Due }

pub TurnIndexes is store.Indexes<Int, Turn> {
  fn add_keys(edit self, _place: Int, turn: Turn) { @due.add(turn.due) }
}

// The places in use are consecutive numbers.
pub type Queue {
  pub readonly turns: store.Table<Int, Turn, store.InMemory, TurnIndexes> = store.Table(),
}

pub Queue is store.Tables

pub fn Queue.new() -> Queue { Queue {} }

pub fn Queue.join(edit self, batch_id: Str, now: Moment) {
  match @turns.all().reversed().limit(1).keys().first() {
    some(last) => @turns.insert(last + 1, Turn { batch_id, due: none })
    none => @turns.insert(0, Turn { batch_id, due: now })
  }
}

// Keeps the first place for another step, which comes after the changes that are waiting.
pub fn Queue.stay(edit self, place: Int) {
  _ = @turns.update(place, turn => { turn.due = turn.due.map(due => due + 1ms) })
}

pub fn Queue.leave(edit self, place: Int, now: Moment) {
  @turns.remove(place)
  _ = @turns.update(place + 1, next => { next.due = now })
}
