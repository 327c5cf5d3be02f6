// A batch is taken only if memory has room for it and for those ahead of it. Its rounds can't check
// that later, and the store would let them use up the room that checkout and a recall need.
import error
import runtime
import ./state { State }

// A code of 40 characters takes about 230 bytes, and a rejected line takes less.
const bytes_per_code = 300

// How many more codes fit in half of memory. The store is full at three quarters, and the rest is
// for their redemptions. A change can't ask, so call this just before it.
pub fn for_codes() -> Int {
  limit = runtime.read(:memory_limit) else return Int.max_value()
  used = runtime.read(:memory_long_lived) else panic("memory that's limited is counted")
  (limit / 2 - used) / bytes_per_code
}

// Fails with 507 unless this many codes fit, along with those that the queue has yet to store.
pub fn insist_on(state: State, quantity: Size, fitting: Int) {
  promised = state.queue.turns.all().values().sum(turn => {
    waiting = state.batch(turn.batch_id)
    if waiting.status is :filling { waiting.remaining() } else { 0 }
  })

  if promised + quantity > fitting {
    fail error.new(507, "There's no room for that many codes.", code: "no_room")
  }
}
