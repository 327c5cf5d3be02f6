import server/saved_state
import ./slips { edit_distance }

const now = Moment.epoch()

// Works through the queue, and holds each step to the store's rules. Returns the number of steps.
fn finish(edit state: State) -> Int {
  var steps = 0
  while state.queue.turns.all().keys().first() is some(place) {
    before = copy state
    var tx = saved_state.fake_tx("", now)
    take_turn(edit state, edit tx, place)
    saved_state.run_rules(before, state, edit tx)
    expect tx.broken_rule is none
    steps += 1
  }

  steps
}

fn generate(edit state: State, id: Str, source: Pattern, quantity: Quantity) -> Batch {
  submit(edit state, id, "Spring", source, quantity, "mark", now)
  _ = finish(edit state)
  state.batches.get(id) else panic("it was submitted")
}

test "a batch has exactly the number asked for, on either side of a step's size" {
  var state = State {}
  quantity = each(1, 499, 500, 501, 1_001)
  made = generate(edit state, "a", "SAVE-****", quantity)
  expect made.status is :staged and made.size == quantity and state.codes.size() == quantity
}

test "codes keep apart within a batch and between batches, even in a tight pattern" {
  var state = State {}
  for id, source in ["####", "###", "1###"] {
    expect generate(edit state, "{id}", source, 15).status is :staged
  }

  keys = state.codes.all().keys()
  for at, key in keys {
    expect keys[..at].all(other => edit_distance(key, other) >= 2)
  }
}

test "no drawn code has a blocked word" {
  var state = State {}
  state.blocked.add("50", "so")
  expect generate(edit state, "a", "##-##-##", 300).status is :staged
  expect state.codes.all().values().all(made => not made.printed.replace("-", "").contains("50"))
}

test "a pattern that runs out of room fails, and frees its codes for the next batch" {
  var state = State {}
  submit(edit state, "a", "Too many", "####", 1_000, "mark", now)
  expect generate(edit state, "b", "####", 300).status is :staged
  expect state.batches.get("a") is some(Batch { status: :failed(:too_crowded), size: 0, .. })
  expect state.codes.size() == 300
}
