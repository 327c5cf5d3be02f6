// These tests break each rule in `State.rules` on purpose. The routes never do, so nothing else
// would notice if a rule were weakened.

// Returns the name of the rule that `user_id` would break by this edit, or "" if there's none.
fn broken_rule(before: State, user_id: Str, make_edit: fn(edit State)) -> Text {
  var after = copy before, tx = saved_state.fake_tx(user_id, Moment.epoch())
  make_edit(edit after)
  saved_state.run_rules(before, after, edit tx)
  if tx.broken_rule is some(rule) { "{rule.text()}" } else { "" }
}

fn with_staff() -> State {
  var state = State {}
  state.roles.put("mona", :manager)
  state.roles.put("mark", :marketer)
  state.roles.put("till", :checkout)
  state
}

test "nobody makes themselves a manager" {
  expect broken_rule(with_staff(), "mark", state => state.roles.put("mark", :manager))
    == "only an admin gives or takes a role"
}

test "only a manager changes the blocked words" {
  expect broken_rule(with_staff(), "mona", state => state.blocked.add("DARN", "darn")) == ""
  expect broken_rule(with_staff(), "mark", state => state.blocked.add("DARN", "darn"))
    == "only a manager changes the blocked words"
}

test "a blocked word is stored under its own key" {
  expect broken_rule(with_staff(), "mona", state => state.blocked.add("5108", "slob")) == ""
  expect broken_rule(with_staff(), "mona", state => state.blocked.add("SLOB", "slob"))
    == "a blocked word is stored under its own key"
}

// Batch "a" asked for one code, and has it. That's ACDE.
fn with_batch(status: batch.Status) -> State {
  var state = with_staff()
  state.batches.put("a", Batch { name: "A", source: :list, requested: 1, status, history: [] })
  state.add_code("ACDE")
  state
}

fn State.add_code(edit self, key: Str) {
  @codes.put(key, Code { printed: key, batch_id: "a", position: 0 })
  _ = @batches.update("a", row => { row.size += 1 })
}

fn State.remove_code(edit self, key: Str) {
  @codes.remove(key)
  _ = @batches.update("a", row => { row.size -= 1 })
}

fn State.set_status(edit self, status: batch.Status) {
  _ = @batches.update("a", row => { row.status = status })
}

fn State.replace_code(edit self) {
  @remove_code("ACDE")
  @add_code("WXYY")
}

test "a batch only moves forward" {
  rule = "a batch only moves forward, and is never removed"
  expect broken_rule(with_batch(:filling), "", state => state.set_status(:staged)) == ""
  expect broken_rule(with_batch(:staged), "", state => state.set_status(:filling)) == rule
  expect broken_rule(with_batch(:staged), "", state => state.batches.remove("a")) == rule
}

test "only a manager decides about a batch" {
  decision: batch.Status = each(:accepted, :discarded)
  expect broken_rule(with_batch(:staged), "mona", state => state.set_status(decision)) == ""
  expect broken_rule(
    with_batch(:staged),
    each("mark", "till", ""),
    state => state.set_status(decision),
  ) == "only a manager decides about a batch"
}

test "a batch can't be staged with the wrong number of codes" {
  expect broken_rule(with_batch(:filling), "", state => {
    state.add_code("WXYY")
    state.set_status(:staged)
  }) == "a finished batch has all that was asked for"

  expect broken_rule(with_batch(:filling), "", state => state.codes.remove("ACDE"))
    == "a batch's size is its number of codes"
}

test "a batch can't ask for a different number later" {
  expect broken_rule(with_batch(:filling), "", state => {
    _ = state.batches.update("a", row => { row.requested = 2 })
  }) == "what a batch asks for never changes"
}

test "a batch's codes stay as they are unless it's abandoned" {
  expect broken_rule(with_batch(:failed(:too_crowded)), "", state => state.remove_code("ACDE"))
    == ""
  expect broken_rule(with_batch(:staged), "", state => state.replace_code())
    == "codes join only a filling batch, and leave only an abandoned one"
}

fn State.redeem(edit self, key: Str, order: Str) {
  @redemptions.put(key, Redemption { batch_id: "a", order, by: "till", at: Moment.epoch() })
}

test "only an accepted batch's codes are redeemed" {
  rule = "only an accepted batch's codes are redeemed"
  status: batch.Status = each(:filling, :staged, :recalled, :discarded)
  expect broken_rule(with_batch(:accepted), "till", state => state.redeem("ACDE", "1")) == ""
  expect broken_rule(with_batch(:accepted), "till", state => state.redeem("WXYY", "1")) == rule
  expect broken_rule(with_batch(status), "till", state => state.redeem("ACDE", "1")) == rule
}

test "a redemption is never changed or removed" {
  rule = "a redemption is never changed or removed"
  var used = with_batch(:accepted)
  used.redeem("ACDE", "1")
  expect broken_rule(used, "till", state => state.redeem("ACDE", "2")) == rule
  expect broken_rule(used, "mona", state => state.redemptions.remove("ACDE")) == rule
}

test "a recall is a manager's, and is final" {
  expect broken_rule(with_batch(:accepted), "mona", state => state.set_status(:recalled)) == ""
  expect broken_rule(with_batch(:accepted), "mark", state => state.set_status(:recalled))
    == "only a manager decides about a batch"

  status: batch.Status = each(:filling, :staged, :accepted, :discarded)
  expect broken_rule(with_batch(:recalled), "mona", state => state.set_status(status))
    == "a batch only moves forward, and is never removed"

  expect broken_rule(with_batch(:recalled), "mona", state => state.replace_code())
    == "codes join only a filling batch, and leave only an abandoned one"
}
