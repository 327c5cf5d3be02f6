// These tests break each rule in `State.rules` on purpose. The routes never do, so nothing else
// would notice if a rule were weakened.

// Returns the name of the rule that `user_id` would break by this edit, or "" if there's none.
fn broken_rule(before: State, user_id: Str, make_edit: fn(edit State)) -> Text {
  var after = copy before, tx = saved_state.fake_tx(user_id, Moment.epoch())
  make_edit(edit after)
  saved_state.run_rules(before, after, edit tx)
  if tx.broken_rule is some(rule) { "{rule.text()}" } else { "" }
}

fn with_staff() -> State {
  var state = State {}
  state.roles.put("mona", :manager)
  state.roles.put("mark", :marketer)
  state.roles.put("till", :checkout)
  state
}

test "nobody makes themselves a manager" {
  expect broken_rule(with_staff(), "mark", state => state.roles.put("mark", :manager))
    == "only an admin gives or takes a role"
}

test "only a manager changes the blocked words" {
  expect broken_rule(with_staff(), "mona", state => state.blocked.add("DARN", "darn")) == ""
  expect broken_rule(with_staff(), "mark", state => state.blocked.add("DARN", "darn"))
    == "only a manager changes the blocked words"
}
