import ./samples { put_batch }

// Returns the code of the 409, or "" if the batch is accepted.
fn refusal(edit state: State, checked: WordCheck) -> Text {
  accept(edit state, checked, "mona", Moment.epoch()) catch e {
    expect e.status == 409
    return "{e.code}"
  }

  ""
}

test "a word that's blocked between the check and the change stops the batch" {
  var state = State {}
  put_batch(edit state, "a", :staged, ["DARN1"])
  state.blocked.add("HECK", "heck")
  checked = check_words(state, "a")
  state.blocked.add("DARN", "darn")
  if each(false, true) { state.blocked.remove("HECK") }
  expect refusal(edit state, checked) == "words_changed"
  expect state.batches.get("a")?.status is some(:staged)
}

test "a batch that gained a code after its check has to be checked again" {
  var state = State {}
  put_batch(edit state, "a", :filling, ["ACDE"])
  checked = check_words(state, "a")
  put_batch(edit state, "a", :staged, ["ACDE", "WXYY"])
  expect refusal(edit state, checked) == "wrong_status"
  expect refusal(edit state, check_words(state, "a")) == ""
}

test "another batch's new codes don't stop one that was checked before them" {
  var state = State {}
  put_batch(edit state, "a", :staged, ["ACDE"])
  checked = check_words(state, "a")
  put_batch(edit state, "b", :filling, ["WXYY"])
  expect refusal(edit state, checked) == ""
}

test "one batch's check doesn't let another through" {
  var state = State {}
  put_batch(edit state, "a", :staged, ["ACDE"])
  put_batch(edit state, "b", :staged, ["DARN1"])
  state.blocked.add("DARN", "darn")
  expect refusal(edit state, check_words(state, "a")) == ""
  expect refusal(edit state, check_words(state, "b")) == "blocked_word"
  expect state.batches.get("b")?.status is some(:staged)
}
