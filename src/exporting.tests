import ./batch { Batch, Status }
import ./state { Code }

fn add_batch(edit state: State, id: Str, status: Status, codes: [Str]) {
  size = codes.size
  state.batches.put(id, Batch {
    name: "A",
    source: :list,
    requested: size,
    size,
    status,
    history: [],
  })

  for position, key in codes {
    state.codes.put(key, Code { printed: key.lower_ascii(), batch_id: id, position })
  }
}

test "an export has just its own batch's codes, even if another's id begins the same way" {
  var state = State {}
  add_batch(edit state, "b1", :accepted, ["WXYY", "ACDE"])
  add_batch(edit state, "b10", :staged, ["MNPQ"])
  expect text_of(state, "b1") == "wxyy\nacde\n"
  expect text_of(state, "b") fails error.Error { status: 404, .. }
}

test "only an accepted batch is exported" {
  var state = State {}
  status: Status = each(:filling, :staged, :recalled, :discarded, :failed(:too_crowded))
  add_batch(edit state, "a", status, ["ACDE"])
  expect text_of(state, "a") fails error.Error { status: 409, .. }
}
