import ./state { Code }

test "a word that's blocked between the screening and the change stops the batch" {
  var state = State {}
  state.batches.put("a", Batch {
    name: "A",
    source: :list,
    requested: 1,
    size: 1,
    status: :staged,
    history: [],
  })

  state.codes.put("DARN1", Code { printed: "DARN1", batch_id: "a", position: 0 })

  screening = screen(state, "a")
  state.blocked.add("DARN", "darn")
  expect accept(edit state, "a", screening, "mona", Moment.epoch()) fails error.Error {
    status: 409,
    ..,
  }

  expect state.batches.get("a")?.status is some(:staged)
}
