import ./decisions
import ./submitting { Submission }

test "the batches that are waiting count against the room, unless they're discarded" {
  var state = State {}
  now = Moment.epoch()
  for id in ["a", "b"] {
    submitting.queue_pattern(
      edit state,
      Submission { id, name: "A", by: "mark", at: now },
      "****",
      40,
    )
  }

  insist_on(state, 20, fitting: 100)
  expect insist_on(state, 21, fitting: 100) fails error.Error { status: 507, .. }

  decisions.discard(edit state, "b", "mona", now)
  insist_on(state, 60, fitting: 100)
}
