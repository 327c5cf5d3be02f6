// Recalls a box of the largest batch and replaces it, and then recalls all of the rest while
// checkout is redeeming the replacement's codes.
import exec
import json
import tasks
import web
import ./built {
  Batch, NewBatch, add_user, export_of, log_in, of_run, recall_part, redeem, start, wait_for,
}

const pattern = "SAVE-****-****"

// Accepts the batch once it's staged, and returns its codes.
fn accept(manager: web.Client, id: Str) -> List<Text> {
  _ = wait_for(manager, id, batch => batch.status != "filling")
  _ = manager.post("/batches/{id}/accept", :empty)
  export_of(manager, id)
}

// Redeems the codes one after another, and returns the longest that any of them took.
fn longest_wait(till: web.Client, codes: [Text]) -> Duration {
  var longest = 0s
  for code in codes {
    began = Clock.monotonic()
    if redeem(till, code).status != 201 { panic("a good code was refused") }
    longest = max(longest, Clock.monotonic() - began)
  }

  longest
}

fn main() {
  server = start()
  admin = log_in("admin")
  (mark, till) = (add_user(admin, "mark", "marketer"), add_user(admin, "till", "checkout"))
  wanted = NewBatch { name: "Spring", pattern, quantity: 100_000 }
  id = mark.post_json<Batch>("/batches", json.encode(wanted)).id
  codes = accept(admin, id)

  box = recall_part(admin, id, of_run(codes[500], codes[999]), counts: (500, 0, 0))
  if export_of(mark, id) != codes[..500] + codes[1_000..] { panic("the export is wrong") }

  reprint =
    admin.post_json<Batch>("/batches/{id}/partial-recalls/{box.id}/replace", `{"name":"Reprint"}`)
  if reprint.pattern != pattern { panic("the replacement has another pattern") }
  seen = wait_for(mark, reprint.id, batch => batch.status != "filling")
  if seen.status != "staged" or seen.codes != 500 { panic("the replacement isn't staged in full") }
  if seen.pattern is not none { panic("the marketer sees the replacement's pattern") }
  new_codes = accept(admin, reprint.id)

  (_, waited) = tasks.all(
    () => recall_part(admin, id, of_run(codes[0], codes[99_999]), counts: (99_500, 0, 500)),
    () => longest_wait(till, new_codes),
  )

  Log.line("checkout waited {waited}")
  if waited >= 1s { panic("the run held checkout up") }
  if not export_of(mark, id).is_empty() { panic("a stopped code is exported") }

  if exec.stop(server, :term, 10s) is not :exited(0) { panic("the server didn't stop cleanly") }
}
