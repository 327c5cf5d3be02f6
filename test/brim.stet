// Takes the built server to the very edge of a full memory, with the largest export and as many
// blocked words as fit. No request may need memory in proportion to either.
import exec
import json
import web
import ./built {
  Batch, NewBatch, add_user, export_of, fill_up, issue, log_in, redeem, start, wait_for,
}

const largest = 100_000

fn stage(api: web.Client, pattern: Str, quantity: Int) -> Text {
  id = api.post_json<Batch>("/batches", json.encode(NewBatch { name: "A", pattern, quantity })).id
  wait_for(api, id, batch => batch.status == "staged").id
}

fn status_of(api: web.Client, method: Str, path: Url) -> Int {
  api.send(path, web.Request { method, timeout: 2m }).status() else panic("there was no answer")
}

fn main() {
  server = start([exec.EnvVar { name: "STET_MEMORY", value: "112M" }])
  manager = add_user(log_in("admin"), "mona", "manager")
  (_, codes) = issue(manager, 2)
  spare = stage(manager, "********", 3_000)
  id = stage(manager, "********".pad_end(40, '-'), largest)  // Hyphens are quick to mint.

  // The memory in use wavers, so there may be room for this after all.
  fill_up(manager)
  first_try = status_of(manager, "POST", "/batches/{id}/accept")
  match (first_try, manager.get_json<Batch>("/batches/{id}").status[..]) {
    (200, "accepted") | (503 | 507, "staged") => {}
    _ => panic("with memory full, accepting got {first_try}")
  }

  // This makes just enough room for checkout to carry on.
  _ = manager.post("/batches/{spare}/discard", :empty)
  _ = wait_for(manager, spare, batch => batch.codes == 0)
  if redeem(manager, codes[0]).status != 201 { panic("there's no room for a redemption") }

  if first_try != 200 and status_of(manager, "POST", "/batches/{id}/accept") != 200 {
    panic("the batch wasn't accepted")
  }

  if Set.of(export_of(manager, id)).size != largest { panic("the export is wrong") }
  _ = manager.get("/batches/{id}/codes?limit=1000")
  _ = manager.get("/blocked-words?limit=1000")
  if redeem(manager, codes[1]).status != 201 { panic("checkout was refused afterward") }

  fill_up(manager)
  if status_of(manager, "GET", "/batches/{id}/export") is not 200 | 503 | 507 {
    panic("with memory full, exporting went wrong")
  }

  if exec.stop(server, :term, 10s) is not :exited(0) { panic("the server didn't stop cleanly") }
}
