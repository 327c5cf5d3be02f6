// Gives the built server more than its memory can hold. The simulator has no memory limit, so a
// scene can't do this.
import exec
import json { Json }
import web
import ./built { Batch, NewBatch, Redemption, log_in, password, start, wait_for }

data NewUser is Json { name: Text, password: Text, role: Text }

// Returns the reply's body, or none if the server has no room for the request.
fn offer(api: web.Client, path: Url, body: web.Body) -> List<u8>? {
  request = web.Request { method: "POST", body }
  sent = api.send(path, request)
  if sent.status() == some(507) { none } else { sent.require_success(request).body }
}

// Returns the batch's id, or none if there's no room for it.
fn generate(api: web.Client, pattern: Str, quantity: Int) -> Text? {
  wanted = NewBatch { name: "Spring", pattern, quantity }
  json.decode<Batch>(try offer(api, "/batches", :json(json.encode(wanted)))).id
}

fn stage(api: web.Client, pattern: Str) -> Text {
  id = generate(api, pattern, 1) else panic("there's no room for one code")
  wait_for(api, id, batch => batch.status == "staged").id
}

// Every batch that the server takes has to finish.
fn submit_too_much(api: web.Client) {
  ids = List.filled_by(12, _ => generate(api, "*******", 60_000)).filter_map(id => id)
  if ids.is_empty() { panic("no batch was taken") }
  for id in ids { _ = wait_for(api, id, batch => batch.status == "staged") }
}

// Adds blocked words until even one at a time is refused.
fn fill_up(api: web.Client) {
  var number = 0
  for size in [500, 10, 1] {
    loop {
      if number > 2_000_000 { panic("the store didn't fill up") }
      words = List.filled_by(size, at => "{number + at}".pad_end(40, 'X'))
      number += size
      body = json.object().put("words", words).finish()
      if offer(api, "/blocked-words", :json(body)) is none { break }
    }
  }
}

fn main() {
  // That holds about 500,000 short codes.
  server = start([exec.EnvVar { name: "STET_MEMORY", value: "64M" }])

  // The library lets an admin's changes through anyway, so this is an ordinary manager.
  mona = NewUser { name: "mona", password, role: "manager" }
  _ = log_in("admin").post("/users", :json(json.encode(mona)))
  api = log_in("mona")
  (issued, staged) = (stage(api, "WELCOME"), stage(api, "AUTUMN"))
  _ = api.post("/batches/{issued}/accept", :json(`{}`))

  // Batches leave room for checkout.
  submit_too_much(api)
  _ = api.post("/redemptions", :json(json.encode(Redemption { code: "WELCOME", order: "1" })))

  // A manager can take batches back even when there's no room.
  fill_up(api)
  _ = api.post("/batches/{issued}/recall", :json(`{}`))
  _ = api.post("/batches/{staged}/discard", :json(`{}`))
  _ = wait_for(api, staged, batch => batch.codes == 0)

  if exec.stop(server, :term, 10s) is not :exited(0) { panic("the server didn't stop cleanly") }
}
