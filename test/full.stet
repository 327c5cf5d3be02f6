// Fills the built server's memory with batches, and checks that a manager can still take them back.
// The simulator has no memory limit, so a scene can't do this.
import exec
import json { Json }
import tasks
import web
import ./built { Batch, NewBatch, log_in, password, start, wait_for }

data NewUser is Json { name: Text, password: Text, role: Text }

fn generate(api: web.Client, quantity: Int) -> Text {
  wanted = NewBatch { name: "Spring", pattern: "*******", quantity }
  api.post_json<Batch>("/batches", json.encode(wanted)).id
}

// Whether the server takes a small write that adds data. Each `number` has to be new.
fn has_room(api: web.Client, number: Int) -> Bool {
  words = json.object().put("words", ["filler-word-{number}"]).finish()
  sent = api.send("/blocked-words", web.Request { method: "POST", body: :json(words) })
  match sent.status() {
    some(204) => true
    some(507) => false
    else => panic("a word is neither added nor refused for lack of room")
  }
}

// Takes up about 20 MB with rejected lines, which is much quicker than with codes.
fn add_ballast(api: web.Client) {
  list = ("?".repeat(100) + "\n").repeat(10_000)
  for _ in 0..15 {
    reply = api.post("/imports?name=Ballast", :bytes("text/plain", copy list.bytes))
    _ = wait_for(api, json.decode<Batch>(reply.body).id, batch => batch.status == "failed")
  }
}

// Generates one batch after another until the store is full, and returns the id of the last. The
// first refusals may only be for memory that a step is about to give back.
fn fill_up(api: web.Client) -> Text {
  var last = generate(api, 25_000), refusals = 0
  for number in 0..1_500 {
    is_staged = api.get_json<Batch>("/batches/{last}").status == "staged"
    refusals = if has_room(api, number) { 0 } else { refusals + 1 }
    if refusals == 10 { return last }
    if is_staged and refusals == 0 { last = generate(api, 25_000) }
    _ = tasks.sleep(200ms)
  }

  panic("the store didn't fill up")
}

fn main() {
  server = start([exec.EnvVar { name: "STET_MEMORY", value: "64M" }])

  // The library lets an admin's changes through anyway, so this is an ordinary manager.
  mona = NewUser { name: "mona", password, role: "manager" }
  _ = log_in("admin").post("/users", :json(json.encode(mona)))
  api = log_in("mona")

  (issued, staged) = (generate(api, 1), generate(api, 100_000))
  _ = wait_for(api, staged, batch => batch.status == "staged")
  _ = api.post_json<Batch>("/batches/{issued}/accept", `{}`)
  add_ballast(api)
  _ = fill_up(api)

  _ = api.post_json<Batch>("/batches/{issued}/recall", `{}`)
  _ = api.post_json<Batch>("/batches/{staged}/discard", `{}`)

  if exec.stop(server, :term, 10s) is not :exited(0) { panic("the server didn't stop cleanly") }
}
