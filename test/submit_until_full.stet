// Gives the built server more than its memory can hold. The simulator has no memory limit, so a
// scene can't do this.
import codec
import json
import tasks
import web
import ./built {
  Batch, NewBatch, Redemption, add_user, fill_up, log_in, of_run, offer, recall_part, stage,
  start_with_memory, stop, wait_for,
}

// These two return the batch's id, or none if there's no room for it.
fn offer_pattern(api: web.Client, pattern: Str, quantity: Int) -> Text? {
  wanted = NewBatch { name: "Spring", pattern, quantity }
  json.decode<Batch>(try offer(api, "/batches", :json(json.encode(wanted)))).id
}

fn offer_list(api: web.Client, count: Size, line: fn() -> Text) -> Text? {
  list = List.filled_by(count, _ => line()).join("\n")
  reply = try offer(api, "/imports?name=Partner", :bytes("text/plain", list.into_bytes()))
  json.decode<Batch>(reply).id
}

// Sends each kind of batch at once, with its largest rows. Returns the ids of those that are taken.
fn submit_each_kind(api: web.Client) -> List<Text> {
  tasks
    .map_index(4, kind => match kind {
      0 => offer_pattern(api, "*".repeat(40), 1_000)
      1 => offer_list(api, 1_000, () => codec.hex(Random.bytes(20)))
      else => offer_list(api, 4_000, () => "?".repeat(100))
    })
    .filter_map(id => id)
}

// Submits batches until an idle server takes none. Every one that it takes has to finish.
fn submit_too_much(api: web.Client) {
  for round in 0..100 {
    ids = List.filled_by(5, _ => submit_each_kind(api)).flat_map(taken => taken)
    if ids.is_empty() and round == 0 { panic("no batch was taken") }
    if ids.is_empty() { return }
    for id in ids {
      batch = wait_for(api, id, batch => batch.status != "filling")
      if batch.codes + batch.rejected != batch.requested { panic("a batch wasn't finished") }
    }
  }

  panic("the server takes more than it can hold")
}

fn main() {
  server = start_with_memory("64M")

  // The library lets an admin's changes through anyway, so this is an ordinary manager.
  api = add_user(log_in("admin"), "mona", "manager")
  (issued, staged) = (stage(api, "WELCOME", 1), stage(api, "AUTUMN", 1))
  leaked = stage(api, "THANKS", 1)
  for id in [issued, leaked] { _ = api.post("/batches/{id}/accept", :json(`{}`)) }

  // Batches leave room for checkout.
  submit_too_much(api)
  _ = api.post("/redemptions", :json(json.encode(Redemption { code: "WELCOME", order: "1" })))

  // A manager can take batches back even when there's no room.
  fill_up(api)
  part = recall_part(api, leaked, of_run("THANKS", "THANKS"), counts: (1, 0, 0))
  reprint = web.Body.json(`{"name":"Reprint","pattern":"******"}`)
  if offer(api, "/batches/{leaked}/partial-recalls/{part.id}/replace", reprint) is not none {
    panic("a replacement is taken with no room for it")
  }

  _ = api.post("/batches/{issued}/recall", :json(`{}`))
  _ = api.post("/batches/{staged}/discard", :json(`{}`))
  _ = wait_for(api, staged, batch => batch.codes == 0)

  stop(server)
}
