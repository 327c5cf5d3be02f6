// Takes the built server to the very edge of a full memory, with the largest export and as many
// blocked words as fit. No request may need memory in proportion to either.
import tasks
import web
import ./built {
  Batch, add_user, export_of, fill_up, issue, largest, log_in, post_with_key, redeem, stage,
  start_with_memory, stop, wait_for,
}

// Returns the reply's status, since there may be no room.
fn try_to_accept(api: web.Client, id: Str) -> Int {
  post_with_key(api, "accept", "/batches/{id}/accept", `{}`).status
}

// The store takes about a second to notice that memory was freed.
fn redeem_once_there_is_room(api: web.Client, code: Str) {
  for _ in 0..300 {
    match redeem(api, code).status {
      201 => return
      507 => _ = tasks.sleep(100ms)
      else => panic("a good code was refused, and not for want of room")
    }
  }

  panic("a discard made no room")
}

fn main() {
  server = start_with_memory("112M")
  manager = add_user(log_in("admin"), "mona", "manager")
  (_, codes) = issue(manager, 2)
  spare = stage(manager, "XXXX-******", 15_000)
  id = stage(manager, "********".pad_end(40, '-'), largest)  // Hyphens are quick to mint.

  // The memory in use wavers, so there may be room for this after all.
  fill_up(manager)
  first_try = try_to_accept(manager, id)
  match (first_try, manager.get_json<Batch>("/batches/{id}").status[..]) {
    (200, "accepted") | (503 | 507, "staged") => {}
    _ => panic("with memory full, accepting got {first_try}")
  }

  // This frees about 1% of memory, which is a little more than it wavers by.
  _ = manager.post("/batches/{spare}/discard", :empty)
  _ = wait_for(manager, spare, batch => batch.codes == 0)
  redeem_once_there_is_room(manager, codes[0])

  if try_to_accept(manager, id) != 200 { panic("the batch wasn't accepted") }
  if Set.of(export_of(manager, id)).size != largest { panic("the export is wrong") }
  _ = manager.get("/batches/{id}/codes?limit=1000")
  _ = manager.get("/blocked-words?limit=1000")
  if redeem(manager, codes[1]).status != 201 { panic("checkout was refused afterward") }

  fill_up(manager)
  if manager.send("/batches/{id}/export", web.Request {}).status() is not some(200 | 503 | 507) {
    panic("with memory full, exporting went wrong")
  }

  stop(server)
}
