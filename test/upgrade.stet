// Starts the built server on data that was saved while every marketer could see every pattern. In
// old_data/, ann has staged the pattern VIP-GOLD, and then a list that repeats a line. bob is
// another marketer.
import json { Json }
import web
import ./built { Page, log_in, start_on, stop }

const old_data = embed "old_data/"

data View is Json { id: Text, pattern: Text?, requested: Int, codes: Int, rejected: Int }

// Returns the list's batch and the pattern's, which have to be the same by either route.
fn seen_by(user: web.Client) -> (View, View) {
  listed = user.get_json<Page<View>>("/batches").items
  if listed.map(view => user.get_json<View>("/batches/{view.id}")) != listed {
    panic("the routes disagree")
  }

  (listed[0], listed[1])
}

fn main() {
  server = start_on(old_data)
  bob = log_in("bob")

  (list, gold) = seen_by(bob)
  if gold.pattern is not none { panic("bob sees the pattern") }
  if (list.requested, list.codes, list.rejected) != (3, 2, 1) { panic("the counts are wrong") }
  refusal = bob.send("/batches/{list.id}/rejections", web.Request {})
  if refusal.status() != some(403) { panic("bob isn't refused the rejections") }

  for user in [log_in("ann"), log_in("admin")] {
    if seen_by(user).1.pattern != "VIP-GOLD" { panic("the pattern isn't shown") }
    rejections = user.get("/batches/{list.id}/rejections").body.utf8_lossy()
    if rejections != `{"items":[{"line":2,"text":"KXT-4471","reason":"duplicate"}],"next":null}` {
      panic("the rejection isn't shown")
    }
  }

  _ = log_in("admin").post("/batches/{gold.id}/accept", :empty)
  if seen_by(bob).1.pattern is not none { panic("bob sees an accepted batch's pattern") }
  if bob.get("/batches/{gold.id}/export").body.utf8_lossy() != "VIP-GOLD\n" {
    panic("the export is wrong")
  }

  stop(server)
}
