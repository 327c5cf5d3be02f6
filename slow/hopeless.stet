// Times how long a hopeless pattern holds up the queue, and checks that one that only just fits is
// still staged. It takes over a minute, and needs a machine that's otherwise idle:
//
//     stet build
//     PROGRAM=$PWD/tmp/main DATA=$(mktemp -d) PORT=8099 URL=http://127.0.0.1:8099 \
//       stet run slow/hopeless.stet
import web
import ../test/built { generate, import_list, log_in, start, stop, wait_for }

// Returns how long a one-line list took behind the batch, which has to end with this status.
fn time_behind(api: web.Client, ending: Str, quantity: Int, status: Str, line: Str) -> Duration {
  began = Clock.monotonic()
  id = generate(api, "BLACK-FRIDAY-NEWSLETTER-2027-{ending}", quantity)
  if import_list(api, line).status != "staged" { panic("the list wasn't staged") }
  waited = Clock.monotonic() - began
  if wait_for(api, id, batch => batch.status != "filling").status != status {
    panic("the batch ended with the wrong status")
  }

  // This leaves the store as good as fresh.
  if status == "staged" { _ = api.post("/batches/{id}/discard", :empty) }
  _ = wait_for(api, id, batch => batch.codes == 0)
  waited
}

fn main() {
  server = start()
  api = log_in("admin")
  hopeless = time_behind(api, "######", 100_000, "failed", "HELLO")
  roomy = time_behind(api, "******", 100_000, "staged", "WELCOME")
  tight = time_behind(api, "######", 45_000, "staged", "THANKS")

  stop(server)
  Console.print("The list waited {hopeless} if hopeless, {roomy} if roomy and {tight} if tight.")
  if hopeless > roomy { panic("the hopeless pattern held up the queue") }
}
