// Times checkout while a run spans the largest batch of the longest codes, half of them used. It
// takes over a minute, and needs a machine that's otherwise idle:
//
//     stet build
//     PROGRAM=$PWD/tmp/main DATA=$(mktemp -d) PORT=8099 URL=http://127.0.0.1:8099 \
//       stet run slow/held_up.stet
import tasks
import web
import ../test/built {
  accept, generate, issue, largest, log_in, of_run, recall_part, redeem, start, stop,
}

// Redeems the codes one after another, and returns the longest that any of them took.
fn longest_wait(till: web.Client, codes: [Text]) -> Duration {
  var longest = 0s
  for code in codes {
    began = Clock.monotonic()
    if redeem(till, code).status != 201 { panic("a good code was refused") }
    longest = max(longest, Clock.monotonic() - began)
  }

  longest
}

fn main() {
  server = start()
  admin = log_in("admin")
  (_, others) = issue(admin, 2_000)
  id = generate(admin, "*".repeat(40), largest)
  codes = accept(admin, id)
  _ = tasks.map_index(50_000, max_tasks: 64, n => redeem(admin, codes[n * 2]))

  (_, waited) = tasks.all(
    () => recall_part(admin, id, of_run(codes[0], codes[99_999]), counts: (50_000, 50_000, 0)),
    () => longest_wait(admin, others),
  )

  stop(server)
  Console.print("Checkout waited {waited} at most.")
  if waited >= 1s { panic("the run held checkout up") }
}
