// Redemptions nearly fill the built server's memory while the largest batch is staged. It still has
// to be accepted and exported.
import tasks
import ./built { accept, add_user, issue, largest, log_in, redeem, stage, start_with_memory, stop }

const order = "a".repeat(200)

fn main() {
  server = start_with_memory("112M")
  admin = log_in("admin")
  (manager, till) = (add_user(admin, "mona", "manager"), add_user(admin, "till", "checkout"))
  (_, codes) = issue(manager, 60_000)
  id = stage(manager, "SAVE-****-****", largest)

  statuses = tasks.map_index(50_000, max_tasks: 16, n => redeem(till, codes[n], order).status)
  if statuses.any(status => status != 201) { panic("there's less room for redemptions") }

  if accept(manager, id).size != largest { panic("the export is wrong") }
  if redeem(till, codes[50_000], order).status != 201 { panic("checkout was refused afterward") }

  stop(server)
}
