// One checkout account redeems more codes in a day than the largest batch has.
import tasks
import ./built { Batch, add_user, issue, largest, log_in, redeem, start, stop }

fn main() {
  server = start()
  admin = log_in("admin")
  till = add_user(admin, "till", "checkout")
  batches = [issue(admin, largest), issue(admin, 1)]
  codes = batches.flat_map(((_, issued)) => issued)

  answers = tasks.map_index(codes.size, max_tasks: 64, at => redeem(till, codes[at]))
  for answer in answers {
    if answer.status != 201 { panic("a good code got {answer.status}") }
  }

  for at in [0, codes.size - 1] {
    if redeem(till, codes[at]) != answers[at] { panic("a retry didn't get its first reply") }
  }

  var redeemed = 0
  for (id, _) in batches { redeemed += admin.get_json<Batch>("/batches/{id}").redeemed }
  if redeemed != 100_001 { panic("{redeemed} redemptions were saved") }

  stop(server)
}
