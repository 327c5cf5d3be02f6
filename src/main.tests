// A scene runs the real server on a simulated network, disk and clock. The two here try every
// route, and each subject has its own in scenes/.
import server/access_test { Customer }
import server/request_search
import server/scenarios
import ./scenes/team { Team, add_user, log_in, name_alone, of_codes, replace_path }

with scenarios

pub fn with_server(scene: fn()) {
  scenarios.run(main, settings: ["ADMIN_NAME=admin", "ADMIN_PASSWORD=admin password"], scene)
}

// Makes a team and takes it through every route, so that the next two tests have working requests
// to start from. All users share all of the data, so only their roles keep them from anything.
fn set_up_team(name: Str) -> Customer {
  admin = log_in("admin")
  team = Team {
    manager: add_user(admin, "{name}_manager", "manager"),
    marketer: add_user(admin, "{name}_marketer", "marketer"),
    checkout: add_user(admin, "{name}_checkout", "checkout"),
  }

  _ = add_user(admin, "{name}_spare", "checkout")
  expect admin.delete("/users/{name}_spare").status() == 204
  change = `{"old_password":"` + name + `_other password","password":"another password"}`
  expect add_user(admin, "{name}_other", "checkout").put("/password", change).status() == 200

  team.block(["darn{name}", "heck{name}"])
  expect team.manager.delete("/blocked-words/heck{name}").status() == 204
  expect team.manager.post("{team.generate("******", 1)}/discard", "").status() == 200
  recalled = team.generate("******", 1)
  _ = team.issue(recalled)
  expect team.manager.post("{recalled}/recall", "").status() == 200
  _ = team.upload("{name}-staged\n?")
  issued = team.generate("******", 3)
  _ = team.issue(issued)
  listed = team.manager.get("{issued}/codes")
  expect team.redeem(listed.text_at("items.0.code"), "{name} order").status() == 201
  expect team.checkout.get("/codes/{listed.text_at("items.1.code")}").status() == 200
  lost = team.recall_part(issued, of_codes([listed.text_at("items.2.code")]))
  reprint = team.wait_for(team.manager.post(replace_path(issued, lost), name_alone))
  expect team.manager.post("{reprint}/discard", "").status() == 200

  Customer {
    people: [admin, team.manager, team.marketer, team.checkout],
    refused: [
      (team.manager, "/users/*"),
      (team.marketer, "POST PUT DELETE /* except /batches /imports /login /logout /password"),
      (team.marketer, "GET /codes/*"),
      (team.marketer, "GET /batches/:id/codes"),
      (team.marketer, "GET /batches/:id/partial-recalls"),
      (team.checkout, "/* except /codes/* /redemptions /login /logout /password /healthz"),
    ],
  }
}

test "each role is kept to its own routes" {
  set_time_limit(5m)
  access_test.run(with_server, set_up_team, [:shared("/*")])
}

test "no sequence of requests breaks a rule" (seed: request_search.Seed) {
  set_time_limit(20m)
  request_search.run(with_server, seed, set_up_team)
}
