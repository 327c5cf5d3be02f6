// These tests run the real server on a simulated network, disk and clock.
import tasks
import server/access_test { Customer }
import server/request_search
import server/scenarios { Reply, TestClient, anonymous, checkpoint, kill, start, wait }
import server/two_worlds
import ./scenes/team {
  Decision, Team, add_marketer, add_user, counts, is_refusal, log_in, name_alone, new_batch,
  new_team, of_codes, post_list, rejection, rejections, replace_path, with_team,
}

with scenarios

pub fn with_server(scene: fn()) {
  scenarios.run(main, settings: ["ADMIN_NAME=admin", "ADMIN_PASSWORD=admin password"], scene)
}

test "only a manager or its submitter sees a batch's pattern, whatever its status" {
  decisions: List<Str> = each([], ["accept"], ["accept", "recall"], ["discard"])
  with_team(team => {
    bob = add_marketer("bob")
    path = team.generate("VIP-GOLD", 1)
    failed = team.generate("VIP-GOLD", 1)
    expect bob.get(failed).text_at("failure.reason") == "too_crowded"
    for decision in decisions {
      expect team.manager.post("{path}/{decision}", "").text_at("pattern") == "VIP-GOLD"
    }

    expect bob.post("/batches", new_batch("BOB-###", 1)).text_at("pattern") == "BOB-###"
    wait(5s)

    for (batch_path, item) in [(failed, "items.1"), (path, "items.2")] {
      whole = team.manager.get(batch_path)
      expect whole.text_at("pattern") == "VIP-GOLD"
      without_pattern = whole.body.replace(`"pattern":"VIP-GOLD",`, "")
      for (viewer, view) in [
        (team.manager, whole.body),
        (team.marketer, whole.body),
        (bob, without_pattern),
      ] {
        expect viewer.get(batch_path).body == view
        expect viewer.get("/batches").json_at(item) == view
      }
    }

    expect bob.get("/batches").text_at("items.0.pattern") == "BOB-###"
    if decisions == ["accept"] { expect bob.get("{path}/export").body == "VIP-GOLD\n" }
  })
}

test "only a manager or its submitter sees a list's rejections" {
  with_team(team => {
    (ann, bob) = (team.marketer, add_marketer("bob"))
    anns = team.upload("KXT-4471\nKXT-4471\nQWE-9983")
    expect rejections(ann, anns) == [rejection(2, "KXT-4471", "duplicate", anns)]
    expect rejections(team.manager, anns)
      == [rejection(2, "KXT-4471", "duplicate", anns, "KXT-4471")]

    seen = bob.get(anns)
    expect (seen.int_at("requested"), seen.int_at("codes"), seen.int_at("rejected")) == (3, 2, 1)
    expect bob.get("/batches/none/rejections").status() == 404

    bobs = team.upload("KXT-4471", by: bob)
    expect bob.get(bobs).text_at("failure.reason") == "nothing_usable"
    expect rejections(bob, bobs) == [rejection(1, "KXT-4471", "duplicate", anns)]

    for refusal in [bob.get("{anns}/rejections"), ann.get("{bobs}/rejections")] {
      expect is_refusal(refusal, 403, "not_allowed")
    }
  })
}

test "a page's cursor doesn't lead into someone else's rejections" {
  with_team(team => {
    bob = add_marketer("bob")
    earlier = team.upload("WELCOME\nWELCOME\nWELCOME")
    bobs = team.upload("?", by: bob)
    for path in [earlier, team.upload("WELCOME\nWELCOME")] {
      cursor = team.marketer.get("{path}/rejections?limit=1").text_at("next")
      expect not bob.get("{bobs}/rejections?from={cursor}").contains("WELCOME")
    }
  })
}

// Gives the scene the path of an accepted batch.
fn with_two_codes(scene: fn(Team, Text)) {
  with_team(team => {
    path = team.upload("AAA-111\nCCC-333")
    _ = team.issue(path)
    scene(team, path)
  })
}

test "a rejection says which batch and code its line ran into, even after a restart" {
  with_two_codes((team, a) => {
    path = team.upload("aaa iLl\nCCC-334\nDDD-444")
    expect team.status_of(path) == "staged" and team.marketer.get(path).int_at("codes") == 1
    expected: List<Text> = [
      rejection(1, "aaa iLl", "duplicate", a, "AAA-111"),
      rejection(2, "CCC-334", "too_close", a, "CCC-333"),
    ]

    for viewer in [team.marketer, team.manager] { expect rejections(viewer, path) == expected }
    kill()
    start([])
    for viewer in [team.marketer, team.manager] { expect rejections(viewer, path) == expected }
  })
}

test "another marketer's failed list has a clash for each kind of slip, on every page" {
  with_two_codes((team, a) => {
    bob = add_marketer("bob")
    lines = ["AAA-11", "AAA-1114", "AA1-A11"]
    path = team.upload(lines.join("\n"), by: bob)
    expect bob.get(path).text_at("failure.reason") == "nothing_usable"
    expected = List.filled_by(3, at => rejection(at + 1, lines[at], "too_close", a, "AAA-111"))
    expect rejections(bob, path) == expected

    var cursor = ""
    for at, item in expected {
      page = bob.get("{path}/rejections?limit=1&from={cursor}")
      expect page.json_at("items") == "[{item}]"
      if at < 2 { cursor = page.text_at("next") } else { expect page.json_at("next") == "null" }
    }
  })
}

test "a line that runs into an earlier one has its own list's id" {
  with_two_codes((team, _) => {
    path = team.upload("Welcome 10\nWELCOME-1O\nWELCOME-01", by: team.manager)
    expect rejections(team.manager, path) == [
      rejection(2, "WELCOME-1O", "duplicate", path, "Welcome 10"),
      rejection(3, "WELCOME-01", "too_close", path, "Welcome 10"),
    ]
  })
}

test "of several codes, a clash has the earliest batch's first" {
  with_two_codes((team, a) => {
    b = team.upload("MMM-77\nMMM-66\nAAA-100", by: team.manager)
    _ = team.issue(b)
    expect rejections(team.marketer, team.upload("MMM-67\nAAA-101")) == [
      rejection(1, "MMM-67", "too_close", b, "MMM-77"),
      rejection(2, "AAA-101", "too_close", a, "AAA-111"),
    ]
  })
}

test "a malformed or blocked line has no clash" {
  with_two_codes((team, a) => {
    team.block(["ccc"])
    expect rejections(team.marketer, team.upload("A_B\nCCC-333\nAAA-112")) == [
      `{"line":1,"text":"A_B","reason":"malformed"}`,
      `{"line":2,"text":"CCC-333","reason":"blocked_word"}`,
      rejection(3, "AAA-112", "too_close", a, "AAA-111"),
    ]
  })
}

test "a clash stays as it was once its batch is discarded" {
  with_two_codes((team, _) => {
    b = team.upload("NEW-777", by: team.manager)
    c = team.upload("NEW-778", by: team.manager)
    expect team.status_of(c) == "failed"
    expect team.manager.post("{b}/discard", "").status() == 200
    expect team.status_of(team.upload("NEW-779", by: team.manager)) == "staged"
    expect rejections(team.manager, c) == [rejection(1, "NEW-778", "too_close", b, "NEW-777")]
  })
}

test "a marketer gets a clash's code only while its batch is accepted, whoever submitted that" {
  decisions: List<Str> = each([], ["accept"], ["accept", "recall"], ["discard"])
  with_team(team => {
    holder =
      team.upload("Vip-777", by: if each(false, true) { team.marketer } else { team.manager })
    path = team.upload("VIP777\nVIP-778")
    for decision in decisions {
      expect team.manager.post("{holder}/{decision}", "").status() == 200
    }

    // If it was discarded, this stages the same code again.
    _ = team.upload("Vip-777", by: team.manager)
    shown: Text? = if decisions == ["accept"] { some("Vip-777") } else { none }
    for (viewer, code) in [(team.marketer, shown), (team.manager, some("Vip-777"))] {
      expect rejections(viewer, path) == [
        rejection(1, "VIP777", "duplicate", holder, code),
        rejection(2, "VIP-778", "too_close", holder, code),
      ]
    }
  })
}

test "a clash doesn't pass over a hidden code, or hide a stopped one" {
  with_team(team => {
    staged = team.upload("AAA-100", by: team.manager)
    issued = team.issue_six()
    expect counts(team.recall_part(issued, of_codes(["CCC-333"]))) == (1, 0, 0)
    expect rejections(team.marketer, team.upload("AAA-101\nCCC-334")) == [
      rejection(1, "AAA-101", "too_close", staged),
      rejection(2, "CCC-334", "too_close", issued, "CCC-333"),
    ]
  })
}

test "of lists that are sent at once, each later one clashes with the one that was kept" {
  with_team(team => {
    lines = ["NEW-777", "NEW-778", "NEW-779"]
    replies = simulate(only: [], () => tasks.map_index(3, i => post_list(team.manager, lines[i])))

    paths = replies.map(reply => team.wait_for(reply))
    first = paths.find_min_by(path => path[..]) else panic("there are three")
    for at, path in paths {
      clash = rejection(1, lines[at], "too_close", paths[first], lines[first])
      expect rejections(team.manager, path) == if at == first { [] } else { [clash] }
    }
  })
}

// Takes the batch that has the secret code through some of its life, and then has a marketer and
// checkout each send a code that's a slip from it.
fn Team.nearly_guess(self, submitted: Reply, decisions: [Str]) {
  path = @wait_for(submitted)
  for decision in decisions {
    expect @manager.post("{path}/{decision}", "").status() == 200
  }

  near = @upload("WELCOME M7\nAUTUMN\n?")
  expect @issue(near) == ["AUTUMN"]

  // The clash rightly shows an accepted code, which two_worlds would then have checkout type.
  if @status_of(path) != "accepted" {
    expect @marketer.get("{near}/rejections").text_at("items.0.reason") == "too_close"
  }

  expect @checkout.get("/codes/AUTUMN").status() == 200
  expect @checkout.get("/codes/WELCOMEM7").status() == 404
  expect @redeem("WELCOME M7").status() == 404

  // two_worlds can't make these requests up.
  @block(["darn"])
  for outsider in [@marketer, @checkout, anonymous()] {
    _ = outsider.delete("/users/mona")
    _ = outsider.delete("/blocked-words/darn")
    for decision in Decision.all { _ = outsider.post("{path}/{decision.name}", "") }
    _ = outsider.post("{path}/partial-recalls", of_codes(["WELCOME A7"]))
    _ = outsider.post("{path}/partial-recalls/none/replace", name_alone)
  }
}

test "no reply tells a marketer a code that's staged or recalled" {
  set_time_limit(5m)
  decisions: List<Str> = each([], ["accept", "recall"])
  two_worlds.run(with_server, worlds => {
    team = new_team()
    submitted = worlds.secretly_either(
      owner: team.manager,
      outsiders: [team.marketer, anonymous()],
      () => team.manager.post("/imports?name=Secret", "WELCOME A7", :text),
      () => team.manager.post("/imports?name=Secret", "WELCOME X7", :text),
    )

    team.nearly_guess(submitted, decisions)
  })
}

// Submits a batch whose rejected line, or else whose pattern, is its code.
fn submit_in_full(marketer: TestClient, code: Str, is_list: Bool) -> Reply {
  if is_list {
    return marketer.post("/imports?name=Secret", "{code}\n{code}", :text)
  }

  marketer.post("/batches", new_batch(code, 1))
}

test "no reply tells a marketer another's pattern or rejected line" {
  set_time_limit(5m)
  decisions: List<Str> = each([], ["accept", "recall"])
  is_list = each(false, true)
  two_worlds.run(with_server, worlds => {
    team = new_team()
    ann = add_marketer("ann")
    submitted = worlds.secretly_either(
      owner: ann,
      outsiders: [team.marketer],
      () => submit_in_full(ann, "WELCOME A7", is_list),
      () => submit_in_full(ann, "WELCOME X7", is_list),
    )

    team.nearly_guess(submitted, decisions)
  })
}

// Outsiders try each word and JSON value that the owner has seen, and checkout may see a code that
// it types. So the code is two words, and its owner is a marketer, who can't list it as JSON.
// Nor is she the one who nearly guesses it, or she would read it in the clash.
test "no reply tells checkout a code that it hasn't typed" {
  set_time_limit(5m)
  decisions: List<Str> = each([], ["accept"])
  two_worlds.run(with_server, worlds => {
    team = new_team()
    ann = add_marketer("ann")
    submitted = worlds.secretly_either(
      owner: ann,
      outsiders: [team.checkout, anonymous()],
      () => ann.post("/imports?name=First", "WELCOME A7\nTHANKS", :text),
      () => ann.post("/imports?name=Other", "WELCOME X7\nTHANKS", :text),
    )

    team.nearly_guess(submitted, decisions)
  })
}

test "no code reaches the log, even from a request that's refused" {
  with_team(team => {
    since = checkpoint()
    path = team.upload("WELCOMEA7\nWELCOMEA7")
    expect team.redeem("WELCOMEA7").status() == 409
    _ = team.issue(path)
    expect team.checkout.get("/codes/WELCOMEA7").status() == 200
    expect team.marketer.get("/codes/WELCOMEA7").status() == 403
    expect anonymous().get("/codes/WELCOMEA7").status() == 401
    expect team.checkout.get("/codes/WELCOMEA7/").status() == 404
    expect team.redeem("WELCOMEA7", order: "").status() == 400
    expect team.recall_part(path, of_codes(["WELCOMEA7?"])).status() == 422
    expect team.redeem("WELCOMEA7").status() == 201
    expect team.recall_part(path, of_codes(["WELCOMEA7"])).status() == 409
    wait(1m)
    expect since.was_logged("POST /redemptions")
    expect since.places_reached(each("WELCOMEA7", "WE1C0MEA7")).is_empty()
  })
}

// Makes a team and takes it through every route, so that the next two tests have working requests
// to start from. All users share all of the data, so only their roles keep them from anything.
fn set_up_team(name: Str) -> Customer {
  admin = log_in("admin")
  team = Team {
    manager: add_user(admin, "{name}_manager", "manager"),
    marketer: add_user(admin, "{name}_marketer", "marketer"),
    checkout: add_user(admin, "{name}_checkout", "checkout"),
  }

  _ = add_user(admin, "{name}_spare", "checkout")
  expect admin.delete("/users/{name}_spare").status() == 204
  change = `{"old_password":"` + name + `_other password","password":"another password"}`
  expect add_user(admin, "{name}_other", "checkout").put("/password", change).status() == 200

  team.block(["darn{name}", "heck{name}"])
  expect team.manager.delete("/blocked-words/heck{name}").status() == 204
  expect team.manager.post("{team.generate("******", 1)}/discard", "").status() == 200
  recalled = team.generate("******", 1)
  _ = team.issue(recalled)
  expect team.manager.post("{recalled}/recall", "").status() == 200
  _ = team.upload("{name}-staged\n?")
  issued = team.generate("******", 3)
  _ = team.issue(issued)
  listed = team.manager.get("{issued}/codes")
  expect team.redeem(listed.text_at("items.0.code"), "{name} order").status() == 201
  expect team.checkout.get("/codes/{listed.text_at("items.1.code")}").status() == 200
  lost = team.recall_part(issued, of_codes([listed.text_at("items.2.code")]))
  reprint = team.wait_for(team.manager.post(replace_path(issued, lost), name_alone))
  expect team.manager.post("{reprint}/discard", "").status() == 200

  Customer {
    people: [admin, team.manager, team.marketer, team.checkout],
    refused: [
      (team.manager, "/users/*"),
      (team.marketer, "POST PUT DELETE /* except /batches /imports /login /logout /password"),
      (team.marketer, "GET /codes/*"),
      (team.marketer, "GET /batches/:id/codes"),
      (team.marketer, "GET /batches/:id/partial-recalls"),
      (team.checkout, "/* except /codes/* /redemptions /login /logout /password /healthz"),
    ],
  }
}

test "each role is kept to its own routes" {
  set_time_limit(5m)
  access_test.run(with_server, set_up_team, [:shared("/*")])
}

test "no sequence of requests breaks a rule" (seed: request_search.Seed) {
  set_time_limit(20m)
  request_search.run(with_server, seed, set_up_team)
}
