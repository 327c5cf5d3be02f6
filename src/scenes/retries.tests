// Retrying a write with its idempotency key, even after a fault or with memory full.
import runtime
import sim
import tasks
import server/scenarios { anonymous, kill, move_clock, power_loss, start, wait }
import ../main { with_server }
import ./team {
  Team, counts, is_refusal, log_in, name_alone, new_batch, new_user, of_codes, of_run, post_list,
  redemption, rejection, rejections, replace_path, with_key, with_team,
}

with scenarios

// A long simulation gets only some of its faults. So a test that calls this is run once for each of
// a few groups of them, which are small enough to be tried in full.
fn each_fault_group() -> List<sim.FaultKind> {
  var groups: List<List<sim.FaultKind>> = [[:crash, :power_loss], [:error], [:slow], [:cancel]]
  groups.push(sim.FaultKind.all.filter(kind => {
    needs_a_peer = kind is :lost_request | :lost_reply | :late_request | :silence
    not needs_a_peer and not groups.any(group => group.has(kind))
  }))

  groups[each(0..groups.size)]
}

// This runs many times, with a crash, a power loss, a full disk or a failed sync at each write in
// turn.
fn generate_with_faults(quantity: Int, faults: [sim.FaultKind]) {
  with_team(team => {
    marketer = with_key(team.marketer, "spring")
    first = simulate(only: faults, () => {
      reply = marketer.post("/batches", new_batch("*****", quantity))
      wait(1s)
      reply
    })

    path = team.wait_for(marketer.post("/batches", new_batch("*****", quantity)))
    if first.end is :status(202) { expect path.ends_with(first.text_at("id")) }
    expect Set.of(team.issue(path)).size == quantity
    expect team.marketer.get("/batches").int_at("items.size") == 1
  })
}

fn Team.use_keys(self, count: Int) {
  for n in 0..count {
    reply = with_key(@manager, "old-{n}").post("/blocked-words", `{"words":["darn"]}`)
    expect reply.status() == 204
  }
}

test "for a day, a retry gets its first reply, even after a restart" {
  with_team(team => {
    path = team.upload("WELCOME")
    _ = team.issue(path)
    body = redemption("WELCOME", "order-1")
    till = with_key(team.checkout, "k1")
    first = till.post("/redemptions", body)
    expect first.status() == 201

    kill()
    start([])
    move_clock(24h - 1m)
    retry = till.post("/redemptions", body)
    expect retry.status() == 201 and retry.body == first.body
    other = with_key(team.checkout, "k2").post("/redemptions", body)
    expect is_refusal(other, 409, "already_redeemed")

    move_clock(2m)
    expect is_refusal(till.post("/redemptions", body), 409, "already_redeemed")
    expect team.marketer.get(path).int_at("redeemed") == 1
  })
}

test "a partial recall's retry gets its first counts, whether a redemption came before or after it" {
  is_redeemed_first = each(false, true)
  with_team(team => {
    path = team.issue_six()
    manager = with_key(team.manager, "box")
    run = of_run("AAA-111", "GGG-999")
    if is_redeemed_first { expect team.redeem("EEE-666").status() == 201 }
    made = manager.post("{path}/partial-recalls", run)
    expect team.redeem("EEE-666").status() == 409
    retry = manager.post("{path}/partial-recalls", run)
    expect retry.status() == 201 and retry.body == made.body
    expect team.manager.get("{path}/partial-recalls").int_at("items.size") == 1
  })
}

test "a replacement's retry gets its first reply, and makes no other batch" {
  with_team(team => {
    path = team.generate("SAVE-****-****", 3)
    route = replace_path(path, team.recall_part(path, of_codes(team.issue(path))))
    manager = with_key(team.manager, "reprint")
    first = manager.post(route, name_alone)
    retry = manager.post(route, name_alone)
    expect retry.status() == 202 and retry.body == first.body
    expect team.manager.get("/batches").int_at("items.size") == 2
  })
}

test "a key that's empty or sent twice is refused" {
  headers = each("idempotency-key: ", "idempotency-key: a\r\nidempotency-key: b")
  with_server(() => {
    token = anonymous().post("/login", "name=admin&password=admin+password", :form).text_at("token")
    head = "POST /batches/none/recall HTTP/1.1\r\nhost: 127.0.0.1\r\nauthorization: Bearer {token}"
    replies = scenarios.write("admin", "{head}\r\ncontent-length: 0\r\n{headers}\r\n\r\n", 2s)
    expect is_refusal(replies[0], 400, "odd_key")
  })
}

// A scene's memory is either empty or so full that only a removal is saved. After 1,000 keys, that
// removal's key is a spare one.
test "a key is its user's, for one request and for a day, however many came before" {
  set_time_limit(120s)
  earlier_keys = each(1, 1_000)
  with_team(team => {
    team.use_keys(earlier_keys)
    manager = with_key(team.manager, "unblock")
    runtime.simulate_memory_shortage(true)
    expect tasks.map_index(2, _ => manager.delete("/blocked-words/darn").status()) == [204, 204]
    runtime.simulate_memory_shortage(false)

    power_loss()
    start([])
    expect with_key(log_in("admin"), "unblock").delete("/blocked-words/darn").status() == 404
    team.block(["darn"])
    move_clock(24h - 1m)
    wait(5s)
    expect manager.delete("/blocked-words/darn").status() == 204
    expect manager.get("/blocked-words").json_at("items") == `["darn"]`
    reused = manager.delete("/blocked-words/heck")
    expect is_refusal(reused, 409, "key_reused")
    expect reused.header("x-key-conflict") == "key_reused"

    move_clock(2m)
    wait(5s)
    expect manager.delete("/blocked-words/darn").status() == 204
    expect manager.get("/blocked-words").json_at("items") == `[]`
  })
}

test "with memory full, a write and its retry get the same answer however many keys came before" {
  set_time_limit(120s)
  earlier_keys = each(1, 1_000)
  with_team(team => {
    (issued, staged) = (team.upload("WELCOME"), team.upload("AUTUMN"))
    _ = team.issue(issued)
    team.use_keys(earlier_keys)
    runtime.simulate_memory_shortage(true)

    writes: List<(Text, Text, Text, Int)> = [
      ("POST", "/batches", new_batch("****", 1), 507),
      ("POST", "/imports?name=Partner", "THANKS", 507),
      ("POST", "/redemptions", redemption("WELCOME", "order-1"), 507),
      ("POST", "/blocked-words", `{"words":["heck"]}`, 507),
      ("DELETE", "/blocked-words/darn", "", 204),
      ("POST", "{staged}/accept", "", 507),
    ]

    for n, (method, path, body, status) in writes {
      manager = with_key(team.manager, "new-{n}").with_header("content-type", "application/json")
      first = manager.call_with_bytes(method, path, body)
      retry = manager.call_with_bytes(method, path, body)
      expect (path, first.status(), retry.status()) == (path, status, status)
      expect retry.body == first.body
    }
  })
}

test "whatever fails, a batch ends up with exactly its quantity, and a retry doesn't make another" {
  set_time_limit(120s)
  generate_with_faults(501, each_fault_group())  // That takes two rounds.
}

test "whatever fails, even in several ways at once, a small batch gets its quantity" {
  set_time_limit(120s)
  generate_with_faults(2, sim.FaultKind.all)
}

test "whatever fails, a list that's discarded and sent again has each line accounted for" {
  set_time_limit(120s)
  faults = each_fault_group()
  with_team(team => {
    list = "WELCOME\nWELCONE\nAUTUMN"
    discarded = team.upload(list)
    manager = with_key(team.manager, "discard")
    marketer = with_key(team.marketer, "again")
    simulate(only: faults, () => {
      if manager.post("{discarded}/discard", "").end is :status(200) {
        _ = post_list(marketer, list)
      }

      wait(1s)
    })

    expect manager.post("{discarded}/discard", "").status() == 200
    path = team.wait_for(post_list(marketer, list))
    expect team.issue(path) == ["WELCOME", "AUTUMN"]
    expect rejections(team.marketer, path)
      == [rejection(2, "WELCONE", "too_close", path, "WELCOME")]
  })
}

test "whatever fails, a redemption that was confirmed is kept, and a retry gets the same answer" {
  with_team(team => {
    _ = team.issue(team.upload("WELCOME"))
    till = with_key(team.checkout, "order-1")
    first = simulate(() => till.post("/redemptions", redemption("WELCOME", "order-1")))
    if first.end is :status(201) {
      expect till.get("/codes/WELCOME").text_at("status") == "redeemed"
    }

    expect till.post("/redemptions", redemption("WELCOME", "order-1")).status() == 201
    expect team.redeem("WELCOME", "order-2").status() == 409
  })
}

test "whatever fails, a run is stopped all at once or not at all, and a retry doesn't repeat it" {
  with_team(team => {
    path = team.issue_six()
    manager = with_key(team.manager, "box")
    run = of_run("CCC-333", "FFF-777")
    first = simulate(() => manager.post("{path}/partial-recalls", run))
    lines = team.marketer.get("{path}/export").body.lines().size
    expect (lines, team.marketer.get(path).int_at("recalled")) is (3, 3) | (6, 0)
    if first.end is :status(201) { expect lines == 3 }

    expect counts(manager.post("{path}/partial-recalls", run)) == (3, 1, 0)
    expect team.manager.get("{path}/partial-recalls").int_at("items.size") == 1
  })
}

test "adding a user or changing a password is done once, though its retry is refused" {
  with_server(() => {
    admin = with_key(log_in("admin"), "add")
    expect admin.post("/users", new_user("rep", "marketer")).status() == 201
    expect is_refusal(admin.post("/users", new_user("rep", "marketer")), 409, "already_done")

    (first, second) = (log_in("rep"), with_key(log_in("rep"), "change"))
    change = `{"old_password":"rep password","password":"only rep knows"}`
    expect second.put("/password", change).status() == 200
    expect second.put("/password", change).status() == 401
    expect first.get("/batches").status() == 401
  })
}
