// No reply and no log line gives away a code, a pattern or a rejected line.
import server/scenarios { Reply, TestClient, anonymous, checkpoint, wait }
import server/two_worlds
import ../main { with_server }
import ./team {
  Decision, Team, add_marketer, is_refusal, name_alone, new_batch, new_team, of_codes, rejection,
  rejections, with_team,
}

with scenarios

// Takes the batch that has the secret code through some of its life, and then has a marketer and
// checkout each send a code that's a slip from it.
fn Team.nearly_guess(self, submitted: Reply, decisions: [Str]) {
  path = @wait_for(submitted)
  for decision in decisions {
    expect @manager.post("{path}/{decision}", "").status() == 200
  }

  near = @upload("WELCOME M7\nAUTUMN\n?")
  expect @issue(near) == ["AUTUMN"]

  // The clash rightly shows an accepted code, which two_worlds would then have checkout type.
  if @status_of(path) != "accepted" {
    expect @marketer.get("{near}/rejections").text_at("items.0.reason") == "too_close"
  }

  expect @checkout.get("/codes/AUTUMN").status() == 200
  expect @checkout.get("/codes/WELCOMEM7").status() == 404
  expect @redeem("WELCOME M7").status() == 404

  // two_worlds can't make these requests up.
  @block(["darn"])
  for outsider in [@marketer, @checkout, anonymous()] {
    _ = outsider.delete("/users/mona")
    _ = outsider.delete("/blocked-words/darn")
    for decision in Decision.all { _ = outsider.post("{path}/{decision.name}", "") }
    _ = outsider.post("{path}/partial-recalls", of_codes(["WELCOME A7"]))
    _ = outsider.post("{path}/partial-recalls/none/replace", name_alone)
  }
}

// Submits a batch whose rejected line, or else whose pattern, is its code.
fn submit_in_full(marketer: TestClient, code: Str, is_list: Bool) -> Reply {
  if is_list {
    return marketer.post("/imports?name=Secret", "{code}\n{code}", :text)
  }

  marketer.post("/batches", new_batch(code, 1))
}

test "only a manager or its submitter sees a batch's pattern, whatever its status" {
  decisions: List<Str> = each([], ["accept"], ["accept", "recall"], ["discard"])
  with_team(team => {
    bob = add_marketer("bob")
    path = team.generate("VIP-GOLD", 1)
    failed = team.generate("VIP-GOLD", 1)
    expect bob.get(failed).text_at("failure.reason") == "too_crowded"
    for decision in decisions {
      expect team.manager.post("{path}/{decision}", "").text_at("pattern") == "VIP-GOLD"
    }

    expect bob.post("/batches", new_batch("BOB-###", 1)).text_at("pattern") == "BOB-###"
    wait(5s)

    for (batch_path, item) in [(failed, "items.1"), (path, "items.2")] {
      whole = team.manager.get(batch_path)
      expect whole.text_at("pattern") == "VIP-GOLD"
      without_pattern = whole.body.replace(`"pattern":"VIP-GOLD",`, "")
      for (viewer, view) in [
        (team.manager, whole.body),
        (team.marketer, whole.body),
        (bob, without_pattern),
      ] {
        expect viewer.get(batch_path).body == view
        expect viewer.get("/batches").json_at(item) == view
      }
    }

    expect bob.get("/batches").text_at("items.0.pattern") == "BOB-###"
    if decisions == ["accept"] { expect bob.get("{path}/export").body == "VIP-GOLD\n" }
  })
}

test "only a manager or its submitter sees a list's rejections" {
  with_team(team => {
    (ann, bob) = (team.marketer, add_marketer("bob"))
    anns = team.upload("KXT-4471\nKXT-4471\nQWE-9983")
    expect rejections(ann, anns) == [rejection(2, "KXT-4471", "duplicate", anns)]
    expect rejections(team.manager, anns)
      == [rejection(2, "KXT-4471", "duplicate", anns, "KXT-4471")]

    seen = bob.get(anns)
    expect (seen.int_at("requested"), seen.int_at("codes"), seen.int_at("rejected")) == (3, 2, 1)
    expect bob.get("/batches/none/rejections").status() == 404

    bobs = team.upload("KXT-4471", by: bob)
    expect bob.get(bobs).text_at("failure.reason") == "nothing_usable"
    expect rejections(bob, bobs) == [rejection(1, "KXT-4471", "duplicate", anns)]

    for refusal in [bob.get("{anns}/rejections"), ann.get("{bobs}/rejections")] {
      expect is_refusal(refusal, 403, "not_allowed")
    }
  })
}

test "a page's cursor doesn't lead into someone else's rejections" {
  with_team(team => {
    bob = add_marketer("bob")
    earlier = team.upload("WELCOME\nWELCOME\nWELCOME")
    bobs = team.upload("?", by: bob)
    for path in [earlier, team.upload("WELCOME\nWELCOME")] {
      cursor = team.marketer.get("{path}/rejections?limit=1").text_at("next")
      expect not bob.get("{bobs}/rejections?from={cursor}").contains("WELCOME")
    }
  })
}

test "no reply tells a marketer a code that's staged or recalled" {
  set_time_limit(5m)
  decisions: List<Str> = each([], ["accept", "recall"])
  two_worlds.run(with_server, worlds => {
    team = new_team()
    submitted = worlds.secretly_either(
      owner: team.manager,
      outsiders: [team.marketer, anonymous()],
      () => team.manager.post("/imports?name=Secret", "WELCOME A7", :text),
      () => team.manager.post("/imports?name=Secret", "WELCOME X7", :text),
    )

    team.nearly_guess(submitted, decisions)
  })
}

test "no reply tells a marketer another's pattern or rejected line" {
  set_time_limit(5m)
  decisions: List<Str> = each([], ["accept", "recall"])
  is_list = each(false, true)
  two_worlds.run(with_server, worlds => {
    team = new_team()
    ann = add_marketer("ann")
    submitted = worlds.secretly_either(
      owner: ann,
      outsiders: [team.marketer],
      () => submit_in_full(ann, "WELCOME A7", is_list),
      () => submit_in_full(ann, "WELCOME X7", is_list),
    )

    team.nearly_guess(submitted, decisions)
  })
}

// Outsiders try each word and JSON value that the owner has seen, and checkout may see a code that
// it types. So the code is two words, and its owner is a marketer, who can't list it as JSON.
// Nor is she the one who nearly guesses it, or she would read it in the clash.
test "no reply tells checkout a code that it hasn't typed" {
  set_time_limit(5m)
  decisions: List<Str> = each([], ["accept"])
  two_worlds.run(with_server, worlds => {
    team = new_team()
    ann = add_marketer("ann")
    submitted = worlds.secretly_either(
      owner: ann,
      outsiders: [team.checkout, anonymous()],
      () => ann.post("/imports?name=First", "WELCOME A7\nTHANKS", :text),
      () => ann.post("/imports?name=Other", "WELCOME X7\nTHANKS", :text),
    )

    team.nearly_guess(submitted, decisions)
  })
}

test "no code reaches the log, even from a request that's refused" {
  with_team(team => {
    since = checkpoint()
    path = team.upload("WELCOMEA7\nWELCOMEA7")
    expect team.redeem("WELCOMEA7").status() == 409
    _ = team.issue(path)
    expect team.checkout.get("/codes/WELCOMEA7").status() == 200
    expect team.marketer.get("/codes/WELCOMEA7").status() == 403
    expect anonymous().get("/codes/WELCOMEA7").status() == 401
    expect team.checkout.get("/codes/WELCOMEA7/").status() == 404
    expect team.redeem("WELCOMEA7", order: "").status() == 400
    expect team.recall_part(path, of_codes(["WELCOMEA7?"])).status() == 422
    expect team.redeem("WELCOMEA7").status() == 201
    expect team.recall_part(path, of_codes(["WELCOMEA7"])).status() == 409
    wait(1m)
    expect since.was_logged("POST /redemptions")
    expect since.places_reached(each("WELCOMEA7", "WE1C0MEA7")).is_empty()
  })
}
