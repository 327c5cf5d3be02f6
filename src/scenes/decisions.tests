// Accepting, discarding and recalling a whole batch, and the requests for those that are refused.
import json
import tasks
import server/scenarios { Reply, TestClient, kill, start }
import ./team { Decision, is_refusal, of_codes, three_codes, with_team }

with scenarios

// Where a request might say which codes it means.
type Place = query | bare_query | json_field | json_list | form | plain_text

fn decide_with(user: TestClient, route: Str, place: Place, field: Str, value: Str) -> Reply {
  pair = "{field.percent_encode()}={value.percent_encode()}"
  match place {
    :query => user.post("{route}?{pair}", `{}`)
    :bare_query => user.post("{route}?AAA-111{value.percent_encode()}", "")
    :json_field => user.post(route, json.object().put(field, value).finish())
    :json_list => user.post(route, "[{json.quote(value)}]")
    :form => user.post(route, pair, :form)
    :plain_text => user.post(route, "AAA-111{value}", :text)
  }
}

test "a batch is exported once a manager has accepted it, as it was written and in order" {
  with_team(team => {
    path = team.upload("Welcome-10\nautumn sale\n")
    expect team.marketer.get("{path}/export").status() == 409
    expect team.marketer.post("{path}/accept", "").status() == 403
    expect team.issue(path) == ["Welcome-10", "autumn sale"]
    expect team.marketer.get(path).text_at("history.2.by") == "mona"

    expect team.manager.post("{path}/{each("accept", "discard")}", "").status() == 409
    expect team.manager.post("/batches/none/accept", "").status() == 404
  })
}

test "a recall stops the unused codes, and the redeemed ones keep their history" {
  with_team(team => {
    path = team.upload("WELCOME\nAUTUMN\n")
    expect is_refusal(team.manager.post("{path}/recall", ""), 409, "wrong_status")
    _ = team.issue(path)
    used = team.redeem("WELCOME")
    expect used.status() == 201
    expect team.manager.post("{path}/recall", "").text_at("status") == "recalled"

    kill()
    start([])
    expect team.checkout.get("/codes/WELCOME").body == used.body
    expect team.manager.get("{path}/codes").text_at("items.1.status") == "recalled"
    expect is_refusal(team.redeem("AUTUMN"), 409, "recalled")
    expect team.marketer.get("{path}/export").status() == 409
    expect team.manager.post("{path}/{each("accept", "discard", "recall")}", "").status() == 409
  })
}

test "a recalled code is never issued again, and nor is one that's a slip from it" {
  with_team(team => {
    path = team.upload("VIP-7")
    _ = team.issue(path)
    expect team.manager.post("{path}/recall", "").status() == 200
    expect team.status_of(team.upload("VIP-7\nv1p7\nVIP-8\n")) == "failed"
    expect team.status_of(team.generate("VIP-#", 1)) == "failed"
  })
}

test "a redemption that races a recall is either counted by it or refused" {
  with_team(team => {
    path = team.upload("WELCOME")
    _ = team.issue(path)
    replies = simulate(only: [], () => tasks.map_index(2, i => {
      if i == 0 { team.manager.post("{path}/recall", "") } else { team.redeem("WELCOME") }
    }))

    outcome = (replies[0].int_at("redeemed"), replies[1].status())
    expect outcome is (1, 201) | (0, 409)
  })
}

test "a whole recall refuses any body but an empty one or an empty object" {
  with_team(team => {
    path = team.upload("AAA-111\nCCC-333")
    _ = team.issue(path)
    for body in [`{"codes":["AAA-111"]}`, `{"codes":null}`, "[]", "null", `""`, "AAA-111", `{}{}`] {
      expect (body, team.manager.post("{path}/recall", body).status()) == (body, 400)
      expect team.marketer.post("{path}/recall", body).status() == 403
    }

    expect team.manager.post("{path}/recall", "codes=AAA-111", :form).status() == 400
    expect team.status_of(path) == "accepted" and team.marketer.get(path).int_at("recalled") == 0
    expect team.manager.get("{path}/partial-recalls").json_at("items") == "[]"
    expect team.checkout.get("/codes/AAA-111").text_at("status") == "active"
    expect team.manager.post("{path}/recall", each("", `{}`, "\{ }\n")).status() == 200
  })
}

test "a whole recall that names codes in its query is refused" {
  with_team(team => {
    path = team.upload(three_codes)
    _ = team.issue(path)
    before = team.manager.get(path).body
    for route in ["recall?first=AAA-111&last=CCC-333", "recall?codes=AAA-111"] {
      expect team.manager.post("{path}/{route}", "").status() == 400
      expect team.marketer.post("{path}/{route}", "").status() == 403
      expect team.manager.post("/batches/none/{route}", "").status() == 400
    }

    expect team.manager.get(path).body == before
    expect team.redeem("DDD-444").status() == 201
    whole = team.manager.post("{path}/recall", "")
    expect whole.status() == 200 and whole.int_at("recalled") == 2
  })
}

test "an acceptance or a discard that names codes is refused" {
  with_team(team => {
    path = team.upload(three_codes)
    for route in ["accept", "discard"] {
      expect team.manager.post("{path}/{route}", `{"codes":["AAA-111"]}`).status() == 400
      expect team.manager.post("{path}/{route}?codes=AAA-111", "").status() == 400
    }

    expect team.status_of(path) == "staged"
    expect team.manager.post("{path}/accept", `{}`).status() == 200
    expect team.manager.post("{path}/discard?codes=AAA-111", "").status() == 400
    expect is_refusal(team.manager.post("{path}/discard", ""), 409, "wrong_status")
  })
}

test "no decision about a whole batch is made by a request that says anything more" (
  field: Text,
  value: Text,
) {
  with_team(team => {
    (staged, accepted) = (team.upload(three_codes), team.upload("WELCOME\nAUTUMN"))
    _ = team.issue(accepted)
    before = team.manager.get("/batches").body
    for path in [staged, accepted, "/batches/none"] {
      for decision in Decision.all {
        route = "{path}/{decision.name}"
        for place in Place.all {
          refusal = decide_with(team.manager, route, place, field, value)
          expect refusal.status() == 400 and refusal.text_at("message").contains("whole batch")
          expect decide_with(team.marketer, route, place, field, value).status() == 403
        }
      }
    }

    expect team.manager.get("/batches").body == before
  })
}

test "a staged batch can't be exported or recalled, and each refusal says why" {
  with_team(team => {
    path = team.upload("AAA-111", by: team.manager)
    for (refusal, message) in [
      (team.manager.get("{path}/export"), "Only an accepted batch can be exported."),
      (team.manager.post("{path}/recall", ""), "The batch's status doesn't allow that."),
      (team.recall_part(path, of_codes(["AAA-111"])), "The batch's status doesn't allow that."),
    ] {
      expect is_refusal(refusal, 409, "wrong_status") and refusal.text_at("message") == message
    }
  })
}

test "an acceptance with a body of over 64 KiB gets 413, and a bare ? isn't a query" {
  with_team(team => {
    path = team.upload("AAA-111", by: team.manager)
    expect team.manager.post("{path}/accept", "x".repeat(70_000)).status() == 413
    expect team.status_of(path) == "staged"
    expect team.manager.post("{path}/accept?", "").status() == 200
  })
}
