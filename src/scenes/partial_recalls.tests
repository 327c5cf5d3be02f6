// Recalling a list or a run of a batch's codes.
import tasks
import server/scenarios { kill, start }
import ./team {
  counts, is_refusal, new_codes, of_codes, of_run, replace_path, three_codes, with_key, with_team,
}

with scenarios

test "a partial recall stops just the unused codes in its list" {
  with_team(team => {
    path = team.issue_six()
    history = team.marketer.get(path).json_at("history")
    made = team.recall_part(path, of_codes(["aaa iLl", "AAA-111", "DDD-444"]))
    expect counts(made) == (1, 1, 0)
    expect made.text_at("reason") == "Leaked" and made.text_at("by") == "mona"
    expect team.manager.get("{path}/partial-recalls").json_at("items") == "[{made.body}]"

    stopped = team.checkout.get("/codes/AAA-111")
    expect stopped.text_at("status") == "recalled"
    expect stopped.text_at("partial_recall") == made.text_at("id")
    expect team.manager.get("{path}/codes").json_at("items.0") == stopped.body
    expect is_refusal(team.redeem("AAA-111"), 409, "recalled")
    used = team.checkout.get("/codes/DDD-444")
    expect used.text_at("redemption.order") == "1001" and not used.contains("partial_recall")

    shown = team.marketer.get(path)
    expect shown.text_at("status") == "accepted"
    expect (shown.int_at("codes"), shown.int_at("redeemed"), shown.int_at("recalled")) == (6, 1, 1)
    expect shown.int_at("history.size") == 3 and shown.json_at("history") == history
    expect team.marketer.get("{path}/export").body
      == "CCC-333\nDDD-444\nEEE-666\nFFF-777\nGGG-999\n"
    expect team.redeem("CCC-333").status() == 201

    again = team.marketer.get("{team.upload("AAA-111\nAAA-112")}/rejections")
    expect again.text_at("items.0.reason") == "duplicate"
    expect again.text_at("items.1.reason") == "too_close"
  })
}

test "a partial recall takes codes that were pasted or scanned" {
  with_team(team => {
    path = team.upload(three_codes)
    _ = team.issue(path)
    expect counts(team.recall_part(path, of_codes(["CCC-333\r\n"]))) == (1, 0, 0)
    expect counts(team.recall_part(path, of_run("\tAAA-111", "DDD-444\n"))) == (2, 0, 1)
  })
}

test "runs may overlap, and a code stays with the partial recall that stopped it" {
  with_team(team => {
    path = team.issue_six()
    first = team.recall_part(path, of_run("CCC-333", "FFF-777"))
    expect counts(first) == (3, 1, 0)
    expect team.marketer.get("{path}/export").body == "AAA-111\nDDD-444\nGGG-999\n"
    second = team.recall_part(path, of_run("EEE-666", "GGG-999"))
    expect counts(second) == (1, 0, 2)
    expect is_refusal(
      team.recall_part(path, of_run("EEE-666", "GGG-999")),
      409,
      "nothing_to_recall",
    )

    kill()
    start([])
    list = "{path}/partial-recalls"
    expect team.manager.get(list).json_at("items") == "[{first.body},{second.body}]"
    next = team.manager.get("{list}?limit=1").text_at("next")
    expect team.manager.get("{list}?from={next}").json_at("items") == "[{second.body}]"
    expect team.checkout.get("/codes/FFF-777").text_at("partial_recall") == first.text_at("id")
    expect team.marketer.get(path).int_at("recalled") == 4

    whole = team.manager.post("{path}/recall", "")
    expect whole.status() == 200 and (whole.int_at("recalled"), whole.int_at("redeemed")) == (5, 1)
    rest = team.checkout.get("/codes/AAA-111")
    expect rest.text_at("status") == "recalled" and not rest.contains("partial_recall")
    expect team.checkout.get("/codes/FFF-777").text_at("partial_recall") == first.text_at("id")
    expect is_refusal(team.recall_part(path, of_codes(["AAA-111"])), 409, "wrong_status")
    expect is_refusal(team.manager.post(replace_path(path, first), new_codes), 409, "wrong_status")
  })
}

test "a partial recall gets the first refusal that applies, and then changes nothing" {
  with_team(team => {
    (path, other, staged) = (team.issue_six(), team.upload("WELCOME"), team.upload("AUTUMN"))
    _ = team.issue(other)
    expect team.recall_part("/batches/none", of_codes(["?"])).status() == 404
    expect team.manager.get("/batches/none/partial-recalls").status() == 404
    expect is_refusal(team.recall_part(staged, of_codes(["?"])), 409, "wrong_status")
    for (body, stray) in [
      (of_codes(["AAA-111", "CCC-334"]), "CCC-334"),
      (of_codes(["DDD-444", "welcome", "?"]), "welcome"),
      (of_codes(["a_b", "CCC-334"]), "a_b"),
      (of_run("GGG-999", "AUTUMN"), "AUTUMN"),
      (of_run("", "AUTUMN"), ""),
    ] {
      refusal = team.recall_part(path, body)
      expect is_refusal(refusal, 422, "not_in_batch")
      expect refusal.text_at("message").contains("\"{stray}\"")
    }

    expect is_refusal(team.recall_part(path, of_run("FFF-777", "CCC-333")), 422, "bad_range")
    expect is_refusal(
      team.recall_part(path, of_run("DDD-444", "DDD-444")),
      409,
      "nothing_to_recall",
    )
    malformed: List<Text> = [
      `{"codes":["AAA-111"]}`,
      of_codes(["AAA-111"]).replace("Leaked", ""),
      of_codes(["AAA-111"]).replace("Leaked", "x".repeat(201)),
      of_codes([]),
      of_codes(List.filled_by(1_001, _ => "AAA-111")),
      `{"reason":"Lost"}`,
      `{"reason":"Lost","first":"AAA-111"}`,
      `{"reason":"Lost","last":"AAA-111"}`,
      `{"reason":"Lost","codes":["AAA-111"],"last":"CCC-333"}`,
      `{"reason":"Lost","codes":["AAA-111"],"first":"AAA-111","last":"CCC-333"}`,
    ]

    for body in malformed { expect team.recall_part(path, body).status() == 400 }
    for outsider in [team.marketer, team.checkout] {
      expect outsider.post("{path}/partial-recalls", of_codes(["AAA-111"])).status() == 403
      expect outsider.post("{path}/partial-recalls", "").status() == 403
      expect outsider.get("{path}/partial-recalls").status() == 403
      expect outsider.post("{path}/partial-recalls/none/replace", new_codes).status() == 403
      expect outsider.post("{path}/partial-recalls/none/replace", "").status() == 403
    }

    expect team.status_of(path) == "accepted" and team.marketer.get(path).int_at("recalled") == 0
    expect team.manager.get("{path}/partial-recalls").json_at("items") == "[]"
    expect team.checkout.get("/codes/AAA-111").text_at("status") == "active"
  })
}

test "a malformed partial recall or replacement gets 400 before a 404, 409 or 422" {
  with_team(team => {
    path = team.issue_six()
    made = team.recall_part(path, of_codes(["AAA-111"]))
    for target in ["/batches/none", team.upload("AUTUMN"), path] {
      expect team.recall_part(target, `{"codes":["?"]}`).status() == 400
      expect team.manager.post(replace_path(target, made), `{"name":""}`).status() == 400
    }
  })
}

test "the longest list and reason are taken, even with each character escaped" {
  with_team(team => {
    path = team.upload("A".repeat(40))
    _ = team.issue(path)
    body = of_codes(List.filled_by(1_000, _ => "A".repeat(40)))
      .replace("A", `\u0041`)
      .replace("Leaked", `\ud83d\udce6`.repeat(200))
    expect counts(team.recall_part(path, body)) == (1, 0, 0)
    exported = team.marketer.get("{path}/export")
    expect exported.status() == 200 and exported.body == ""
  })
}

test "a redemption that races a partial recall is either counted by it or refused" {
  with_team(team => {
    path = team.issue_six()
    manager = with_key(team.manager, "box")
    run = of_run("AAA-111", "GGG-999")
    (made, used) = simulate(
      only: [],
      () => tasks.all(
        () => manager.post("{path}/partial-recalls", run),
        () => team.redeem("EEE-666"),
      ),
    )

    expect (used.status(), counts(made)) is (201, (4, 2, 0)) | (409, (5, 1, 0))
    if used.status() == 409 { expect is_refusal(used, 409, "recalled") }
  })
}

test "runs that are recalled at once count each code as stopped just once" {
  with_team(team => {
    path = team.issue_six()
    runs = [of_run("AAA-111", "EEE-666"), of_run("CCC-333", "GGG-999")]
    replies = simulate(only: [], () => tasks.map_index(2, i => team.recall_part(path, runs[i])))
    expect (counts(replies[0]), counts(replies[1])) is ((3, 1, 0), (2, 1, 2))
      | ((1, 1, 2), (4, 1, 0))
    expect team.marketer.get(path).int_at("recalled") == 5
  })
}
