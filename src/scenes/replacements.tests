// Replacing the codes that a partial recall stopped.
import tasks
import server/scenarios { kill, start }
import ./team {
  is_refusal, log_in, name_alone, new_batch, new_codes, of_codes, of_run, replace_path, with_team,
}

with scenarios

test "a partial recall is replaced once, unless its replacement is discarded" {
  with_team(team => {
    path = team.issue_six()
    route = replace_path(path, team.recall_part(path, of_run("CCC-333", "FFF-777")))
    expect is_refusal(team.manager.post(route, name_alone), 422, "pattern_needed")
    first = team.manager.post(route, new_codes)
    expect first.int_at("requested") == 3 and "/batches/{first.text_at("replaces")}" == path
    expect first.text_at("name") == "Reprint" and first.text_at("history.0.by") == "mona"
    expect is_refusal(team.manager.post(route, new_codes), 409, "already_replaced")

    expect team.manager.post("{team.wait_for(first)}/discard", "").status() == 200
    second = team.manager.post(route, new_codes)
    second_path = team.wait_for(second)
    expect team.manager.get("{path}/partial-recalls").text_at("items.0.replacement")
      == second.text_at("id")
    expect team.issue(second_path).size == 3
    expect team.manager.post("{second_path}/recall", "").status() == 200

    kill()
    start([])
    for body in [new_codes, name_alone] {
      expect is_refusal(team.manager.post(route, body), 409, "already_replaced")
    }

    expect team.status_of(path) == "accepted" and not team.manager.get(path).contains("replaces")
    expect team.manager.post("{path}/recall", "").status() == 200
    expect is_refusal(team.manager.post(route, new_codes), 409, "wrong_status")
  })
}

test "after a replacement fails, one of two managers gets the next, which outlasts the original" {
  with_team(team => {
    path = team.issue_six()
    route = replace_path(path, team.recall_part(path, of_codes(["AAA-111"])))
    failed = team.wait_for(team.manager.post(route, `{"name":"Reprint","pattern":"AAA-111"}`))
    expect team.manager.get(failed).text_at("failure.reason") == "too_crowded"

    managers = [team.manager, log_in("admin")]
    replies = simulate(only: [], () => tasks.map_index(2, i => managers[i].post(route, new_codes)))
      .sorted_by(reply => reply.status())
    expect is_refusal(replies[1], 409, "already_replaced")
    codes = team.issue(team.wait_for(replies[0]))
    expect team.manager.post("{path}/recall", "").status() == 200
    expect codes.size == 1 and team.redeem(codes[0]).status() == 201
  })
}

test "a replacement is refused as any generated batch is, and then changes nothing" {
  with_team(team => {
    (path, other) = (team.issue_six(), team.upload("WELCOME"))
    made = team.recall_part(path, of_run("CCC-333", "FFF-777"))
    route = replace_path(path, made)
    team.block(["new"])
    expect team.manager.post(replace_path("/batches/none", made), new_codes).status() == 404
    expect team.manager.post(replace_path(other, made), new_codes).status() == 404
    expect team.manager.post("{path}/partial-recalls/none/replace", new_codes).status() == 404
    expect is_refusal(team.manager.post(route, new_codes), 422, "blocked_word")
    small = team.manager.post(route, `{"name":"Reprint","pattern":"VIP-#"}`)
    expect is_refusal(small, 422, "pattern_too_small")
    for body in [
      `{"pattern":"******"}`,
      `{"name":"Reprint","pattern":"A_#"}`,
      new_batch("******", 3),
    ] {
      expect team.manager.post(route, body).status() == 400
    }

    expect team.manager.get("{path}/partial-recalls").json_at("items") == "[{made.body}]"
    expect team.manager.get("/batches").int_at("items.size") == 2
  })
}

test "a replacement has the original's pattern unless it's given one, and can be replaced in turn" {
  with_team(team => {
    path = team.generate("SAVE-****-****", 3)
    codes = team.issue(path)
    route = replace_path(path, team.recall_part(path, of_run(codes[1], codes[2])))
    first = team.manager.post(route, name_alone)
    expect first.text_at("pattern") == "SAVE-****-****"
    reprint = team.wait_for(first)
    expect not team.marketer.get(reprint).contains("pattern")

    reprinted = team.issue(reprint)
    expect reprinted.size == 2 and reprinted.all(code => code.starts_with("SAVE-"))
    made = team.recall_part(reprint, of_codes([reprinted[0]]))
    next = team.manager.post(replace_path(reprint, made), new_codes)
    expect next.text_at("pattern") == "NEW-******"
      and next.text_at("replaces") == first.text_at("id")

    // It's still filling or staged when the batch that it replaces is recalled.
    expect team.manager.post("{reprint}/recall", "").status() == 200
    expect team.issue(team.wait_for(next)).size == 1
  })
}
