// The list of blocked words, and a word that's blocked after a batch is staged.
import tasks
import server/scenarios
import ./team { is_refusal, with_team }

with scenarios

test "a manager keeps the list of blocked words" {
  with_team(team => {
    team.block(["darn", "slob", "5108"])
    expect team.marketer.get("/blocked-words").json_at("items") == `["slob","darn"]`
    expect team.marketer.post("/blocked-words", `{"words":["heck"]}`).status() == 403
    expect team.marketer.delete("/blocked-words/darn").status() == 403
    expect team.checkout.get("/blocked-words").status() == 403

    refused = team.manager.post("/blocked-words", `{"words":["heck","-"]}`)
    expect refused.status() == 400 and refused.text_at("field") == "words[1]"

    expect team.manager.delete("/blocked-words/S1OB").status() == 204
    expect team.manager.delete("/blocked-words/slob").status() == 404
    expect team.manager.get("/blocked-words").json_at("items") == `["darn"]`
  })
}

test "a word that's blocked after a batch is staged stops it from being accepted" {
  with_team(team => {
    path = team.upload("WELCOME\nBIG-5LOB\n")
    team.block(["slob"])
    expect is_refusal(team.manager.post("{path}/accept", ""), 409, "blocked_word")

    expect team.manager.post("{path}/discard", "").text_at("status") == "discarded"
    expect team.issue(team.upload("WELCOME\nBIG-5LOB\n")) == ["WELCOME"]
    expect is_refusal(team.manager.post("{path}/accept", ""), 409, "wrong_status")
  })
}

test "a word that races an acceptance either stops it or comes after it" {
  with_team(team => {
    path = team.upload("BIG-5LOB")
    (reply, status_once_blocked) = simulate(
      only: [],
      () => tasks.all(
        () => team.manager.post("{path}/accept", ""),
        () => {
          team.block(["slob"])
          team.status_of(path)
        },
      ),
    )

    expect reply.status() == if status_once_blocked == "accepted" { 200 } else { 409 }
    expect team.status_of(path) == status_once_blocked
  })
}
