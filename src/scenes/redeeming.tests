// Looking a code up and redeeming it, as checkout does.
import tasks
import server/scenarios
import ./team { is_refusal, new_batch, with_team }

with scenarios

test "a code is redeemed once, only after it's accepted, and however its lookalikes are typed" {
  with_team(team => {
    path = team.upload("BOLD-42\n")
    expect team.checkout.get("/codes/BOLD-42").text_at("status") == "staged"
    expect is_refusal(team.redeem("BOLD-42"), 409, "not_issued")

    _ = team.issue(path)
    for slip in ["BOLD-43", "BOLD-24", "BOLD-4", "BOLD-422", "BOLD_42", ""] {
      expect team.redeem(slip).status() == 404
    }

    used = team.redeem("8o1d 4z", "order-7")
    expect used.status() == 201 and used.text_at("code") == "BOLD-42"
    expect is_refusal(team.redeem("BOLD-42"), 409, "already_redeemed")
    expect team.checkout.get("/codes/bold42").text_at("redemption.order") == "order-7"
    expect team.marketer.get(path).int_at("redeemed") == 1
  })
}

test "a code that was pasted or scanned is redeemed, and one with a break inside isn't" {
  long = "ACDE-FGHJ-KMNP-QRTU-VWXY-3467-9ACD-EFGHJ"
  longer = "ACDE-FGHJ-KMNP-QRTU-VWXY-3467-9ACD-EFGH-J"
  with_team(team => {
    _ = team.issue(team.upload("SHORT-777\n{long}"))
    for typed in ["SHORT\n777", "SHORT-778\n"] { expect team.redeem(typed).status() == 404 }
    expect team.redeem("SHORT-777\r\n").status() == 201
    expect is_refusal(team.redeem("\tSHORT-777"), 409, "already_redeemed")

    expect team.checkout.get("/codes/{longer}").text_at("status") == "active"
    expect team.redeem("{long} ").status() == 201

    listed = team.marketer.get("{team.upload(longer)}/rejections")
    expect listed.text_at("items.0.reason") == "malformed"
    expect team.marketer.post("/batches", new_batch(longer, 1)).status() == 400
  })
}

test "when several orders use one code at once, only one gets it" {
  with_team(team => {
    _ = team.issue(team.upload("WELCOME"))
    replies = simulate(only: [], () => tasks.map_index(3, i => team.redeem("WELCOME", "order-{i}")))
    expect replies.map(reply => reply.status()).sorted() == [201, 409, 409]
  })
}

test "a lookup may have spaces around its code, but not a line break" {
  with_team(team => {
    _ = team.issue(team.upload("AAA-111", by: team.manager))
    expect team.manager.get("/codes/AAA-111%0A").status() == 400
    expect team.manager.get("/codes/%20AAA-111%20").text_at("status") == "active"
  })
}
