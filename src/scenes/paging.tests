// Reading a long list a page at a time.
import server/scenarios
import ./team { numbered_list, with_team }

with scenarios

test "batches are listed a page at a time, newest first" {
  with_team(team => {
    paths = [team.generate("****", 1), team.generate("****", 2)]
    first = team.marketer.get("/batches?limit=1")
    second = team.marketer.get("/batches?limit=1&from={first.text_at("next")}")
    expect paths[1].ends_with(first.text_at("items.0.id"))
    expect paths[0].ends_with(second.text_at("items.0.id")) and second.json_at("next") == "null"
    expect team.marketer.get("/batches/none").status() == 404
  })
}

test "a manager reviews a staged batch's codes, a page at a time" {
  with_team(team => {
    path = team.upload("WELCOME\nAUTUMN\n")
    first = team.manager.get("{path}/codes?limit=1")
    second = team.manager.get("{path}/codes?limit=1&from={first.text_at("next")}")
    expect first.text_at("items.0.code") == "WELCOME" and first.int_at("items.size") == 1
    expect second.text_at("items.0.code") == "AUTUMN" and second.json_at("next") == "null"

    expect team.manager.post("{path}/discard", "").status() == 200
    expect team.redeem("WELCOME").status() == 404
  })
}

test "a page has 100 items unless it's given a limit, of 1 to 1,000" {
  with_team(team => {
    codes = "{team.upload(numbered_list(0, 100), by: team.manager)}/codes"
    first = team.manager.get(codes)
    expect first.int_at("items.size") == 100
    second = team.manager.get("{codes}?from={first.text_at("next")}")
    expect second.int_at("items.size") == 1 and second.text_at("items.0.code") == "0100X0100"
    expect second.json_at("next") == "null"
    for limit in [0, 1_001] {
      expect team.manager.get("{codes}?limit={limit}").status() == 400
    }
  })
}
