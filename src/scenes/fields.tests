// The bounds that several routes' fields share.
import server/scenarios
import ./team { new_batch, of_codes, redemption, with_team }

with scenarios

test "a batch's name, an order and a partial recall's reason each have 1 to 200 characters" {
  size = each(0, 200, 201)
  text = "📦".repeat(size)
  with_team(team => {
    path = team.upload("AAA-111\nCCC-333", by: team.manager)
    _ = team.issue(path)
    for (field, reply, status) in [
      ("name", team.manager.post("/batches", new_batch("****", 1).replace("Spring", text)), 202),
      ("order", team.manager.post("/redemptions", redemption("AAA-111", text)), 201),
      ("reason", team.recall_part(path, of_codes(["CCC-333"]).replace("Leaked", text)), 201),
    ] {
      if size == 200 {
        expect reply.status() == status
      } else {
        expect reply.status() == 400 and reply.text_at("field") == field
      }
    }
  })
}
