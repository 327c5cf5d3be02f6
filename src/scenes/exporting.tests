// Downloading a batch's codes.
import server/scenarios
import ./team { counts, numbered_code, numbered_list, of_run, with_team }

with scenarios

test "an export of several parts leaves out a stopped run, and says how long it is" {
  with_team(team => {
    path = team.upload(numbered_list(0, 1_199), by: team.manager)
    _ = team.issue(path)
    run = of_run(numbered_code(499), numbered_code(1_000))
    expect counts(team.recall_part(path, run)) == (502, 0, 0)

    exported = team.marketer.get("{path}/export")
    expect exported.status() == 200
    expect exported.body == numbered_list(0, 498) + numbered_list(1_001, 1_199)
    expect exported.header("content-length") == "6980"
    expect exported.header("content-type") == "text/plain; charset=utf-8"
    name = "batch-{path.trim_prefix("/batches/")}.txt"
    expect exported.header("content-disposition")
      == "attachment; filename=\"{name}\"; filename*=UTF-8''{name}"
  })
}
