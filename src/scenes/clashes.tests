// Which code a rejected line ran into, and who is shown it.
import tasks
import server/scenarios { kill, start }
import ./team { Team, add_marketer, counts, of_codes, post_list, rejection, rejections, with_team }

with scenarios

// Gives the scene the path of an accepted batch.
fn with_two_codes(scene: fn(Team, Text)) {
  with_team(team => {
    path = team.upload("AAA-111\nCCC-333")
    _ = team.issue(path)
    scene(team, path)
  })
}

test "a rejection says which batch and code its line ran into, even after a restart" {
  with_two_codes((team, a) => {
    path = team.upload("aaa iLl\nCCC-334\nDDD-444")
    expect team.status_of(path) == "staged" and team.marketer.get(path).int_at("codes") == 1
    expected: List<Text> = [
      rejection(1, "aaa iLl", "duplicate", a, "AAA-111"),
      rejection(2, "CCC-334", "too_close", a, "CCC-333"),
    ]

    for viewer in [team.marketer, team.manager] { expect rejections(viewer, path) == expected }
    kill()
    start([])
    for viewer in [team.marketer, team.manager] { expect rejections(viewer, path) == expected }
  })
}

test "another marketer's failed list has a clash for each kind of slip, on every page" {
  with_two_codes((team, a) => {
    bob = add_marketer("bob")
    lines = ["AAA-11", "AAA-1114", "AA1-A11"]
    path = team.upload(lines.join("\n"), by: bob)
    expect bob.get(path).text_at("failure.reason") == "nothing_usable"
    expected = List.filled_by(3, at => rejection(at + 1, lines[at], "too_close", a, "AAA-111"))
    expect rejections(bob, path) == expected

    var cursor = ""
    for at, item in expected {
      page = bob.get("{path}/rejections?limit=1&from={cursor}")
      expect page.json_at("items") == "[{item}]"
      if at < 2 { cursor = page.text_at("next") } else { expect page.json_at("next") == "null" }
    }
  })
}

test "a line that runs into an earlier one has its own list's id" {
  with_two_codes((team, _) => {
    path = team.upload("Welcome 10\nWELCOME-1O\nWELCOME-01", by: team.manager)
    expect rejections(team.manager, path) == [
      rejection(2, "WELCOME-1O", "duplicate", path, "Welcome 10"),
      rejection(3, "WELCOME-01", "too_close", path, "Welcome 10"),
    ]
  })
}

test "of several codes, a clash has the earliest batch's first" {
  with_two_codes((team, a) => {
    b = team.upload("MMM-77\nMMM-66\nAAA-100", by: team.manager)
    _ = team.issue(b)
    expect rejections(team.marketer, team.upload("MMM-67\nAAA-101")) == [
      rejection(1, "MMM-67", "too_close", b, "MMM-77"),
      rejection(2, "AAA-101", "too_close", a, "AAA-111"),
    ]
  })
}

test "a malformed or blocked line has no clash" {
  with_two_codes((team, a) => {
    team.block(["ccc"])
    expect rejections(team.marketer, team.upload("A_B\nCCC-333\nAAA-112")) == [
      `{"line":1,"text":"A_B","reason":"malformed"}`,
      `{"line":2,"text":"CCC-333","reason":"blocked_word"}`,
      rejection(3, "AAA-112", "too_close", a, "AAA-111"),
    ]
  })
}

test "a clash stays as it was once its batch is discarded" {
  with_two_codes((team, _) => {
    b = team.upload("NEW-777", by: team.manager)
    c = team.upload("NEW-778", by: team.manager)
    expect team.status_of(c) == "failed"
    expect team.manager.post("{b}/discard", "").status() == 200
    expect team.status_of(team.upload("NEW-779", by: team.manager)) == "staged"
    expect rejections(team.manager, c) == [rejection(1, "NEW-778", "too_close", b, "NEW-777")]
  })
}

test "a marketer gets a clash's code only while its batch is accepted, whoever submitted that" {
  decisions: List<Str> = each([], ["accept"], ["accept", "recall"], ["discard"])
  with_team(team => {
    holder =
      team.upload("Vip-777", by: if each(false, true) { team.marketer } else { team.manager })
    path = team.upload("VIP777\nVIP-778")
    for decision in decisions {
      expect team.manager.post("{holder}/{decision}", "").status() == 200
    }

    // If it was discarded, this stages the same code again.
    _ = team.upload("Vip-777", by: team.manager)
    shown: Text? = if decisions == ["accept"] { some("Vip-777") } else { none }
    for (viewer, code) in [(team.marketer, shown), (team.manager, some("Vip-777"))] {
      expect rejections(viewer, path) == [
        rejection(1, "VIP777", "duplicate", holder, code),
        rejection(2, "VIP-778", "too_close", holder, code),
      ]
    }
  })
}

test "a clash doesn't pass over a hidden code, or hide a stopped one" {
  with_team(team => {
    staged = team.upload("AAA-100", by: team.manager)
    issued = team.issue_six()
    expect counts(team.recall_part(issued, of_codes(["CCC-333"]))) == (1, 0, 0)
    expect rejections(team.marketer, team.upload("AAA-101\nCCC-334")) == [
      rejection(1, "AAA-101", "too_close", staged),
      rejection(2, "CCC-334", "too_close", issued, "CCC-333"),
    ]
  })
}

test "of lists that are sent at once, each later one clashes with the one that was kept" {
  with_team(team => {
    lines = ["NEW-777", "NEW-778", "NEW-779"]
    replies = simulate(only: [], () => tasks.map_index(3, i => post_list(team.manager, lines[i])))

    paths = replies.map(reply => team.wait_for(reply))
    first = paths.find_min_by(path => path[..]) else panic("there are three")
    for at, path in paths {
      clash = rejection(1, lines[at], "too_close", paths[first], lines[first])
      expect rejections(team.manager, path) == if at == first { [] } else { [clash] }
    }
  })
}
