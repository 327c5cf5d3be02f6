// Submitting a pattern or a list, and the batch that comes of it.
import tasks
import server/scenarios { Reply, move_clock, set_disk_fault }
import ./team { Team, is_refusal, new_batch, post_list, rejection, rejections, with_team }

with scenarios

// A list's file, as a form sends it.
fn as_form(list: Str, boundary: Str) -> Text {
  headers = `Content-Disposition: form-data; name="list"; filename="codes.txt"`
  "--{boundary}\r\n{headers}\r\n\r\n{list}\r\n--{boundary}--\r\n"
}

fn Team.send_list(self, content_type: Str, body: Str) -> Reply {
  @marketer.with_header("content-type", content_type)
    .call_with_bytes("POST", "/imports?name=Partner", body)
}

test "a generated batch is staged with exactly the number asked for" {
  with_team(team => {
    made = team.marketer.get(team.generate("SAVE-****-####", 1_200))
    expect made.text_at("status") == "staged" and made.int_at("codes") == 1_200
    expect made.text_at("history.0.by") == "mark" and made.text_at("history.1.status") == "staged"
  })
}

test "a batch that can't be generated fails with a reason" {
  with_team(team => {
    team.block(["slob"])
    refusal = team.marketer.post("/batches", new_batch("VIP-###", 101))
    expect is_refusal(refusal, 422, "pattern_too_small")
    blocked = team.marketer.post("/batches", new_batch("**5L-0B**", 1))
    expect is_refusal(blocked, 422, "blocked_word")

    expect team.status_of(team.generate("VIP-#", 1)) == "staged"
    failed = team.marketer.get(team.generate("VIP-#", 1))
    expect failed.text_at("status") == "failed" and failed.int_at("codes") == 0
    expect failed.text_at("failure.reason") == "too_crowded"
  })
}

test "a bad pattern or quantity is refused" {
  with_team(team => {
    for (pattern, quantity) in [("", 1), ("A_#", 1), ("****", 0), ("********", 100_001)] {
      expect team.marketer.post("/batches", new_batch(pattern, quantity)).status() == 400
    }

    expect team.marketer.get("/batches").int_at("items.size") == 0
  })
}

test "a batch goes on filling if the clock is set back" {
  with_team(team => {
    set_disk_fault(:slow(100ms))  // so that its rounds take time
    submitted = team.marketer.post("/batches", new_batch("*****", 1_001))
    move_clock(-1h)
    expect team.marketer.get(team.wait_for(submitted)).int_at("codes") == 1_001
  })
}

test "a partner's list is staged without its bad lines, which are reported" {
  with_team(team => {
    vip = team.generate("VIP-2027", 1)
    path = team.upload("WELCOME\nv1p 2o72\nTHANKS\n")
    made = team.marketer.get(path)
    expect made.text_at("status") == "staged"
    expect (made.int_at("requested"), made.int_at("codes"), made.int_at("rejected")) == (3, 2, 1)
    expect rejections(team.marketer, path) == [rejection(2, "v1p 2o72", "too_close", vip)]

    expect team.marketer.get(team.upload("thanks")).text_at("failure.reason") == "nothing_usable"
    expect post_list(team.marketer, "\n").status() == 400
    expect team.marketer.get("/batches/none/rejections").status() == 404
  })
}

test "a list that a browser sends as a form is refused" {
  with_team(team => {
    boundary = "----WebKitFormBoundary7MA4YWxkTrZu0gW"
    form = as_form("WELCOME", boundary)
    expect team.send_list("multipart/form-data; boundary={boundary}", form).status() == 415
    expect team.marketer.get("/batches").int_at("items.size") == 0
  })
}

test "however a list is sent, it gives just its own codes or is refused" {
  list = "WELCOME\r\nAUTUMN"
  boundary =
    each("x", "3f1c9a0e5b7d4e2f8a6c1b9d0e7f5a3c", "-".repeat(24) + "GxL2u9Qw7Kd1Vb4Nc8Tz3R")
  (content_type, body) = each(
    ("text/plain; charset=utf-8", list),
    ("text/csv", list),
    ("application/octet-stream", list),
    ("application/x-www-form-urlencoded", list),  // which is what curl calls any file
    ("multipart/form-data; boundary={boundary}", as_form(list, boundary)),
    ("Multipart/Mixed; boundary=\"{boundary}\"", as_form(list, boundary)),
  )

  with_team(team => {
    reply = team.send_list(content_type, body)
    if body != list and reply.status() == 415 { return }
    expect team.issue(team.wait_for(reply)) == ["WELCOME", "AUTUMN"]
  })
}

test "lists that are sent at once never both get a code, or codes a slip apart" {
  with_team(team => {
    lists = ["WELCOME\nAUTUMN", "WELCOME\nAUTUNM", "WELCONE\nAUTUMN"]
    replies = simulate(only: [], () => tasks.map_index(3, i => post_list(team.marketer, lists[i])))

    sizes = replies.map(reply => team.marketer.get(team.wait_for(reply)).int_at("codes"))
    expect sizes.sorted() == [0, 0, 2]
  })
}
