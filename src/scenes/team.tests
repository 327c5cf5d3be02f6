// The users and the requests that several subjects' scenes share. A helper that only one subject
// needs goes at the top of that subject's file.
import json
import server/scenarios { Reply, TestClient, anonymous, as_user, becomes_true }
import ../main { with_server }

pub fn log_in(name: Str) -> TestClient {
  as_user(name)
    .with_login(anonymous().post("/login", "name={name}&password={name}+password", :form))
}

pub fn new_user(name: Str, role: Str) -> Text {
  json.object().put("name", name).put("password", "{name} password").put("role", role).finish()
}

pub fn add_user(admin: TestClient, name: Str, role: Str) -> TestClient {
  expect admin.post("/users", new_user(name, role)).status() == 201
  log_in(name)
}

pub fn add_marketer(name: Str) -> TestClient { add_user(log_in("admin"), name, "marketer") }

// One signed-in user for each role.
pub data Team { manager: TestClient, marketer: TestClient, checkout: TestClient }

pub fn new_team() -> Team {
  admin = log_in("admin")
  Team {
    manager: add_user(admin, "mona", "manager"),
    marketer: add_user(admin, "mark", "marketer"),
    checkout: add_user(admin, "till", "checkout"),
  }
}

pub fn with_team(scene: fn(Team)) { with_server(() => scene(new_team())) }

pub fn with_key(user: TestClient, key: Str) -> TestClient {
  user.with_header("idempotency-key", key)
}

pub fn is_refusal(reply: Reply, status: Int, code: Str) -> Bool {
  reply.status() == status and reply.text_at("error") == code
}

pub fn Team.block(self, words: List<Text>) {
  expect @manager.post("/blocked-words", json.object().put("words", words).finish()).status() == 204
}

pub fn new_batch(pattern: Str, quantity: Int) -> Text {
  json.object().put("name", "Spring").put("pattern", pattern).put("quantity", quantity).finish()
}

pub fn Team.status_of(self, path: Str) -> Text { @marketer.get(path).text_at("status") }

// Waits until the batch is no longer filling, and returns its path.
pub fn Team.wait_for(self, submitted: Reply) -> Text {
  expect submitted.status() == 202
  path = "/batches/{submitted.text_at("id")}"
  expect becomes_true(1m, () => @status_of(path) != "filling")
  path
}

pub fn Team.generate(self, pattern: Str, quantity: Int) -> Text {
  @wait_for(@marketer.post("/batches", new_batch(pattern, quantity)))
}

// Sends a partner's list, and doesn't wait for it to be screened.
pub fn post_list(user: TestClient, list: Str) -> Reply {
  user.post("/imports?name=Partner", list, :text)
}

// Imports the list, by default as the marketer, and returns its batch's path once it's screened.
pub fn Team.upload(self, list: Str, by: TestClient? = none) -> Text {
  @wait_for(post_list(by else @marketer, list))
}

pub const three_codes = "AAA-111\nCCC-333\nDDD-444"

// These are all more than a slip apart. The one for 7 is 0007X0007.
pub fn numbered_code(number: Int) -> Text { "{number.zero_pad(4)}X{number.zero_pad(4)}" }

// A list of the numbered codes from `first` through `last`.
pub fn numbered_list(first: Int, last: Int) -> Text {
  List.filled_by(last - first + 1, at => "{numbered_code(first + at)}\n").join("")
}

// A rejection as JSON, with the path of the batch that it clashes with, and any code that's shown.
pub fn rejection(line: Int, text: Str, reason: Str, holder: Str, code: Text? = none) -> Text {
  var clash = json.object().put("batch", holder.trim_prefix("/batches/"))
  if code is some(shown) { clash = clash.put("code", shown) }
  json.object()
    .put("line", line)
    .put("text", text)
    .put("reason", reason)
    .object("clash", clash)
    .finish()
}

pub fn rejections(viewer: TestClient, path: Str) -> List<Text> {
  page = viewer.get("{path}/rejections")
  List.filled_by(page.int_at("items.size"), at => page.json_at("items.{at}"))
}

// The routes that act on a whole batch.
pub type Decision = accept | discard | recall

// Accepts the batch, and returns its codes.
pub fn Team.issue(self, path: Str) -> List<Text> {
  expect @manager.post("{path}/accept", "").text_at("status") == "accepted"
  exported = @marketer.get("{path}/export")
  expect exported.status() == 200
  exported.body.lines().map(line => copy line)
}

pub fn redemption(code: Str, order: Str) -> Text {
  json.object().put("code", code).put("order", order).finish()
}

pub fn Team.redeem(self, code: Str, order: Str = "order-1") -> Reply {
  @checkout.post("/redemptions", redemption(code, order))
}

// Issues six codes, of which DDD-444 is then redeemed. Returns their batch's path.
pub fn Team.issue_six(self) -> Text {
  path = @upload("AAA-111\nCCC-333\nDDD-444\nEEE-666\nFFF-777\nGGG-999")
  _ = @issue(path)
  expect @redeem("DDD-444", "1001").status() == 201
  path
}

pub fn of_codes(codes: List<Text>) -> Text {
  json.object().put("reason", "Leaked").put("codes", codes).finish()
}

pub fn of_run(first: Str, last: Str) -> Text {
  json.object().put("reason", "Lost").put("first", first).put("last", last).finish()
}

pub fn Team.recall_part(self, path: Str, body: Str) -> Reply {
  @manager.post("{path}/partial-recalls", body)
}

// A partial recall's `recalled`, `redeemed` and `already_recalled`.
pub fn counts(reply: Reply) -> (Int, Int, Int) {
  expect reply.status() == 201
  (reply.int_at("recalled"), reply.int_at("redeemed"), reply.int_at("already_recalled"))
}

pub fn replace_path(path: Str, recall: Reply) -> Text {
  "{path}/partial-recalls/{recall.text_at("id")}/replace"
}

// The bodies that ask for a replacement, without a pattern and with one.
pub const name_alone = `{"name":"Reprint"}`
pub const new_codes = `{"name":"Reprint","pattern":"NEW-******"}`
