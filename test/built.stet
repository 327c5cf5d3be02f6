// What the scripts here share. Each starts in an empty folder, with the built server's path in
// PROGRAM, a free port in PORT, and its address in URL.
import exec
import io
import json { Json }
import settings
import tasks
import web

pub const largest = 100_000

pub data Page<T> { items: List<T>, next: Text? }
pub Page<T: Json> is Json

pub data NewBatch is Json { name: Text, pattern: Text, quantity: Int }

pub data Batch is Json {
  id: Text,
  pattern: Text?,
  status: Text,
  requested: Int,
  codes: Int,
  rejected: Int,
  redeemed: Int,
  recalled: Int,
}

pub data Redemption is Json { code: Text, order: Text }

pub const password = "a long password"

// Starts the server, and waits until it says that it's ready.
pub fn start(more_settings: List<exec.EnvVar> = []) -> exec.Child {
  program = settings.program("PROGRAM") else panic("PROGRAM isn't set")
  options = exec.Start {
    output: :pipe,
    error: :inherit,
    overrides: exec.any_environment(),
    settings: [
      exec.EnvVar { name: "ADMIN_NAME", value: "admin" },
      exec.EnvVar { name: "ADMIN_PASSWORD", value: password },
    ] + more_settings,
  }

  :started(server) = exec.start(program, options) else panic("the server didn't start")
  if Exec.stream(server, :output)?.next() is none { panic("the server didn't start") }
  server
}

// The limit is written as it is for STET_MEMORY.
pub fn start_with_memory(limit: Setting) -> exec.Child {
  start([exec.EnvVar { name: "STET_MEMORY", value: limit }])
}

// Starts the server on an embedded copy of an earlier build's data folder.
pub fn start_on(old_data: [(Str, [u8])]) -> exec.Child {
  io.make_folders("data")
  for (name, bytes) in old_data { io.save("data/{name}", bytes) }
  start()
}

pub fn stop(take server: exec.Child) {
  if exec.stop(server, :term, 10s) is not :exited(0) { panic("the server didn't stop cleanly") }
}

pub fn kill_and_restart(take server: exec.Child) -> exec.Child {
  _ = exec.stop(server, :kill, 0s)
  start()
}

data Login is Json { name: Text, password: Text }
data Session is Json { token: Text }

pub fn log_in(name: Str) -> web.Client {
  url = settings.url("URL") else panic("URL isn't set")
  var api = web.Client { site: web.site(url) }
  session = api.post_json<Session>("/login", json.encode(Login { name, password }))
  api.auth = web.bearer_from_secret(session.token, url)
  api
}

data NewUser is Json { name: Text, password: Text, role: Text }

pub fn add_user(admin: web.Client, name: Str, role: Str) -> web.Client {
  _ = admin.post("/users", :json(json.encode(NewUser { name, password, role })))
  log_in(name)
}

pub fn wait_for(api: web.Client, id: Str, is_ready: fn(Batch) -> Bool) -> Batch {
  for _ in 0..3_000 {
    batch = api.get_json<Batch>("/batches/{id}")
    if is_ready(batch) { return batch }
    _ = tasks.sleep(100ms)
  }

  panic("the batch is stuck")
}

// Submits a pattern, and returns its batch's id without waiting.
pub fn generate(api: web.Client, pattern: Str, quantity: Int, name: Str = "Spring") -> Text {
  api.post_json<Batch>("/batches", json.encode(NewBatch { name, pattern, quantity })).id
}

// Generates a batch, and returns its id once it's staged.
pub fn stage(api: web.Client, pattern: Str, quantity: Int, name: Str = "Spring") -> Text {
  wait_for(api, generate(api, pattern, quantity, name), batch => batch.status == "staged").id
}

// Generates a batch and accepts it. Returns its id and its codes.
pub fn issue(manager: web.Client, quantity: Int, name: Str = "Spring") -> (Text, List<Text>) {
  id = generate(manager, "****-****", quantity, name)
  (id, accept(manager, id))
}

// Accepts the batch once it's staged, and returns its codes.
pub fn accept(manager: web.Client, id: Str) -> List<Text> {
  _ = wait_for(manager, id, batch => batch.status != "filling")
  _ = manager.post("/batches/{id}/accept", :empty)
  export_of(manager, id)
}

pub fn export_of(api: web.Client, id: Str) -> List<Text> {
  exported = api.get("/batches/{id}/export").body.utf8_lossy()
  exported.lines().map(line => copy line)
}

pub data Answer { status: Int, body: Text }

pub fn post_with_key(api: web.Client, key: Str, path: Url, body: Str) -> Answer {
  headers = [("idempotency-key", key)]
  request = web.Request { method: "POST", headers, body: :bytes("application/json", body.bytes) }
  :response(response) = api.send(path, request) else panic("the server didn't answer")
  Answer { status: response.status, body: response.body.utf8_lossy() }
}

// Each code has an idempotency key of its own, so a second call is a retry.
pub fn redeem(till: web.Client, code: Str, order: Str = "1001") -> Answer {
  post_with_key(till, "key-{code}", "/redemptions", json.encode(Redemption { code, order }))
}

pub data PartialRecall is Json { id: Text, recalled: Int, redeemed: Int, already_recalled: Int }

pub fn of_run(first: Str, last: Str) -> Text {
  json.object().put("reason", "Lost").put("first", first).put("last", last).finish()
}

// Makes a partial recall, which has to have these counts.
pub fn recall_part(api: web.Client, id: Str, body: Str, counts: (Int, Int, Int)) -> PartialRecall {
  made = api.post_json<PartialRecall>("/batches/{id}/partial-recalls", body)
  if (made.recalled, made.redeemed, made.already_recalled) != counts {
    panic("the partial recall's counts are wrong")
  }

  made
}

// Imports the list, and returns its batch once it's no longer filling.
pub fn import_list(api: web.Client, list: Str) -> Batch {
  upload = web.Request { method: "POST", body: :bytes("text/plain", list.bytes) }
  id = json.decode<Batch>(api.request("/imports?name=Partner", upload).body).id
  wait_for(api, id, batch => batch.status != "filling")
}

pub data Clash is Json { batch: Text, code: Text? }
pub data Rejection is Json { line: Int, text: Text, reason: Text, clash: Clash? }

pub fn rejections_of(api: web.Client, id: Str) -> List<Rejection> {
  var found = List<Rejection>(), cursor = ""
  loop {
    page = api.get_json<Page<Rejection>>("/batches/{id}/rejections?limit=1000&from={cursor}")
    found.extend(page.items)
    cursor = page.next else return found
  }
}

// Returns the reply's body, or none if the server has no room for the request.
pub fn offer(api: web.Client, path: Url, body: web.Body) -> List<u8>? {
  request = web.Request { method: "POST", body }
  sent = api.send(path, request)
  if sent.status() == some(507) { none } else { sent.require_success(request).body }
}

// Adds blocked words until even one at a time is refused.
pub fn fill_up(api: web.Client) {
  var number = 0
  for size in [500, 10, 1] {
    loop {
      if number > 2_000_000 { panic("the store didn't fill up") }
      words = List.filled_by(size, at => "{number + at}".pad_end(40, 'X'))
      number += size
      body = json.object().put("words", words).finish()
      if offer(api, "/blocked-words", :json(body)) is none { break }
    }
  }
}
