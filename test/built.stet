// What the scripts here share. Each starts in an empty folder, with the built server's path in
// PROGRAM, a free port in PORT, and its address in URL.
import exec
import json { Json }
import settings
import tasks
import web

pub data NewBatch is Json { name: Text, pattern: Text, quantity: Int }

pub data Batch is Json {
  id: Text,
  status: Text,
  requested: Int,
  codes: Int,
  rejected: Int,
  redeemed: Int,
}

pub data Redemption is Json { code: Text, order: Text }

pub const password = "a long password"

// Starts the server, and waits until it says that it's ready.
pub fn start(more_settings: List<exec.EnvVar> = []) -> exec.Child {
  program = settings.program("PROGRAM") else panic("PROGRAM isn't set")
  options = exec.Start {
    output: :pipe,
    error: :inherit,
    overrides: exec.any_environment(),
    settings: [
      exec.EnvVar { name: "ADMIN_NAME", value: "admin" },
      exec.EnvVar { name: "ADMIN_PASSWORD", value: password },
    ] + more_settings,
  }

  :started(server) = exec.start(program, options) else panic("the server didn't start")
  if Exec.stream(server, :output)?.next() is none { panic("the server didn't start") }
  server
}

data Login is Json { name: Text, password: Text }
data Session is Json { token: Text }

pub fn log_in(name: Str) -> web.Client {
  url = settings.url("URL") else panic("URL isn't set")
  var api = web.Client { site: web.site(url) }
  session = api.post_json<Session>("/login", json.encode(Login { name, password }))
  api.auth = web.bearer_from_secret(session.token, url)
  api
}

pub fn wait_for(api: web.Client, id: Str, is_ready: fn(Batch) -> Bool) -> Batch {
  for _ in 0..3_000 {
    batch = api.get_json<Batch>("/batches/{id}")
    if is_ready(batch) { return batch }
    _ = tasks.sleep(100ms)
  }

  panic("the batch is stuck")
}
