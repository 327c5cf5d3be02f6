// Runs the largest batches through the built server, with real sockets and files, and kills it
// partway. It starts in an empty folder, with the program's path in PROGRAM, a free port in PORT,
// and its address in URL.
import exec
import json { Json }
import settings
import tasks
import web

data Login is Json { name: Text, password: Text }
data Session is Json { token: Text }
data NewBatch is Json { name: Text, pattern: Text, quantity: Int }
data Batch is Json { id: Text, status: Text, codes: Int, rejected: Int, redeemed: Int }
data Redemption is Json { code: Text, order: Text }

const largest = 100_000
const admin = Login { name: "admin", password: "a long password" }

// Starts the server, and waits until it says that it's ready.
fn start() -> exec.Child {
  program = settings.program("PROGRAM") else panic("PROGRAM isn't set")
  options = exec.Start {
    output: :pipe,
    error: :inherit,
    overrides: exec.any_environment(),
    settings: [
      exec.EnvVar { name: "ADMIN_NAME", value: "admin" },
      exec.EnvVar { name: "ADMIN_PASSWORD", value: "a long password" },
    ],
  }

  :started(server) = exec.start(program, options) else panic("the server didn't start")
  if Exec.stream(server, :output)?.next() is none { panic("the server didn't start") }
  server
}

fn wait_for(api: web.Client, id: Str, is_ready: fn(Batch) -> Bool) -> Batch {
  for _ in 0..3_000 {
    batch = api.get_json<Batch>("/batches/{id}")
    if is_ready(batch) { return batch }
    _ = tasks.sleep(100ms)
  }

  panic("the batch is stuck")
}

fn main() {
  url = settings.url("URL") else panic("URL isn't set")
  var api = web.Client { site: web.site(url) }, server = start()
  api.auth = web.bearer_from_secret(api.post_json<Session>("/login", json.encode(admin)).token, url)

  // Generating carries on after a kill.
  wanted = NewBatch { name: "Spring", pattern: "****-****", quantity: largest }
  id = api.post_json<Batch>("/batches", json.encode(wanted)).id
  _ = wait_for(api, id, batch => batch.codes > 0)
  _ = exec.stop(server, :kill, 0s)
  server = start()
  _ = wait_for(api, id, batch => batch.status != "filling")
  _ = api.post_json<Batch>("/batches/{id}/accept", `{}`)
  exported = api.get("/batches/{id}/export").body.utf8_lossy()
  codes = exported.lines()
  if codes.size != largest or Set.of(codes).size != largest { panic("the export is wrong") }

  _ = api.post_json<json.Tree>("/redemptions", json.encode(Redemption {
    code: codes[0],
    order: "1",
  }))

  if api.post_json<Batch>("/batches/{id}/recall", `{}`).redeemed != 1 {
    panic("a redemption is lost")
  }

  // Half of this list is the recalled codes, and half is new ones.
  var list = ""
  for n in 0..largest / 2 { list.add("{codes[n]}\r\n{n.zero_pad(5).repeat(2)}\r\n") }
  upload = web.Request { method: "POST", body: :bytes("text/plain", list.into_bytes()) }
  list_id = json.decode<Batch>(api.request("/imports?name=Partner", upload).body).id
  imported = wait_for(api, list_id, batch => batch.status != "filling")
  if imported.codes != largest / 2 or imported.rejected != largest / 2 {
    panic("the import is wrong")
  }

  if exec.stop(server, :term, 10s) is not :exited(0) { panic("the server didn't stop cleanly") }
}
