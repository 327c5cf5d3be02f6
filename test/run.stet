// Runs the largest batches through the built server, with real sockets and files, and kills it
// partway.
import exec
import json
import web
import ./built { Batch, NewBatch, Redemption, log_in, start, wait_for }

const largest = 100_000

fn main() {
  var server = start()
  api = log_in("admin")

  // Generating carries on after a kill.
  wanted = NewBatch { name: "Spring", pattern: "****-****", quantity: largest }
  id = api.post_json<Batch>("/batches", json.encode(wanted)).id
  _ = wait_for(api, id, batch => batch.codes > 0)
  _ = exec.stop(server, :kill, 0s)
  server = start()
  _ = wait_for(api, id, batch => batch.status != "filling")
  _ = api.post_json<Batch>("/batches/{id}/accept", `{}`)
  exported = api.get("/batches/{id}/export").body.utf8_lossy()
  codes = exported.lines()
  if codes.size != largest or Set.of(codes).size != largest { panic("the export is wrong") }

  _ = api.post_json<json.Tree>("/redemptions", json.encode(Redemption {
    code: codes[0],
    order: "1",
  }))

  if api.post_json<Batch>("/batches/{id}/recall", `{}`).redeemed != 1 {
    panic("a redemption is lost")
  }

  // Half of this list is the recalled codes, and half is new ones.
  var list = ""
  for n in 0..largest / 2 { list.add("{codes[n]}\r\n{n.zero_pad(5).repeat(2)}\r\n") }
  upload = web.Request { method: "POST", body: :bytes("text/plain", list.into_bytes()) }
  list_id = json.decode<Batch>(api.request("/imports?name=Partner", upload).body).id
  imported = wait_for(api, list_id, batch => batch.status != "filling")
  if imported.codes != largest / 2 or imported.rejected != largest / 2 {
    panic("the import is wrong")
  }

  if exec.stop(server, :term, 10s) is not :exited(0) { panic("the server didn't stop cleanly") }
}
