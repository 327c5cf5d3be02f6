// Runs the largest batches through the built server, with real sockets and files, and kills it
// partway.
import json
import ./built {
  Batch, Redemption, accept, generate, import_list, kill_and_restart, largest, log_in, start, stop,
  wait_for,
}

fn main() {
  var server = start()
  api = log_in("admin")

  // Generating carries on after a kill.
  id = generate(api, "****-****", largest)
  _ = wait_for(api, id, batch => batch.codes > 0)
  server = kill_and_restart(server)
  codes = accept(api, id)
  if codes.size != largest or Set.of(codes).size != largest { panic("the export is wrong") }

  _ = api.post("/redemptions", :json(json.encode(Redemption { code: codes[0], order: "1" })))
  if api.post_json<Batch>("/batches/{id}/recall", `{}`).redeemed != 1 {
    panic("a redemption is lost")
  }

  // Half of this list is the recalled codes, and half is new ones.
  var list = ""
  for n in 0..largest / 2 { list.add("{codes[n]}\r\n{n.zero_pad(5).repeat(2)}\r\n") }
  imported = import_list(api, list)
  if imported.codes != largest / 2 or imported.rejected != largest / 2 {
    panic("the import is wrong")
  }

  stop(server)
}
