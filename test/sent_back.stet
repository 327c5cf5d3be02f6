// Imports the export of the largest batch, so that every line clashes.
import exec
import json
import ./built {
  Batch, Clash, NewBatch, Rejection, accept, add_user, import_list, log_in, rejections_of, start,
}

const largest = 100_000

fn main() {
  server = start()
  admin = log_in("admin")
  mark = add_user(admin, "mark", "marketer")
  wanted = NewBatch { name: "Spring", pattern: "SAVE-****-****", quantity: largest }
  id = mark.post_json<Batch>("/batches", json.encode(wanted)).id
  codes = accept(admin, id)

  list = import_list(mark, codes)
  if list.status != "failed" or list.rejected != largest { panic("the import is wrong") }
  expected = List.filled_by(largest, at => {
    clash = Clash { batch: id, code: codes[at] }
    Rejection { line: at + 1, text: codes[at], reason: "duplicate", clash }
  })

  if rejections_of(mark, list.id) != expected { panic("the rejections are wrong") }
  if exec.stop(server, :term, 10s) is not :exited(0) { panic("the server didn't stop cleanly") }
}
