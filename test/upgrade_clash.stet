// Starts the built server on data that was saved before rejections had clashes. In no_clash_data/,
// mark's list of AAA-111 and CCC-333 is accepted, and two lines of his next list ran into those.
import ./built { Batch, Clash, Page, Rejection, import_list, log_in, rejections_of, start_on, stop }

const old_data = embed "no_clash_data/"

const as_before = `{"items":[{"line":1,"text":"aaa iLl","reason":"duplicate"},`
  + `{"line":2,"text":"CCC-334","reason":"too_close"}],"next":null}`

fn main() {
  server = start_on(old_data)
  mark = log_in("mark")
  [list, accepted] = mark.get_json<Page<Batch>>("/batches").items else panic("a batch is lost")
  for name in ["mark", "mona"] {
    if log_in(name).get("/batches/{list.id}/rejections").body.utf8_lossy() != as_before {
      panic("the old rejections have changed")
    }
  }

  clash = Clash { batch: accepted.id, code: "CCC-333" }
  expected = Rejection { line: 1, text: "CCC-335", reason: "too_close", clash }
  if rejections_of(mark, import_list(mark, "CCC-335").id) != [expected] {
    panic("the new rejection is wrong")
  }

  stop(server)
}
