// Imports the export of the largest batch, so that every line clashes.
import ./built {
  Clash, Rejection, accept, add_user, generate, import_list, largest, log_in, rejections_of, start,
  stop,
}

fn main() {
  server = start()
  admin = log_in("admin")
  mark = add_user(admin, "mark", "marketer")
  id = generate(mark, "SAVE-****-****", largest)
  codes = accept(admin, id)

  list = import_list(mark, codes.join("\n"))
  if list.status != "failed" or list.rejected != largest { panic("the import is wrong") }
  expected = List.filled_by(largest, at => {
    clash = Clash { batch: id, code: codes[at] }
    Rejection { line: at + 1, text: codes[at], reason: "duplicate", clash }
  })

  if rejections_of(mark, list.id) != expected { panic("the rejections are wrong") }
  stop(server)
}
