// Recalls a box of the largest batch and replaces it, and then recalls all of the rest while
// checkout is redeeming the replacement's codes.
import tasks
import ./built {
  Batch, accept, add_user, export_of, generate, largest, log_in, of_run, recall_part, redeem, start,
  stop, wait_for,
}

const pattern = "SAVE-****-****"

fn main() {
  server = start()
  admin = log_in("admin")
  (mark, till) = (add_user(admin, "mark", "marketer"), add_user(admin, "till", "checkout"))
  id = generate(mark, pattern, largest)
  codes = accept(admin, id)

  box = recall_part(admin, id, of_run(codes[500], codes[999]), counts: (500, 0, 0))
  if export_of(mark, id) != codes[..500] + codes[1_000..] { panic("the export is wrong") }

  reprint =
    admin.post_json<Batch>("/batches/{id}/partial-recalls/{box.id}/replace", `{"name":"Reprint"}`)
  if reprint.pattern != pattern { panic("the replacement has another pattern") }
  seen = wait_for(mark, reprint.id, batch => batch.status != "filling")
  if seen.status != "staged" or seen.codes != 500 { panic("the replacement isn't staged in full") }
  if seen.pattern is not none { panic("the marketer sees the replacement's pattern") }
  new_codes = accept(admin, reprint.id)

  (_, answers) = tasks.all(
    () => recall_part(admin, id, of_run(codes[0], codes[99_999]), counts: (99_500, 0, 500)),
    () => new_codes.map(code => redeem(till, code)),
  )

  if answers.any(answer => answer.status != 201) { panic("a good code was refused") }
  if not export_of(mark, id).is_empty() { panic("a stopped code is exported") }

  stop(server)
}
