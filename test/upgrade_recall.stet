// Starts the built server on data that was saved before there were partial recalls. In
// six_codes_data/, mona has accepted a list of six codes, and till has redeemed DDD-444.
import json { Json }
import web
import ./built {
  Batch, Page, PartialRecall, export_of, kill_and_restart, log_in, of_run, post_with_key,
  recall_part, start_on, stop,
}

const old_data = embed "six_codes_data/"

data Code is Json { status: Text, partial_recall: Text? }

fn insist_on_conflict(manager: web.Client, path: Url, body: Str, code: Str) {
  answer = post_with_key(manager, "refused", path, body)
  if answer.status != 409 or not answer.body.contains(code) {
    panic("it isn't refused as it should be")
  }
}

fn main() {
  var server = start_on(old_data)
  (mona, till) = (log_in("mona"), log_in("till"))
  Batch { id, recalled, .. } = mona.get_json<Page<Batch>>("/batches").items[0]
  if recalled != 0 { panic("codes are recalled already") }

  first = recall_part(mona, id, of_run("CCC-333", "FFF-777"), counts: (3, 1, 0))
  if export_of(mona, id) != ["AAA-111", "DDD-444", "GGG-999"] { panic("the export is wrong") }
  run = of_run("EEE-666", "GGG-999")
  second = recall_part(mona, id, run, counts: (1, 0, 2))
  list: Url = "/batches/{id}/partial-recalls"
  insist_on_conflict(mona, list, run, "nothing_to_recall")

  server = kill_and_restart(server)
  if mona.get_json<Page<PartialRecall>>(list).items != [first, second] {
    panic("the list is wrong")
  }

  if till.get_json<Code>("/codes/FFF-777")
      != (Code { status: "recalled", partial_recall: first.id }) {
    panic("a stopped code is shown wrongly")
  }

  whole = mona.post_json<Batch>("/batches/{id}/recall", `{}`)
  if (whole.recalled, whole.redeemed) != (5, 1) { panic("the batch's counts are wrong") }
  if till.get_json<Code>("/codes/AAA-111") != (Code { status: "recalled", partial_recall: none }) {
    panic("a recalled code is shown wrongly")
  }

  insist_on_conflict(mona, list, of_run("AAA-111", "AAA-111"), "wrong_status")
  reprint = `{"name":"Reprint","pattern":"NEW-******"}`
  insist_on_conflict(
    mona,
    "/batches/{id}/partial-recalls/{first.id}/replace",
    reprint,
    "wrong_status",
  )

  stop(server)
}
