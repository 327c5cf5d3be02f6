// The routes that submit batches, show them and decide about them.
import error
import json { Json }
import server/http { Accepted, Later, Reply, Request, Response, SignedIn }
import server/verbs { Verbs }
import ./access
import ./batch { Quantity }
import ./decisions
import ./exporting { Export }
import ./label { Label }
import ./paging { Page, Wanted }
import ./pattern { Pattern }
import ./replies { BatchView, RejectionView }
import ./room
import ./saving
import ./state { database }
import ./submitting { Submission }
import ./upload

// The longest list of the longest codes is a little over 4 MB.
const list_limits = http.Options { max_body: 8 << 20, cpu: 2s }

// Accepting looks for blocked words in every code of a batch, which can take seconds.
const accept_limits = http.Options { time_limit: 2m }

// The largest export takes about 0.2 seconds, which is too near the usual limit of 0.25.
const export_limits = http.Options { cpu: 5s }

pub fn add_routes(edit router: http.Router<Text>) {
  router.write("POST /batches", generate)
  router.with(list_limits, group => group.write("POST /imports", import_list))
  router.read("GET /batches", list)
  router.read("GET /batches/:id", show)
  router.read("GET /batches/:id/rejections", list_rejections)
  router.with(accept_limits, group => group.write("POST /batches/:id/accept", accept))
  router.write("POST /batches/:id/discard", discard)
  router.write("POST /batches/:id/recall", recall_whole)
  router.with(export_limits, group => group.stream("GET /batches/:id/export", export_codes))
}

data NewBatch is Json { name: Label, pattern: Pattern, quantity: Quantity }

fn generate(caller: SignedIn<Text>, request: Request, new: NewBatch) -> Response {
  claim before submitting.queue_pattern(_, _, wanted, quantity) {
    wanted == new.pattern and quantity == new.quantity
  }

  fitting = room.for_codes()
  saving.write(request, caller, (state, tx) => {
    access.permit(state, tx.user_id, :submit)
    submission = Submission(edit tx, new.name)
    submitting.submit_pattern(edit state, submission, new.pattern, new.quantity, fitting)
    Accepted(replies.writers_view(state, tx, submission.id)).respond()
  })
}

data NewImport is http.Query { name: Label }

fn import_list(
  caller: SignedIn<Text>,
  request: Request,
  new: NewImport,
  body: http.Body,
) -> Response {
  access.permit(database.state(), caller.id, :submit)  // before the work of reading the list

  // A form's boundary line would be read as a code.
  if request.media_type() is some(kind) and kind.starts_with("multipart/") {
    fail error.new(415, "Send the list itself as the body, and not a form.", code: "not_a_list")
  }

  lines = upload.read_lines(body.bytes)
  fitting = room.for_codes()
  saving.write(request, caller, (state, tx) => {
    access.permit(state, tx.user_id, :submit)
    submission = Submission(edit tx, new.name)
    submitting.submit_list(edit state, submission, lines, fitting)
    Accepted(replies.writers_view(state, tx, submission.id)).respond()
  })
}

fn list(caller: SignedIn<Text>, request: Request, wanted: Wanted) -> Page<BatchView> {
  viewer = access.viewer_of(caller)
  database.read(request, state => replies.list_batches(state, viewer, wanted))
}

fn show(caller: SignedIn<Text>, request: Request, id: Str) -> BatchView {
  viewer = access.viewer_of(caller)
  database.read(request, state => replies.show_batch(state, viewer, id))
}

fn list_rejections(
  caller: SignedIn<Text>,
  request: Request,
  id: Str,
  wanted: Wanted,
) -> Page<RejectionView> {
  viewer = access.viewer_of(caller)
  database.read(request, state => replies.list_rejections(state, viewer, id, wanted))
}

data NoFields is Json {}

fn is_empty(body: [u8]) -> Bool {
  if body.is_empty() { return true }
  _ = json.decode_strict<NoFields>(body) catch _ { return false }
  true
}

// Fails with 403 unless the caller may decide, and then with 400 if there's a query or a body.
// Whoever sends one may mean only some of the codes.
fn insist_on_whole_batch(caller: SignedIn<Text>, request: Request, body: http.Body) {
  access.permit(database.state(), caller.id, :decide)
  query = request.target().cut('?').1 else ""
  if not query.is_empty() or not is_empty(body.bytes) {
    fail error.bad_request("This route acts on the whole batch, and takes no query or body.")
  }
}

fn accept(caller: SignedIn<Text>, request: Request, id: Str, body: http.Body) -> Response {
  claim before decisions.check_words(_, named) { named == id }

  insist_on_whole_batch(caller, request, body)
  checked = database.read(request, state => decisions.check_words(state, id))
  saving.write(request, caller, (state, tx) => {
    access.permit(state, tx.user_id, :decide)
    decisions.accept(edit state, checked, access.user_name(tx), tx.now)
    http.json_of(200, replies.writers_view(state, tx, id))
  })
}

fn discard(caller: SignedIn<Text>, request: Request, id: Str, body: http.Body) -> Response {
  claim before decisions.discard(_, named, _, _) { named == id }

  insist_on_whole_batch(caller, request, body)
  saving.write_even_if_full(request, caller, (state, tx) => {
    access.permit(state, tx.user_id, :decide)
    decisions.discard(edit state, id, access.user_name(tx), tx.now)
    http.json_of(200, replies.writers_view(state, tx, id))
  })
}

fn recall_whole(caller: SignedIn<Text>, request: Request, id: Str, body: http.Body) -> Response {
  claim before decisions.recall_whole(_, named, _, _) { named == id }

  insist_on_whole_batch(caller, request, body)
  saving.write_even_if_full(request, caller, (state, tx) => {
    access.permit(state, tx.user_id, :decide)
    decisions.recall_whole(edit state, id, access.user_name(tx), tx.now)
    http.json_of(200, replies.writers_view(state, tx, id))
  })
}

fn export_codes(caller: SignedIn<Text>, edit out: http.Stream, request: Request, id: Str) {
  claim before replies.export_codes(_, _, named) { named == id }

  viewer = access.viewer_of(caller)
  var export = database.read(request, state => replies.export_codes(state, viewer, id))
  out.send_with(http.text(200, "").as_attachment("batch-{id}.txt"), to => {
    to.set_length(export.bytes)  // so that a download that's cut short can't pass for a whole one

    // allow(lost-edit): only its position changes, which isn't stored
    send_parts(edit export, edit to)
  })
}

fn send_parts(edit export: Export, edit to: http.BodyWriter) {
  // It sends each part once, before it reads the next, and sends nothing else.
  claim before http.BodyWriter.add(_, sent) {
    last Export.next(_, _) returned some(part)
      and part.bytes == sent
      and Export.next.calls.size == http.BodyWriter.add.calls.size + 1
  }

  claim before Export.next(_, _) { Export.next.calls.size == http.BodyWriter.add.calls.size }

  // Unless it fails, it goes on to the end.
  claim if succeeds {
    last Export.next(_, _) returned none and http.BodyWriter.add never failed
  }

  while export.next(database.state()) is some(part) { to.add(part) }
}
