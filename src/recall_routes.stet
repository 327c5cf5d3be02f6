// The routes that recall part of a batch, and replace that part.
import error
import json { Json }
import server/http { Accepted, Created, Later, Reply, Request, Response, SignedIn }
import server/verbs { Verbs }
import ./access
import ./label { Label }
import ./paging { Page, Wanted }
import ./pattern { Pattern }
import ./replacing
import ./replies { PartialRecallView }
import ./room
import ./saving
import ./state { database }
import ./stopping { Named, NewRecall, NotInBatch }
import ./submitting { Submission }

// The longest list fits, even if JSON escapes each of its characters. The longest run takes a
// quarter of a second to count, and mustn't be cut off on a machine that's overloaded.
const recall_limits = http.Options { max_body: 256 << 10, cpu: 5s }

pub fn add_routes(edit router: http.Router<Text>) {
  router.with(recall_limits, group => group.write("POST /batches/:id/partial-recalls", recall_part))
  router.read("GET /batches/:id/partial-recalls", list)
  router.write("POST /batches/:id/partial-recalls/:recall/replace", replace_stopped)
}

type Codes = List<Text> where 1 <= it.size <= 1_000, "must have 1 to 1,000 codes"
data RecallBody is Json { reason: Label, codes: Codes?, first: Text?, last: Text? }

fn RecallBody.named(self) -> Named {
  match (@codes, @first, @last) {
    (some(codes), none, none) => :codes(codes)
    (none, some(first), some(last)) => :run(first, last)
    _ => fail error.bad_request("Send either `codes`, or `first` and `last`.")
  }
}

fn recall_part(
  caller: SignedIn<Text>,
  request: Request,
  id: Str,
  body: Later<RecallBody>,
) -> Response {
  access.permit(database.state(), caller.id, :decide)  // whatever the body is
  sent = body.read()
  named = sent.named()
  saving.write_even_if_full(request, caller, (state, tx) => {
    access.permit(state, tx.user_id, :decide)
    by = access.user_name(tx)
    new = NewRecall { id: tx.new_id(), batch_id: id, reason: sent.reason, by, at: tx.now }
    number = stopping.recall_part(edit state, new, named) catch NotInBatch(stray) {
      return not_in_batch(stray.typed)
    }

    Created(replies.partial_recall_view(state, id, number)).respond()
  })
}

fn not_in_batch(typed: Str) -> Response {
  message = "\"{typed}\" isn't one of this batch's codes."
  http.json(422, json.object().put("error", "not_in_batch").put("message", message).finish())
}

fn list(
  caller: SignedIn<Text>,
  request: Request,
  id: Str,
  wanted: Wanted,
) -> Page<PartialRecallView> {
  viewer = access.viewer_of(caller)
  database.read(request, state => replies.list_partial_recalls(state, viewer, id, wanted))
}

// Without `pattern`, it has the original batch's.
data NewReplacement is Json { name: Label, pattern: Pattern? }

fn replace_stopped(
  caller: SignedIn<Text>,
  request: Request,
  id: Str,
  recall: Str,
  body: Later<NewReplacement>,
) -> Response {
  access.permit(database.state(), caller.id, :decide)  // whatever the body is
  new = body.read()
  fitting = room.for_codes()
  saving.write(request, caller, (state, tx) => {
    access.permit(state, tx.user_id, :decide)
    origin = replacing.origin_of(state, id, recall)
    submission = Submission(edit tx, new.name, replaces: origin)
    (wanted, quantity) = replacing.appoint(edit state, origin, submission.id, new.pattern)
    submitting.submit_pattern(edit state, submission, wanted, quantity, fitting)
    Accepted(replies.writers_view(state, tx, submission.id)).respond()
  })
}
