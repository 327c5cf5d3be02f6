// Proves that no GET gives away a code to someone who may not see it. Nothing calls this code.
import error
import server/http
import ./code { folded }
import ./paging { Page, Wanted }
import ./replies { BatchView, CodeView, RejectionView }
import ./state { Code, State }

// Every GET route that reads the stored data, with its inputs. Add a case for each new one.
pub type Get =
  | batches(Wanted)
  | batch(id: Text)
  | rejections(id: Text, wanted: Wanted)
  | exported(id: Text)
  | codes(id: Text, wanted: Wanted)
  | code(typed: Text)
  | words(Wanted)

type Outcome =
  | batches(Page<BatchView>)
  | batch(BatchView)
  | rejections(Page<RejectionView>)
  | exported(http.Response)
  | codes(Page<CodeView>)
  | code(CodeView)
  | words(Page<Text>)
  | refused(error.Error)

fn outcome_of(state: State, viewer: Str, get: Get) -> Outcome {
  reply_to(state, viewer, get) catch refusal { :refused(refusal) }
}

fn reply_to(state: State, viewer: Str, get: Get) -> Outcome {
  match get {
    :batches(wanted) => :batches(replies.list_batches(state, viewer, wanted))
    :batch(id) => :batch(replies.show_batch(state, viewer, id))
    :rejections(id, wanted) => :rejections(replies.list_rejections(state, viewer, id, wanted))
    :exported(id) => :exported(replies.export_codes(state, viewer, id))
    :codes(id, wanted) => :codes(replies.list_codes(state, viewer, id, wanted))
    :code(typed) => :code(replies.show_code(state, viewer, typed))
    :words(wanted) => :words(replies.list_words(state, viewer, wanted))
  }
}

// A manager may see every code, and a marketer may export an accepted batch, which exporting.stet
// proves to have no other's codes. This doesn't use access.stet, or a mistake there would change it
// too.
spec fn may_list_codes(state: State, viewer: Text, get: Get) -> Bool {
  match (state.roles.row(viewer), get) {
    (some(:manager), _) => true
    (some(:marketer), :exported(id)) => state.batches.row(id)?.status is some(:accepted)
    _ => false
  }
}

spec fn may_look_up(state: State, viewer: Text, get: Get, key: Text) -> Bool {
  state.roles.row(viewer) is some(:checkout)
    and get is :code(typed)
    and key.bytes == folded(typed.bytes)
}

// Anyone else gets the same reply or refusal, whatever codes and unscreened lists are stored, apart
// from the one code that checkout has typed.
pub fn hidden_codes_change_no_reply(
  edit state: State,
  other: State,
  viewer: Text,
  get: Get,
) -> ProofOnly<Bool> fails nothing {
  claim result

  spec may_differ = may_list_codes(state, viewer, get) or any key: Text {
    may_look_up(state, viewer, get, key) and state.codes.row(key) != other.codes.row(key)
  }

  before = outcome_of(state, viewer, get)
  state.codes = copy other.codes
  state.uploads = copy other.uploads
  after = outcome_of(state, viewer, get)
  proof_only(may_differ or identical(before, after))
}
