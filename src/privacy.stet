// Proves that no GET gives away a code, a pattern or a rejected line to someone who may not see it.
// Nothing calls this code.
import error
import server/members { Member }
import ./code { typed_key }
import ./exporting { Export }
import ./paging { Page, Wanted }
import ./pattern { Pattern }
import ./replies { BatchView, ClashView, CodeView, PartialRecallView, RejectionView }
import ./state { Clash, Code, State }

// Every GET route that reads the stored data, with its inputs. Add a case for each new one.
pub type Get =
  | batches(Wanted)
  | batch(id: Text)
  | rejections(id: Text, wanted: Wanted)
  | exported(id: Text)
  | partial_recalls(id: Text, wanted: Wanted)
  | codes(id: Text, wanted: Wanted)
  | code(typed: Text)
  | words(Wanted)

type Outcome =
  | batches(Page<BatchView>)
  | batch(BatchView)
  | rejections(Page<RejectionView>)
  | exported(Export)
  | partial_recalls(Page<PartialRecallView>)
  | codes(Page<CodeView>)
  | code(CodeView)
  | words(Page<Text>)
  | refused(error.Error)

fn outcome_of(state: State, viewer: Member, get: Get) -> Outcome {
  reply_to(state, viewer, get) catch refusal { :refused(refusal) }
}

fn reply_to(state: State, viewer: Member, get: Get) -> Outcome {
  match get {
    :batches(wanted) => :batches(replies.list_batches(state, viewer, wanted))
    :batch(id) => :batch(replies.show_batch(state, viewer, id))
    :rejections(id, wanted) => :rejections(replies.list_rejections(state, viewer, id, wanted))
    :exported(id) => :exported(replies.export_codes(state, viewer, id))
    :partial_recalls(id, wanted) => {
      :partial_recalls(replies.list_partial_recalls(state, viewer, id, wanted))
    }
    :codes(id, wanted) => :codes(replies.list_codes(state, viewer, id, wanted))
    :code(typed) => :code(replies.show_code(state, viewer, typed))
    :words(wanted) => :words(replies.list_words(state, viewer, wanted))
  }
}

// A manager may see every code, and a marketer may export an accepted batch, which exporting.stet
// proves to have no other's codes. This doesn't use access.stet, or a mistake there would change it
// too.
spec fn may_list_codes(state: State, viewer: Member, get: Get) -> Bool {
  match (state.roles.row(viewer.id), get) {
    (some(:manager), _) => true
    (some(:marketer), :exported(id)) => state.batches.row(id)?.status is some(:accepted)
    _ => false
  }
}

spec fn may_look_up(state: State, viewer: Member, get: Get, key: Text) -> Bool {
  state.roles.row(viewer.id) is some(:checkout)
    and get is :code(typed)
    and key.bytes == typed_key(typed.bytes)
}

// Anyone else gets the same reply or refusal, whatever codes and unscreened lists are stored, apart
// from the one code that checkout has typed.
pub fn hidden_codes_change_no_reply(
  edit state: State,
  other: State,
  viewer: Member,
  get: Get,
) -> ProofOnly<Bool> fails nothing {
  claim result

  spec may_differ = may_list_codes(state, viewer, get) or any key: Text {
    may_look_up(state, viewer, get, key) and state.codes.row(key) != other.codes.row(key)
  }

  before = outcome_of(state, viewer, get)
  state.codes = copy other.codes
  state.uploads = copy other.uploads
  after = outcome_of(state, viewer, get)
  proof_only(may_differ or identical(before, after))
}

spec fn is_manager_or_submitter(state: State, viewer: Member, id: Text) -> Bool {
  state.roles.row(viewer.id) is some(:manager)
    or (state.batches.row(id) is some(found)
      and found.history.size > 0
      and found.history[0].by == viewer.name)
}

// No rejected line makes a difference to a reply or a refusal, unless a batch's rejections are
// asked for by a manager or by its submitter.
pub fn hidden_rejections_change_no_reply(
  edit state: State,
  other: State,
  viewer: Member,
  get: Get,
) -> ProofOnly<Bool> fails nothing {
  claim result

  spec may_differ = get is :rejections(id, _) and is_manager_or_submitter(state, viewer, id)

  before = outcome_of(state, viewer, get)
  state.rejections = copy other.rejections
  after = outcome_of(state, viewer, get)
  proof_only(may_differ or identical(before, after))
}

spec fn may_see_clash_code(state: State, viewer: Member, batch_id: Text) -> Bool {
  match state.roles.row(viewer.id) {
    some(:manager) => true
    some(:marketer) => state.batches.row(batch_id)?.status is some(:accepted)
    _ => false
  }
}

// A rejection has its own copy of the code that it ran into, which the first proof here doesn't
// vary. So this says that each one that's listed shows its own line and clash, with the code for
// just those who may see it, and nothing else.
pub fn only_its_readers_get_a_clash_code(
  state: State,
  viewer: Member,
  id: Text,
  wanted: Wanted,
) -> ProofOnly<Bool> fails nothing {
  claim result

  outcome = outcome_of(state, viewer, :rejections(id, wanted))
  proof_only(
    outcome is not :rejections(page) or every view in page.items {
      state.rejections.row((id, view.line)) is some(row)
        and view.text == row.text
        and view.reason == row.reason.name
        and view.clash == clash_for(state, viewer, row.clash)
    }
  )
}

spec fn clash_for(state: State, viewer: Member, stored: Clash?) -> ClashView? {
  clash = try stored
  is_shown = may_see_clash_code(state, viewer, clash.batch_id)
  ClashView { batch: clash.batch_id, code: if is_shown { some(clash.printed) } else { none } }
}

// To anyone else, every batch looks the same whatever this one's pattern is.
pub fn a_hidden_pattern_changes_no_view(
  edit state: State,
  viewer: Member,
  id: Text,
  other: Pattern,
  shown_id: Text,
) -> ProofOnly<Bool> fails nothing {
  claim result

  spec may_differ = is_manager_or_submitter(state, viewer, id)

  var changed = state.batches.get(id) else return proof_only(true)
  before = outcome_of(state, viewer, :batch(shown_id))
  changed.source = :pattern(other)
  state.batches.put(id, changed)
  after = outcome_of(state, viewer, :batch(shown_id))
  proof_only(may_differ or identical(before, after))
}

// The pattern that a batch should be shown with.
spec fn pattern_for(state: State, viewer: Member, id: Text) -> Text? {
  match state.batches.row(id)?.source {
    some(:pattern(text)) if is_manager_or_submitter(state, viewer, id) => some(text)
    _ => none
  }
}

// Alone or in the list, a batch has its pattern for just those who may see it.
pub fn only_its_readers_get_a_pattern(state: State, viewer: Member, get: Get) -> ProofOnly<Bool>
    fails nothing {
  claim result

  outcome = outcome_of(state, viewer, get)
  proof_only(
    match outcome {
      :batch(view) => view.pattern == pattern_for(state, viewer, view.id)
      :batches(page) => every view in page.items {
        view.pattern == pattern_for(state, viewer, view.id)
      }
      _ => true
    }
  )
}
