// What the routes show, as functions of the stored data and the viewer. privacy.stet proves that
// none gives away a code, so keep a GET's logic here and out of its handler.
import error
import json { Json }
import server/members { Member }
import server/saved_state { Tx }
import ./access
import ./batch { Failure, Status }
import ./code { folded, typed_key }
import ./exporting { Export }
import ./paging { Page, Wanted }
import ./redeeming
import ./state { Clash, PartialRecall, State }

pub data EventView is Json { status: Text, by: Text?, at: Moment }
pub data FailureView is Json { reason: Text, message: Text }

pub data BatchView is Json {
  id: Text,
  name: Text,
  pattern: Text?,
  status: Text,
  failure: FailureView?,
  requested: Int,
  codes: Int,
  rejected: Int,
  redeemed: Int,
  recalled: Int,
  replaces: Text?,
  history: List<EventView>,
}

table status_name(status: Status) -> Str {
  :filling   => "filling"
  :staged    => "staged"
  :accepted  => "accepted"
  :recalled  => "recalled"
  :discarded => "discarded"
  :failed(_) => "failed"
}

table explain(failure: Failure) -> Str {
  :too_crowded    => "The pattern ran out of codes that are clear of other codes and of blocked words."
  :nothing_usable => "Every code in the list was rejected."
}

fn batch_view(state: State, viewer: Member, id: Str) -> BatchView {
  found = error.found(state.batches.get(id))
  sees_pattern = access.may_see_submission(state, viewer, found)
  redeemed = state.redemptions.count_by(it => it.batch, id)
  BatchView {
    id,
    name: found.name,
    pattern: if sees_pattern and found.source is :pattern(text) { some(text) } else { none },
    status: status_name(found.status),
    failure: match found.status {
      :failed(failure) => FailureView { reason: failure.name, message: explain(failure) }
      else => none
    },
    requested: found.requested,
    codes: found.size,
    rejected: found.rejected,
    redeemed,
    recalled: match found.status {
      :recalled => found.size - redeemed
      else => state.partial_recalls.sum_by(it => it.stopped, id)
    },
    replaces: found.replaces?.batch_id,
    history: found.history.map(event => {
      EventView { status: status_name(event.status), by: event.by, at: event.at }
    }),
  }
}

// The batch, as the user who is making this change sees it.
pub fn writers_view(state: State, tx: Tx, id: Str) -> BatchView {
  batch_view(state, access.writer_of(tx), id)
}

// The newest comes first.
pub fn list_batches(state: State, viewer: Member, wanted: Wanted) -> Page<BatchView> {
  access.permit(state, viewer.id, :see_batches)
  page = state.batches.all().reversed().page(wanted.from, wanted.limit, (id, _) => copy id)
  Page { items: page.items.map(id => batch_view(state, viewer, id)), next: page.next }
}

pub fn show_batch(state: State, viewer: Member, id: Str) -> BatchView {
  access.permit(state, viewer.id, :see_batches)
  batch_view(state, viewer, id)
}

pub data ClashView is Json { batch: Text, code: Text? }
pub data RejectionView is Json { line: Int, text: Text, reason: Text, clash: ClashView? }

// Anyone who can import a list can cause a clash, so a near guess mustn't reveal a hidden code.
fn clash_view(state: State, viewer: Member, clash: Clash) -> ClashView {
  sees_code = access.may_see_codes(state, viewer, clash.batch_id)
  ClashView { batch: clash.batch_id, code: if sees_code { some(clash.printed) } else { none } }
}

pub fn list_rejections(
  state: State,
  viewer: Member,
  id: Str,
  wanted: Wanted,
) -> Page<RejectionView> {
  access.permit(state, viewer.id, :see_batches)
  if not access.may_see_submission(state, viewer, error.found(state.batches.get(id))) {
    fail error.forbidden(
      "Only a manager or the batch's submitter may see that.",
      code: "not_allowed",
    )
  }

  page = state.rejections.all().under(id).page(wanted.from, wanted.limit, ((_, line), row) => {
    clash = row.clash.map(other => clash_view(state, viewer, other))
    RejectionView { line, text: row.text, reason: row.reason.name, clash }
  })

  Page { items: page.items, next: page.next }
}

pub fn export_codes(state: State, viewer: Member, id: Str) -> Export {
  claim before exporting.begin(_, of) { of == id }
  claim if succeeds {
    last exporting.begin(_, _) returned begun and identical(begun, result)
  }

  access.permit(state, viewer.id, :see_batches)
  exporting.begin(state, id)
}

pub data PartialRecallView is Json {
  id: Text,
  reason: Text,
  by: Text,
  at: Moment,
  recalled: Int,
  redeemed: Int,
  already_recalled: Int,
  replacement: Text?,
}

pub fn partial_recall_view(state: State, batch_id: Str, number: Int) -> PartialRecallView {
  PartialRecall { id, reason, by, at, recalled, redeemed, already_recalled, replacement } =
    state.partial_recall(batch_id, number)
  PartialRecallView { id, reason, by, at, recalled, redeemed, already_recalled, replacement }
}

// The oldest comes first.
pub fn list_partial_recalls(
  state: State,
  viewer: Member,
  id: Str,
  wanted: Wanted,
) -> Page<PartialRecallView> {
  access.permit(state, viewer.id, :review)
  if not state.batches.has(id) { fail error.not_found() }
  rows = state.partial_recalls.all().under(id)
  page = rows.page(wanted.from, wanted.limit, ((_, number), _) => number)
  Page { items: page.items.map(number => partial_recall_view(state, id, number)), next: page.next }
}

pub data RedemptionView is Json { order: Text, by: Text, at: Moment }

pub data CodeView is Json {
  code: Text,
  batch: Text,
  status: Text,
  redemption: RedemptionView?,
  partial_recall: Text?,
}

pub fn code_view(state: State, key: Str) -> CodeView? {
  row = try state.codes.get(key)
  CodeView {
    code: row.printed,
    batch: row.batch_id,
    status: (try redeeming.standing(state, key)).name,
    redemption: state.redemptions.get(key).map(used => {
      RedemptionView { order: used.order, by: used.by, at: used.at }
    }),
    partial_recall: state.stopped_by(key)
      .map(number => state.partial_recall(row.batch_id, number).id),
  }
}

pub fn list_codes(state: State, viewer: Member, id: Str, wanted: Wanted) -> Page<CodeView> {
  access.permit(state, viewer.id, :review)
  if not state.batches.has(id) { fail error.not_found() }
  rows = state.codes.all_by(it => it.place).under(id)
  page = rows.page(wanted.from, wanted.limit, (key, _) => copy key)
  Page { items: page.items.filter_map(key => code_view(state, key)), next: page.next }
}

pub fn show_code(state: State, viewer: Member, typed: Str) -> CodeView {
  // The only code that it shows is the one that was typed.
  claim if succeeds and state.keeps_codes_apart() {
    folded(result.code.bytes) == typed_key(typed.bytes)
  }

  access.permit(state, viewer.id, :redeem)
  error.found(code_view(state, error.found(code.key_of_typed(typed))))
}

pub fn list_words(state: State, viewer: Member, wanted: Wanted) -> Page<Text> {
  access.permit(state, viewer.id, :see_batches)
  page = state.blocked.by_key.all().page(wanted.from, wanted.limit, (_, word) => word)
  Page { items: page.items, next: page.next }
}
