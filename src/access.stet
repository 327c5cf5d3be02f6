// Who may do what. Everyone works for one retailer, so roles decide nearly all of that.
import error
import server/http { SignedIn }
import server/members { Member, Members }
import server/saved_state { Tx }
import ./batch { Batch }
import ./state { Role, State, database }

pub type Action = submit | see_batches | review | decide | block_words | redeem

table may(role: Role, action: Action) -> Bool {
  :manager  | _                       => true
  :marketer | :submit or :see_batches => true
  :checkout | :redeem                 => true
  _         | _                       => false
}

fn is_allowed(state: State, member_id: Str, action: Action) -> Bool {
  state.roles.get(member_id) is some(role) and may(role, action)
}

// Fails with 403 unless the member's role allows the action. In a change, pass `tx.user_id`.
pub fn permit(state: State, member_id: Str, action: Action) {
  if not is_allowed(state, member_id, action) {
    fail error.forbidden("Your role doesn't allow that.", code: "not_allowed")
  }
}

// Whether the viewer may see the batch's pattern and rejected lines, either of which can be a code.
pub fn may_see_submission(state: State, viewer: Member, submitted: Batch) -> Bool {
  is_allowed(state, viewer.id, :review) or submitted.submitter() == viewer.name
}

// Whether the viewer may be shown this batch's codes without having typed them.
pub fn may_see_codes(state: State, viewer: Member, batch_id: Str) -> Bool {
  is_accepted = state.batches.get(batch_id)?.status is some(:accepted)
  is_allowed(state, viewer.id, if is_accepted { :see_batches } else { :review })
}

// The user who is reading.
pub fn viewer_of(caller: SignedIn<Text>) -> Member { member(database.members(), caller.id) }

// The user who is making this change.
pub fn writer_of(tx: Tx) -> Member { member(tx.members, tx.user_id) }

fn member(accounts: Members, member_id: Str) -> Member {
  accounts.get(member_id) else panic("a caller is a member, and members are never deleted")
}

// The name that a signed-in user's change is recorded under.
pub fn user_name(tx: Tx) -> Text { writer_of(tx).name }
