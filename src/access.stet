// Who may do what. Everyone works for one retailer, so roles decide that, and no row has an owner.
import error
import server/saved_state { Tx }
import ./state { Role, State }

pub type Action = submit | see_batches | review | decide | block_words | redeem

table may(role: Role, action: Action) -> Bool {
  :manager  | _                       => true
  :marketer | :submit or :see_batches => true
  :checkout | :redeem                 => true
  _         | _                       => false
}

// Fails with 403 unless the member's role allows the action. In a change, pass `tx.user_id`.
pub fn permit(state: State, member_id: Str, action: Action) {
  is_allowed = state.roles.get(member_id) is some(role) and may(role, action)
  if not is_allowed {
    fail error.forbidden("Your role doesn't allow that.", code: "not_allowed")
  }
}

// The name that a signed-in user's change is recorded under.
pub fn user_name(tx: Tx) -> Text {
  (tx.members.get(tx.user_id) else panic("the change is made for a member")).name
}
