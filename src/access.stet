// Who may do what. Everyone works for one retailer, so roles decide that, and no row has an owner.
import error
import ./state { Role, State }

pub type Action = see_batches | block_words

table may(role: Role, action: Action) -> Bool {
  :manager  | _            => true
  :marketer | :see_batches => true
  _         | _            => false
}

// Fails with 403 unless the member's role allows the action. In a change, pass `tx.user_id`.
pub fn permit(state: State, member_id: Str, action: Action) {
  is_allowed = state.roles.get(member_id) is some(role) and may(role, action)
  if not is_allowed {
    fail error.forbidden("Your role doesn't allow that.", code: "not_allowed")
  }
}
