// Where a single code stands, and how it's used up.
import error
import ./code
import ./state { Redemption, State }

pub type Standing = staged | active | redeemed | recalled

// Returns none if there's no such code. An abandoned batch's codes are as good as gone.
pub fn standing(state: State, key: Str) -> Standing? {
  row = try state.codes.get(key)
  if state.redemptions.has(key) { return :redeemed }

  match state.batch(row.batch_id).status {
    :filling | :staged => :staged
    :accepted => :active
    :recalled => :recalled
    :discarded | :failed(_) => none
  }
}

// Uses up the code that was typed, and returns its key. Fails with 404 or 409 if it can't be used.
pub fn redeem(edit state: State, typed: Str, order: Str, by: Str, now: Moment) -> Text {
  key = error.found(code.key_of(typed))
  match error.found(standing(state, key)) {
    :active => {}
    :staged => fail error.conflict("The code hasn't been issued.", code: "not_issued")
    :redeemed => fail error.conflict("The code has been used.", code: "already_redeemed")
    :recalled => fail error.conflict("The code has been recalled.", code: "recalled")
  }

  row = state.codes.get(key) else panic("an active code is there")
  state.redemptions.insert(key, Redemption { batch_id: row.batch_id, order, by, at: now })
  key
}
