// Where a single code stands, and how it's used up.
import error
import ./code { is_typed_code, typed_key }
import ./slips { one_slip_apart }
import ./state { Redemption, State, a_slip_finds_no_other_code }

pub type Standing = staged | active | redeemed | recalled

// Returns none if there's no such code. An abandoned batch's codes are as good as gone.
pub fn standing(state: State, key: Str) -> Standing? {
  row = try state.codes.get(key)
  if state.redemptions.has(key) { return :redeemed }

  match state.batch(row.batch_id).status {
    :filling | :staged => :staged
    :accepted => if state.stopped_by(key) is none { :active } else { :recalled }
    :recalled => :recalled
    :discarded | :failed(_) => none
  }
}

// Uses up the code that was typed, and returns its key. Fails with 404 or 409 if it can't be used.
pub fn redeem(edit state: State, typed: Str, order: Str, by: Str, now: Moment) -> Text {
  claim succeeds == any key: Text { is_typed_as(key, typed) and is_usable(old state, key) }
  claim if fails { identical(state, old state) }

  // It records this order against the code that was typed, and changes nothing else.
  claim if succeeds {
    is_typed_as(result, typed)
      and state.redemptions.row(result) is some(used)
      and (used.order, used.by, used.at) == (order, by, now)
      and state.redemptions.differs_only_at(old state.redemptions, result)
      and identical(state, State { ..old state, redemptions: state.redemptions })
  }

  // A customer who slips in typing their code never uses up someone else's.
  claim if succeeds and state.keeps_codes_apart() {
    every mine: Text {
      if state.codes.row(mine) is some(row) and one_slip_apart(row.printed.bytes, typed.bytes) {
        result == mine
      }
    }
  }

  key = error.found(code.key_of_typed(typed))
  match error.found(standing(state, key)) {
    :active => {}
    :staged => fail error.conflict("The code hasn't been issued.", code: "not_issued")
    :redeemed => fail error.conflict("The code has been used.", code: "already_redeemed")
    :recalled => fail error.conflict("The code has been recalled.", code: "recalled")
  }

  prove every mine: Text {
    if state.keeps_codes_apart()
        and state.codes.row(mine) is some(own)
        and one_slip_apart(own.printed.bytes, typed.bytes) {
      key == mine
    }
  } by {
    a_slip_finds_no_other_code(state, mine, typed, key)
  }

  row = state.codes.get(key) else panic("an active code is there")
  state.redemptions.insert(key, Redemption { batch_id: row.batch_id, order, by, at: now })
  key
}

pub spec fn is_typed_as(key: Text, typed: Str) -> Bool {
  is_typed_code(typed.bytes) and key.bytes == typed_key(typed.bytes)
}

pub spec fn is_usable(state: State, key: Text) -> Bool {
  state.codes.row(key) is some(row)
    and state.batches.row(row.batch_id)?.status is some(:accepted)
    and state.redemptions.row(key) is none
    and state.stopped_by(key) is none
}
