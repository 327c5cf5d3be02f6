// The rules for stored codes, and the proofs that one slip never leads to another.
part of state

inline fn code_rules(before: State, after: State, edit tx: Tx) {
  State { batches, codes, .. } = after

  sizes_match = codes.totals_match(
    before.codes,
    key: row => row.batch_id,
    amount: _ => 1,
    totals: batches,
    totals_before: before.batches,
    total: row => row.size,
  )

  kept_sizes_match = tx.keeps_rule("a batch's size is its number of codes", sizes_match)
  proved require kept_sizes_match

  codes_stay = codes.all_changes(before.codes, (_, old_row, new_row) => match (old_row, new_row) {
    (none, some(new)) => before.batches.get(new.batch_id)?.status is some(:filling)
    (some(was), none) => batches.get(was.batch_id) is some(owner) and is_abandoned(owner.status)
    _ => false
  })

  kept_codes_stay =
    tx.keeps_rule("codes join only a filling batch, and leave only an abandoned one", codes_stay)
  proved require kept_codes_stay

  // This says what must never happen without the tables in batch.stet, in case one is wrong.
  none_freed = codes.all_old_rows(before.codes, row => {
    before.batches.get(row.batch_id)?.status is not some(:accepted | :recalled)
  })

  none_reopened = batches.all_changes(before.batches, (_, was, new) => match was?.status {
    some(:accepted) => new?.status is some(:accepted | :recalled)
    some(:recalled) => new?.status is some(:recalled)
    _ => true
  })

  issued_for_good = none_freed and none_reopened
  kept_issued_for_good =
    tx.keeps_rule("an issued code is never freed, nor a recall undone", issued_for_good)
  proved require kept_issued_for_good

  // This one is only proved. To test it here too would double the time that minting takes.
  if not tx.skips_proof {
    proved require if before.keeps_codes_apart() { after.keeps_codes_apart() }
  }

  // So is this, which follows from the rules above. An export relies on it between its parts.
  if not tx.skips_proof {
    proved require every id: Text {
      if before.is_issued(id) { after.has_same_codes(before, id) }
    }
  }
}

pub spec fn State.has_same_codes(self, earlier: State, id: Text) -> Bool {
  every key: Text {
    if @codes.row(key)?.batch_id == id or earlier.codes.row(key)?.batch_id == id {
      @codes.row(key) == earlier.codes.row(key)
    }
  }
}

// Every code is stored under its own key, and no two keys are one slip apart.
pub spec fn State.keeps_codes_apart(self) -> Bool {
  every key: Text {
    if @codes.row(key) is some(row) {
      key.bytes == folded(row.printed.bytes) and in_alphabet(key.bytes) and @has_none_near(key)
    }
  }
}

pub spec fn State.has_none_near(self, key: Text) -> Bool {
  every other: Text {
    if @codes.row(other) is not none { not one_slip_apart(key.bytes, other.bytes) }
  }
}

pub proof fn a_new_store_keeps_codes_apart() { claim State {}.keeps_codes_apart() }

// What that's for: if a customer slips in typing their code, and a code is found, it's their own.
pub proof fn a_slip_finds_no_other_code(state: State, mine: Text, typed: Text, found: Text) {
  require state.keeps_codes_apart()
  require state.codes.row(mine) is some(row) and one_slip_apart(row.printed.bytes, typed.bytes)
  claim if code.key_of_typed(typed) == found and state.codes.row(found) is not none {
    found == mine
  }

  if state.codes.row(mine) is some(row) {
    slips.typing_adds_no_slip(row.printed.bytes, typed.bytes)
  }
}

// The spec's own rule, about the codes as they're printed.
pub proof fn no_printed_codes_are_a_slip_apart(state: State, a: Text, b: Text) {
  require state.keeps_codes_apart(), a != b
  claim if state.codes.row(a) is some(first) and state.codes.row(b) is some(second) {
    first.printed != second.printed
      and not one_slip_apart(first.printed.bytes, second.printed.bytes)
  }

  first = state.codes.row(a) else return
  second = state.codes.row(b) else return
  if one_slip_apart(first.printed.bytes, second.printed.bytes) {
    slips.folding_adds_no_slip(first.printed.bytes, second.printed.bytes)
  }
}

// No two of a batch's codes have the same position, so stopping a position stops just one code.
pub spec fn State.keeps_places_apart(self) -> Bool {
  every key: Text {
    if @codes.row(key) is some(row) {
      @batches.row(row.batch_id) is some(owner)
        and (row.position < owner.size or is_abandoned(owner.status))
        and every other: Text {
          if @codes.row(other) is some(twin)
              and twin.batch_id == row.batch_id
              and twin.position == row.position {
            other == key
          }
        }
    }
  }
}

pub proof fn a_new_store_keeps_places_apart() { claim State {}.keeps_places_apart() }
