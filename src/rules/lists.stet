// The rules that keep a partner's lines from being lost between the upload and the batch.
part of state

inline fn list_rules(before: State, after: State, edit tx: Tx) {
  State { batches, uploads, rejections, .. } = after

  none_dropped = uploads.all_changes(
    before.uploads,
    ((id, _), old_part, new_part) => match (old_part, new_part) {
      (none, _) => not before.batches.has(id)
      (some(lines), none) => (batches.get(id) is some(owner) and is_abandoned(owner.status))
        or lines.all(line => after.accounts_for(id, line))
      _ => false
    },
  )

  kept_none_dropped =
    tx.keeps_rule("each line of a list becomes a code or a rejection", none_dropped)
  proved require kept_none_dropped

  rejections_stay = rejections.all_old_rows(before.rejections, _ => false)
  kept_rejections_stay = tx.keeps_rule("a rejection is never changed or removed", rejections_stay)
  proved require kept_rejections_stay

  // A list's submitter reads these, and is always shown the text, so it mustn't hold another code.
  only_own_line = rejections.all_changes(before.rejections, ((id, number), _, new_row) => {
    new_row is not some(new) or before.is_screened_next(id, Line { number, text: new.text })
  })

  kept_only_own_line = tx.keeps_rule("a rejection has just the line that was sent", only_own_line)
  proved require kept_only_own_line

  counts_match = batches.all_changes(
    before.batches,
    (id, _, _) => after.uncounted(id) == before.uncounted(id),
  )
    and rejections.all_changes(
      before.rejections,
      ((id, _), _, _) => after.uncounted(id) == before.uncounted(id),
    )
  kept_counts_match =
    tx.keeps_rule("each rejected line that's counted has a reason saved", counts_match)
  proved require kept_counts_match

  if not tx.skips_proof {
    proved require if before.keeps_codes_apart() { after.bears_out_rejections_since(before) }
  }
}

pub spec fn State.bears_out_rejections_since(self, before: State) -> Bool {
  every line: (Text, Int) {
    if before.rejections.row(line) is none and @rejections.row(line) is some(new) {
      @bears_out(new)
    }
  }
}

// Whether it has a clash just if its reason calls for one, with a code that its batch holds.
pub spec fn State.bears_out(self, rejection: Rejection) -> Bool {
  clash = rejection.clash else return rejection.reason is :malformed | :blocked_word
  (line, other) = (folded(rejection.text.bytes), folded(clash.printed.bytes))
  @holds(clash) and match rejection.reason {
    :duplicate => line == other
    :too_close => one_slip_apart(line, other)
    :malformed | :blocked_word => false
  }
}

spec fn State.holds(self, clash: Clash) -> Bool {
  any key: Text {
    @codes.row(key) is some(row) and row.batch_id == clash.batch_id and row.printed == clash.printed
  }
}

pub fn State.accounts_for(self, id: Str, line: Line) -> Bool {
  @rejections.get((id, line.number))?.text == line.text
    or (code.key_of(line.text) is some(key)
      and @codes.get(key) is some(row)
      and row.batch_id == id
      and row.printed == line.text)
}

fn State.is_screened_next(self, id: Str, line: Line) -> Bool {
  owner = @batches.get(id) else return false
  @uploads.read((id, owner.size + owner.rejected), lines => lines.has(line)) else false
}

// How many more rejections a batch has than it says it has.
pub fn State.uncounted(self, id: Str) -> Int {
  @rejections.count_under(id) - (@batches.get(id)?.rejected else 0)
}
