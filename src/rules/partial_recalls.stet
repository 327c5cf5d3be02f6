// The rules for partial recalls and their replacements.
part of state

inline fn partial_recall_rules(before: State, after: State, author: Author, edit tx: Tx) {
  State { batches, redemptions, partial_recalls, .. } = after

  is_manager = author.role is some(:manager)
  by_manager = partial_recalls.all_changes(before.partial_recalls, (_, _, _) => is_manager)
  kept_by_manager = tx.keeps_rule("only a manager makes or replaces a partial recall", by_manager)
  proved require kept_by_manager

  on_record = partial_recalls.all_changes(
    before.partial_recalls,
    (_, old_row, new_row) => match (old_row, new_row) {
      (none, some(new)) => author.name == new.by and new.at == tx.now
      (some(was), some(new)) => new == PartialRecall { ..was, replacement: new.replacement }
      (_, none) => false
    },
  )

  kept_on_record =
    tx.keeps_rule("a partial recall says who made it and when, and is never rewritten", on_record)
  proved require kept_on_record

  only_accepted = partial_recalls.all_changes(before.partial_recalls, ((id, _), _, _) => {
    before.batches.get(id)?.status is some(:accepted)
  })

  kept_only_accepted =
    tx.keeps_rule("only an accepted batch is partly recalled or replaced", only_accepted)
  proved require kept_only_accepted

  by_new_recall = after.stops.blocks.all_changes(before.stops.blocks, ((id, _), was, new_row) => {
    new_row is some(new) and every at in 0..block_size {
      number = if was is some(block) { block[at] } else { 0 }
      new[at] == number or (number == 0 and is_new_recall(before, after, (id, Int(new[at]))))
    }
  })

  kept_by_new_recall =
    tx.keeps_rule("only a new partial recall of its batch stops a code, for good", by_new_recall)
  proved require kept_by_new_recall

  is_counted = partial_recalls.all_changes(before.partial_recalls, ((id, number), _, new_row) => {
    new_row?.recalled == after.stops.count(id, number)
  })

  tx.guard_rule("a partial recall says how many codes it stopped", is_counted)

  none_stopped =
    redemptions.all_changes(before.redemptions, (key, _, _) => before.stopped_by(key) is none)
  kept_none_stopped = tx.keeps_rule("a stopped code is never redeemed", none_stopped)
  proved require kept_none_stopped

  as_many = batches.all_changes(before.batches, (id, old_row, new_row) => match (old_row, new_row) {
    (some(was), some(new)) => new.replaces == was.replaces
    (none, some(new)) => new.replaces is not some(origin) or after.is_latest_for(origin, id, new)
    (_, none) => true
  })

  kept_as_many =
    tx.keeps_rule("a replacement asks for as many codes as its partial recall stopped", as_many)
  proved require kept_as_many

  one_at_a_time = partial_recalls.all_changes(before.partial_recalls, (_, old_row, _) => {
    old_row?.replacement is not some(id)
      or (before.batches.get(id) is some(last) and is_abandoned(last.status))
  })

  kept_one_at_a_time =
    tx.keeps_rule("only a failed or discarded replacement gives way to another", one_at_a_time)
  proved require kept_one_at_a_time

  // These are only proved.
  if not tx.skips_proof {
    proved require if before.keeps_places_apart() { after.keeps_places_apart() }
    proved require if before.stops_only_issued() { after.stops_only_issued() }
    proved require if before.tracks_replacements() { after.tracks_replacements() }

    // A stopped code stays as it is, so it's never redeemed, or freed to be issued again.
    proved require every key: Text {
      if before.stops_only_issued() and before.stopped_by(key) is not none {
        after.stopped_by(key) == before.stopped_by(key)
          and after.codes.row(key) == before.codes.row(key)
          and redemptions.row(key) == before.redemptions.row(key)
      }
    }
  }
}

spec fn State.stops_only_issued(self) -> Bool {
  every key: (Text, Int) {
    if @stops.blocks.row(key) is not none { @is_issued(key.0) }
  }
}

pub spec fn State.is_issued(self, id: Text) -> Bool {
  @batches.row(id)?.status is some(:accepted | :recalled)
}

// A replacement that's still alive is its partial recall's latest, and has the right size once it's
// whole.
pub spec fn State.tracks_replacements(self) -> Bool {
  every id: Text {
    if @batches.row(id) is some(row)
        and row.replaces is some(origin)
        and not is_abandoned(row.status) {
      @is_latest_for(origin, id, row) and (row.status is :filling or row.size == row.requested)
    }
  }
}

pub proof fn a_new_store_has_no_stray_stop_or_replacement() {
  claim State {}.stops_only_issued() and State {}.tracks_replacements()
}

// What that's for: only one replacement is ever issued, with as many codes as were stopped.
pub proof fn one_replacement_is_issued(state: State, origin: Origin, id: Text, other: Text) {
  require state.tracks_replacements()
  require state.is_issued(id), state.batches.row(id)?.replaces == origin
  claim state.batches.row(id)?.size
    == state.partial_recalls.row((origin.batch_id, origin.number))?.recalled
  claim if state.is_issued(other) and state.batches.row(other)?.replaces == origin { other == id }
}

fn is_new_recall(before: State, after: State, key: (Text, Int)) -> Bool {
  after.partial_recalls.has(key) and not before.partial_recalls.has(key)
}

// Whether the partial recall names this batch as its replacement, and stopped as many as it asks
// for.
fn State.is_latest_for(self, origin: Origin, id: Str, row: Batch) -> Bool {
  @partial_recalls.get((origin.batch_id, origin.number)) is some(recall)
    and recall.replacement == id
    and row.source is :pattern(_)
    and row.requested == recall.recalled
}
