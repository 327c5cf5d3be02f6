// The rules for a batch's status, its history, its size and its turn in the queue.
part of state

inline fn batch_rules(before: State, after: State, author: Author, edit tx: Tx) {
  State { batches, .. } = after

  in_order = batches.all_changes(before.batches, (_, old_row, new_row) => match (old_row, new_row) {
    (none, some(new)) => new.status is :filling
    (some(was), some(new)) => was.status == new.status or can_move(was.status, new.status)
    (_, none) => false
  })

  kept_in_order = tx.keeps_rule("a batch only moves forward, and is never removed", in_order)
  proved require kept_in_order

  decided_by_manager = batches.all_changes(before.batches, (_, old_row, new_row) => {
    is_decided = new_row is some(new) and is_decision(new.status) and old_row?.status != new.status
    author.role is some(:manager) or not is_decided
  })

  kept_decided_by_manager =
    tx.keeps_rule("only a manager decides about a batch", decided_by_manager)
  proved require kept_decided_by_manager

  by_marketer = batches.all_changes(before.batches, (_, old_row, _) => {
    old_row is not none or author.role is some(:marketer | :manager)
  })

  kept_by_marketer = tx.keeps_rule("only a marketer or a manager submits a batch", by_marketer)
  proved require kept_by_marketer

  request_stays = batches.all_changes(before.batches, (_, old_row, new_row) => {
    old_row is not some(was)
      or (new_row?.source == was.source and new_row?.requested == was.requested)
  })

  kept_request_stays = tx.keeps_rule("what a batch asks for never changes", request_stays)
  proved require kept_request_stays

  is_recorded = batches.all_changes(before.batches, (_, old_row, new_row) => {
    new = new_row else return true
    var history: List<Event> = old_row?.history else []
    if old_row?.status != new.status {
      by = if new.status is :staged | :failed(_) { none } else { author.name }
      history.push(Event { status: new.status, by, at: tx.now })
    }

    new.history == history
  })

  kept_is_recorded =
    tx.keeps_rule("a batch's history has each move, with who made it and when", is_recorded)
  proved require kept_is_recorded

  is_exact = batches.all_changes(before.batches, (_, old_row, new_row) => match (old_row, new_row) {
    (some(was), some(new)) if is_whole(new.status) => if is_whole(was.status) {
      new.size == was.size
    } else {
      new.size == new.requested
        or (new.source is :list and new.size + new.rejected == new.requested)
    }
    _ => true
  })

  kept_is_exact = tx.keeps_rule("a finished batch has all that was asked for", is_exact)
  proved require kept_is_exact
}

// A batch that has codes to gain or to free has a turn, and a finished one has none.
pub spec fn State.gives_turns(self) -> Bool {
  @queue.is_in_order() and every id: Text {
    match @batches.row(id)?.status {
      some(:filling) => @queue.has(id)
      some(:discarded | :failed(_)) => @queue.has(id) or @batches.row(id)?.size == 0
      some(:staged | :accepted | :recalled) | none => not @queue.has(id)
    }
  }
}

pub proof fn a_new_store_gives_turns() { claim State {}.gives_turns() }
