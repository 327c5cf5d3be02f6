// The stored data, and the rules that every change to it has to pass.
part list_rules, recall_rules

import server/saved_state { Tx }
import server/store
import ./batch {
  Batch, Event, Origin, Quantity, Refusal, can_move, is_abandoned, is_decision, is_whole,
}
import ./blocked
import ./code { folded, in_alphabet }
import ./queue { Queue }
import ./slips { one_slip_apart }
import ./stops { Stops, block_size }
import ./upload { Line }

pub type Role = marketer | manager | checkout

// The server library's own rank for whoever manages accounts. Everyone else has rank 0.
pub const admin_rank = 1

// `to_free` has the abandoned batches that still have codes, by their ids.
pub data BatchIndexes { to_free: store.Index<Text> }

pub BatchIndexes is store.Indexes<Text, Batch> {
  fn add_keys(edit self, id: Text, row: Batch) {
    if is_abandoned(row.status) and row.size > 0 { @to_free.add(id) }
  }
}

// `position` is its place in its batch, counting from 0.
pub data Code { printed: Text, batch_id: Text, position: Size }
pub data CodeIndexes { place: store.Index<(Text, Int)> }

pub CodeIndexes is store.Indexes<Text, Code> {
  fn add_keys(edit self, _key: Text, row: Code) { @place.add((row.batch_id, row.position)) }
}

// The code that a line ran into. It's a copy, since an abandoned batch's codes are freed.
pub data Clash { batch_id: Text, printed: Text }

// Only a duplicate or a line that's too close has a clash, and earlier builds saved none.
pub data Rejection { text: Text, reason: Refusal, clash: Clash? = none }

pub data Redemption { batch_id: Text, order: Text, by: Text, at: Moment }
pub data RedemptionIndexes { batch: store.Index<Text> }

pub RedemptionIndexes is store.Indexes<Text, Redemption> {
  fn add_keys(edit self, _key: Text, row: Redemption) { @batch.add(row.batch_id) }
}

// The counts are of the codes that it named: those it stopped, found used and found stopped.
pub data PartialRecall {
  id: Text,
  reason: Text,
  by: Text,
  at: Moment,
  recalled: Quantity,
  redeemed: Size,
  already_recalled: Size,
  replacement: Text? = none,  // the id of the latest batch that was submitted in their place
}

// `stopped` adds up the codes that each batch's partial recalls have stopped.
pub data PartialRecallIndexes { id: store.Index<Text>, stopped: store.Index<Text> }

pub PartialRecallIndexes is store.Indexes<(Text, Int), PartialRecall> {
  fn add_keys(edit self, key: (Text, Int), row: PartialRecall) {
    @id.add_unique(row.id)
    @stopped.add_amount(key.0, row.recalled)
  }
}

// An idempotency key that the library wouldn't keep (saving.stet).
pub data SpareKey { request_hash: [u8; 32], reply: Text, expires: Moment }
pub data SpareKeyIndexes { expires: store.Due }

pub SpareKeyIndexes is store.Indexes<(Text, Text), SpareKey> {
  fn add_keys(edit self, _id: (Text, Text), row: SpareKey) { @expires.add(row.expires) }
}

pub type State {
  pub roles: store.Table<Text, Role> = store.Table(),  // by member id
  pub blocked: blocked.Words = blocked.Words(),
  pub batches: store.Table<Text, Batch, store.InMemory, BatchIndexes> = store.Table(),
  pub codes: store.Table<Text, Code, store.InMemory, CodeIndexes> = store.Table(),  // by key
  pub redemptions: store.Table<Text, Redemption, store.InMemory, RedemptionIndexes> = store.Table(),
  pub queue: Queue = Queue(),

  // The parts of lists that are still to be screened, by batch and the number of codes before them.
  pub uploads: store.Table<(Text, Int), List<Line>> = store.Table(),
  pub rejections: store.Table<(Text, Int), Rejection> = store.Table(),  // by batch and line number

  // By batch and number. Each batch's are numbered from 1, in the order that they were made.
  pub partial_recalls: store.Table<(
    Text,
    Int,
  ), PartialRecall, store.InMemory, PartialRecallIndexes> = store.Table(),
  pub stops: Stops = Stops(),

  // Room that's been claimed for the recall or discard that's being saved (saving.stet).
  pub padding: store.Table<Int, Text> = store.Table(),

  // By member id and key.
  pub spare_keys: store.Table<(Text, Text), SpareKey, store.InMemory, SpareKeyIndexes> =
    store.Table(),
}

pub State is store.Tables

pub const database = saved_state.Database<State>.new()

// Returns the batch for an id that's stored in another row.
pub fn State.batch(self, id: Str) -> Batch {
  @batches.get(id) else panic("batches are never removed")
}

// Returns the id of an abandoned batch that still has codes, if there is one.
pub fn State.next_to_free(self) -> Text? {
  claim if result is some(id) {
    @batches.row(id) is some(found) and is_abandoned(found.status)
  }

  @batches.all_by(it => it.to_free).limit(1).keys().first()
}

// The keys of a batch's codes from one position through another, in the batch's order. Ask for at
// most `part_size` at once.
pub fn State.keys_between(self, batch_id: Str, first: Size, last: Size) -> List<Text> {
  claim every key: Text {
    result.has(key)
      == (@codes.row(key) is some(row)
        and row.batch_id == batch_id
        and first <= row.position <= last)
  }

  @codes.all_by(it => it.place).from((batch_id, first)).before((batch_id, last + 1)).keys()
}

// When memory is nearly full a request may use only about 1 MB, so none can hold a whole batch.
pub const part_size = 500

// Returns the number of its batch's partial recall that stopped the code, if one did.
pub fn State.stopped_by(self, key: Str) -> Int? {
  row = try @codes.get(key)
  @stops.at(row.batch_id, row.position)
}

pub fn State.partial_recall(self, batch_id: Str, number: Int) -> PartialRecall {
  @partial_recalls.get((batch_id, number)) else panic("partial recalls are never removed")
}

pub spec fn State.is_clear_of_words(self, id: Text) -> Bool {
  every key: Text {
    if @codes.row(key)?.batch_id == id { @blocked.are_absent_from(key.bytes) }
  }
}

// What that's for: no blocked word is printed, whatever its case, hyphens and lookalikes.
pub proof fn a_clear_batch_prints_no_word(
  state: State,
  id: Text,
  key: Text,
  word: Text,
  head: [u8],
  part: [u8],
  tail: [u8],
) {
  require state.keeps_codes_apart(), state.is_clear_of_words(id)
  require state.codes.row(key) is some(row)
    and row.batch_id == id
    and row.printed.bytes == head + part + tail
  claim if code.key_of(word) is some(word_key) and state.blocked.by_key.row(word_key) is not none {
    folded(part) != folded(word.bytes)
  }

  blocked.middle_is_a_part(folded(head), folded(part), folded(tail))
}

// Every code is stored under its own key, and no two keys are one slip apart.
pub spec fn State.keeps_codes_apart(self) -> Bool {
  every key: Text {
    if @codes.row(key) is some(row) {
      key.bytes == folded(row.printed.bytes) and in_alphabet(key.bytes) and @has_none_near(key)
    }
  }
}

pub spec fn State.has_none_near(self, key: Text) -> Bool {
  every other: Text {
    if @codes.row(other) is not none { not one_slip_apart(key.bytes, other.bytes) }
  }
}

pub proof fn a_new_store_keeps_codes_apart() { claim State {}.keeps_codes_apart() }

// What that's for: if a customer slips in typing their code, and a code is found, it's their own.
pub proof fn a_slip_finds_no_other_code(state: State, mine: Text, typed: Text, found: Text) {
  require state.keeps_codes_apart()
  require state.codes.row(mine) is some(row) and one_slip_apart(row.printed.bytes, typed.bytes)
  claim if code.key_of_typed(typed) == found and state.codes.row(found) is not none {
    found == mine
  }

  if state.codes.row(mine) is some(row) {
    slips.typing_adds_no_slip(row.printed.bytes, typed.bytes)
  }
}

// The spec's own rule, about the codes as they're printed.
pub proof fn no_printed_codes_are_a_slip_apart(state: State, a: Text, b: Text) {
  require state.keeps_codes_apart(), a != b
  claim if state.codes.row(a) is some(first) and state.codes.row(b) is some(second) {
    first.printed != second.printed
      and not one_slip_apart(first.printed.bytes, second.printed.bytes)
  }

  first = state.codes.row(a) else return
  second = state.codes.row(b) else return
  if one_slip_apart(first.printed.bytes, second.printed.bytes) {
    slips.folding_adds_no_slip(first.printed.bytes, second.printed.bytes)
  }
}

// No two of a batch's codes have the same position, so stopping a position stops just one code.
pub spec fn State.keeps_places_apart(self) -> Bool {
  every key: Text {
    if @codes.row(key) is some(row) {
      @batches.row(row.batch_id) is some(owner)
        and (row.position < owner.size or is_abandoned(owner.status))
        and every other: Text {
          if @codes.row(other) is some(twin)
              and twin.batch_id == row.batch_id
              and twin.position == row.position {
            other == key
          }
        }
    }
  }
}

pub proof fn a_new_store_keeps_places_apart() { claim State {}.keeps_places_apart() }

// A batch that has codes to gain or to free has a turn, and a finished one has none.
pub spec fn State.gives_turns(self) -> Bool {
  @queue.is_in_order() and every id: Text {
    match @batches.row(id)?.status {
      some(:filling) => @queue.has(id)
      some(:discarded | :failed(_)) => @queue.has(id) or @batches.row(id)?.size == 0
      some(:staged | :accepted | :recalled) | none => not @queue.has(id)
    }
  }
}

pub proof fn a_new_store_gives_turns() { claim State {}.gives_turns() }

pub State is saved_state.Stored {
  keeps_members = true

  fn rules(before: State, after: State, edit tx: Tx) {
    // A new table won't compile until it's listed here.
    State {
      roles,
      blocked: words,
      batches,
      codes,
      redemptions,
      queue: _,
      uploads: _,
      rejections: _,
      partial_recalls: _,
      stops: _,
      padding: _,
      spare_keys: _,
    } = after

    by_admin = roles.all_changes(before.roles, (_, _, _) => tx.role >= admin_rank)
    tx.guard_rule("only an admin gives or takes a role", by_admin)

    role = before.roles.get(tx.user_id)
    is_manager = role is some(:manager)
    words_by_manager = words.by_key.all_changes(before.blocked.by_key, (_, _, _) => is_manager)
    kept_words_by_manager =
      tx.keeps_rule("only a manager changes the blocked words", words_by_manager)
    proved require kept_words_by_manager

    words_keyed = words.by_key.all_changes(before.blocked.by_key, (key, _, new_row) => {
      new_row is not some(word) or code.key_of(word) == key
    })

    kept_words_keyed = tx.keeps_rule("a blocked word is stored under its own key", words_keyed)
    proved require kept_words_keyed

    in_order = batches.all_changes(
      before.batches,
      (_, old_row, new_row) => match (old_row, new_row) {
        (none, some(new)) => new.status is :filling
        (some(was), some(new)) => was.status == new.status or can_move(was.status, new.status)
        (_, none) => false
      },
    )

    kept_in_order = tx.keeps_rule("a batch only moves forward, and is never removed", in_order)
    proved require kept_in_order

    decided_by_manager = batches.all_changes(before.batches, (_, old_row, new_row) => {
      is_decided =
        new_row is some(new) and is_decision(new.status) and old_row?.status != new.status
      is_manager or not is_decided
    })

    kept_decided_by_manager =
      tx.keeps_rule("only a manager decides about a batch", decided_by_manager)
    proved require kept_decided_by_manager

    by_marketer = batches.all_changes(before.batches, (_, old_row, _) => {
      old_row is not none or role is some(:marketer | :manager)
    })

    kept_by_marketer = tx.keeps_rule("only a marketer or a manager submits a batch", by_marketer)
    proved require kept_by_marketer

    request_stays = batches.all_changes(before.batches, (_, old_row, new_row) => {
      old_row is not some(was)
        or (new_row?.source == was.source and new_row?.requested == was.requested)
    })

    kept_request_stays = tx.keeps_rule("what a batch asks for never changes", request_stays)
    proved require kept_request_stays

    user_name = tx.members.get(tx.user_id)?.name
    is_recorded = batches.all_changes(before.batches, (_, old_row, new_row) => {
      new = new_row else return true
      var history: List<Event> = old_row?.history else []
      if old_row?.status != new.status {
        by = if new.status is :staged | :failed(_) { none } else { user_name }
        history.push(Event { status: new.status, by, at: tx.now })
      }

      new.history == history
    })

    kept_is_recorded =
      tx.keeps_rule("a batch's history has each move, with who made it and when", is_recorded)
    proved require kept_is_recorded

    is_exact = batches.all_changes(
      before.batches,
      (_, old_row, new_row) => match (old_row, new_row) {
        (some(was), some(new)) if is_whole(new.status) => if is_whole(was.status) {
          new.size == was.size
        } else {
          new.size == new.requested
            or (new.source is :list and new.size + new.rejected == new.requested)
        }
        _ => true
      },
    )

    kept_is_exact = tx.keeps_rule("a finished batch has all that was asked for", is_exact)
    proved require kept_is_exact

    sizes_match = codes.totals_match(
      before.codes,
      key: row => row.batch_id,
      amount: _ => 1,
      totals: batches,
      totals_before: before.batches,
      total: row => row.size,
    )

    kept_sizes_match = tx.keeps_rule("a batch's size is its number of codes", sizes_match)
    proved require kept_sizes_match

    codes_stay = codes.all_changes(before.codes, (_, old_row, new_row) => match (old_row, new_row) {
      (none, some(new)) => before.batches.get(new.batch_id)?.status is some(:filling)
      (some(was), none) => batches.get(was.batch_id) is some(owner) and is_abandoned(owner.status)
      _ => false
    })

    kept_codes_stay =
      tx.keeps_rule("codes join only a filling batch, and leave only an abandoned one", codes_stay)
    proved require kept_codes_stay

    // This says what must never happen without the tables in batch.stet, in case one is wrong.
    none_freed = codes.all_old_rows(before.codes, row => {
      before.batches.get(row.batch_id)?.status is not some(:accepted | :recalled)
    })

    none_reopened = batches.all_changes(before.batches, (_, was, new) => match was?.status {
      some(:accepted) => new?.status is some(:accepted | :recalled)
      some(:recalled) => new?.status is some(:recalled)
      _ => true
    })

    issued_for_good = none_freed and none_reopened
    kept_issued_for_good =
      tx.keeps_rule("an issued code is never freed, nor a recall undone", issued_for_good)
    proved require kept_issued_for_good

    // This one is only proved. To test it here too would double the time that minting takes.
    if not tx.skips_proof {
      proved require if before.keeps_codes_apart() { after.keeps_codes_apart() }
    }

    // So is this, which would take seconds to test on a large batch.
    if not tx.skips_proof {
      proved require every id: Text {
        if batches.row(id)?.status is some(:accepted)
            and before.batches.row(id)?.status is not some(:accepted) {
          after.is_clear_of_words(id)
        }
      }
    }

    only_issued = redemptions.all_changes(before.redemptions, (key, _, row) => {
      row is not some(new)
        or (before.codes.get(key)?.batch_id == new.batch_id
          and before.batches.get(new.batch_id)?.status is some(:accepted))
    })

    kept_only_issued = tx.keeps_rule("only an accepted batch's codes are redeemed", only_issued)
    proved require kept_only_issued

    by_checkout =
      redemptions.all_changes(before.redemptions, (_, _, _) => role is some(:checkout | :manager))
    kept_by_checkout = tx.keeps_rule("only checkout or a manager redeems a code", by_checkout)
    proved require kept_by_checkout

    is_signed = redemptions.all_changes(before.redemptions, (_, old_row, new_row) => {
      old_row is not none or (new_row?.by == user_name and new_row?.at == tx.now)
    })

    kept_is_signed = tx.keeps_rule("a redemption says who made it and when", is_signed)
    proved require kept_is_signed

    history_stays = redemptions.all_old_rows(before.redemptions, _ => false)
    kept_history_stays = tx.keeps_rule("a redemption is never changed or removed", history_stays)
    proved require kept_history_stays

    if not tx.skips_proof {
      proved require if before.gives_turns() { after.gives_turns() }
    }

    list_rules(before, after, edit tx)
    recall_rules(before, after, edit tx)
  }
}
