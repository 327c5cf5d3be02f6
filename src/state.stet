// The stored data. Each file in rules/ has one subject's rules, which every change has to pass.
part rules/roles, rules/words, rules/batches, rules/codes
part rules/redemptions, rules/lists, rules/partial_recalls

import server/saved_state { Tx }
import server/store
import ./batch {
  Batch, Event, Origin, Quantity, Refusal, can_move, is_abandoned, is_decision, is_whole,
}
import ./blocked
import ./code { folded, in_alphabet }
import ./queue { Queue }
import ./slips { one_slip_apart }
import ./stops { Stops, block_size }
import ./upload { Line }

pub type Role = marketer | manager | checkout

// The server library's own rank for whoever manages accounts. Everyone else has rank 0.
pub const admin_rank = 1

// `to_free` has the abandoned batches that still have codes, by their ids.
pub data BatchIndexes { to_free: store.Index<Text> }

pub BatchIndexes is store.Indexes<Text, Batch> {
  fn add_keys(edit self, id: Text, row: Batch) {
    if is_abandoned(row.status) and row.size > 0 { @to_free.add(id) }
  }
}

// `position` is its place in its batch, counting from 0.
pub data Code { printed: Text, batch_id: Text, position: Size }
pub data CodeIndexes { place: store.Index<(Text, Int)> }

pub CodeIndexes is store.Indexes<Text, Code> {
  fn add_keys(edit self, _key: Text, row: Code) { @place.add((row.batch_id, row.position)) }
}

// The code that a line ran into. It's a copy, since an abandoned batch's codes are freed.
pub data Clash { batch_id: Text, printed: Text }

// Only a duplicate or a line that's too close has a clash, and earlier builds saved none.
pub data Rejection { text: Text, reason: Refusal, clash: Clash? = none }

pub data Redemption { batch_id: Text, order: Text, by: Text, at: Moment }
pub data RedemptionIndexes { batch: store.Index<Text> }

pub RedemptionIndexes is store.Indexes<Text, Redemption> {
  fn add_keys(edit self, _key: Text, row: Redemption) { @batch.add(row.batch_id) }
}

// The counts are of the codes that it named: those it stopped, found used and found stopped.
pub data PartialRecall {
  id: Text,
  reason: Text,
  by: Text,
  at: Moment,
  recalled: Quantity,
  redeemed: Size,
  already_recalled: Size,
  replacement: Text? = none,  // the id of the latest batch that was submitted in their place
}

// `stopped` adds up the codes that each batch's partial recalls have stopped.
pub data PartialRecallIndexes { id: store.Index<Text>, stopped: store.Index<Text> }

pub PartialRecallIndexes is store.Indexes<(Text, Int), PartialRecall> {
  fn add_keys(edit self, key: (Text, Int), row: PartialRecall) {
    @id.add_unique(row.id)
    @stopped.add_amount(key.0, row.recalled)
  }
}

// An idempotency key that the library wouldn't keep (saving.stet).
pub data SpareKey { request_hash: [u8; 32], reply: Text, expires: Moment }
pub data SpareKeyIndexes { expires: store.Due }

pub SpareKeyIndexes is store.Indexes<(Text, Text), SpareKey> {
  fn add_keys(edit self, _id: (Text, Text), row: SpareKey) { @expires.add(row.expires) }
}

pub type State {
  pub roles: store.Table<Text, Role> = store.Table(),  // by member id
  pub blocked: blocked.Words = blocked.Words(),
  pub batches: store.Table<Text, Batch, store.InMemory, BatchIndexes> = store.Table(),
  pub codes: store.Table<Text, Code, store.InMemory, CodeIndexes> = store.Table(),  // by key
  pub redemptions: store.Table<Text, Redemption, store.InMemory, RedemptionIndexes> = store.Table(),
  pub queue: Queue = Queue(),

  // The parts of lists that are still to be screened, by batch and the number of codes before them.
  pub uploads: store.Table<(Text, Int), List<Line>> = store.Table(),
  pub rejections: store.Table<(Text, Int), Rejection> = store.Table(),  // by batch and line number

  // By batch and number. Each batch's are numbered from 1, in the order that they were made.
  pub partial_recalls: store.Table<(
    Text,
    Int,
  ), PartialRecall, store.InMemory, PartialRecallIndexes> = store.Table(),
  pub stops: Stops = Stops(),

  // Room that's been claimed for the recall or discard that's being saved (saving.stet).
  pub padding: store.Table<Int, Text> = store.Table(),

  // By member id and key.
  pub spare_keys: store.Table<(Text, Text), SpareKey, store.InMemory, SpareKeyIndexes> =
    store.Table(),
}

pub State is store.Tables

pub const database = saved_state.Database<State>.new()

// Returns the batch for an id that's stored in another row.
pub fn State.batch(self, id: Str) -> Batch {
  @batches.get(id) else panic("batches are never removed")
}

// Returns the id of an abandoned batch that still has codes, if there is one.
pub fn State.next_to_free(self) -> Text? {
  claim if result is some(id) {
    @batches.row(id) is some(found) and is_abandoned(found.status)
  }

  @batches.all_by(it => it.to_free).limit(1).keys().first()
}

// The keys of a batch's codes from one position through another, in the batch's order. Ask for at
// most `part_size` at once.
pub fn State.keys_between(self, batch_id: Str, first: Size, last: Size) -> List<Text> {
  claim every key: Text {
    result.has(key)
      == (@codes.row(key) is some(row)
        and row.batch_id == batch_id
        and first <= row.position <= last)
  }

  @codes.all_by(it => it.place).from((batch_id, first)).before((batch_id, last + 1)).keys()
}

// When memory is nearly full a request may use only about 1 MB, so none can hold a whole batch.
pub const part_size = 500

// Returns the number of its batch's partial recall that stopped the code, if one did.
pub fn State.stopped_by(self, key: Str) -> Int? {
  row = try @codes.get(key)
  @stops.at(row.batch_id, row.position)
}

pub fn State.partial_recall(self, batch_id: Str, number: Int) -> PartialRecall {
  @partial_recalls.get((batch_id, number)) else panic("partial recalls are never removed")
}

// The user who is making a change, with the role that they had before it. A job has neither.
data Author { role: Role?, name: Text? }

// A rule is written in one of three ways:
// - `tx.guard_rule(…)` tests it on every change, and saves none that breaks it.
// - `kept_… = tx.keeps_rule(…)` does the same, and the `proved require kept_…` after it has the
//   prover show that no route or job can break it. A `proved require` never runs, so with the call
//   inside it the rule would no longer be tested.
// - A `proved require` under `if not tx.skips_proof` is only proved, and never tested. The `if`
//   leaves out state.tests, which breaks rules on purpose.
pub State is saved_state.Stored {
  keeps_members = true

  fn rules(before: State, after: State, edit tx: Tx) {
    // A new table won't compile until it's listed here, as a reminder to give it rules.
    State {
      roles: _,
      blocked: _,
      batches: _,
      codes: _,
      redemptions: _,
      queue: _,
      uploads: _,
      rejections: _,
      partial_recalls: _,
      stops: _,
      padding: _,
      spare_keys: _,
    } = after

    author = Author { role: before.roles.get(tx.user_id), name: tx.members.get(tx.user_id)?.name }
    role_rules(before, after, edit tx)
    word_rules(before, after, author, edit tx)
    batch_rules(before, after, author, edit tx)
    code_rules(before, after, edit tx)
    redemption_rules(before, after, author, edit tx)
    list_rules(before, after, edit tx)
    partial_recall_rules(before, after, author, edit tx)

    // Keep a `proved require` here. A function hands its helpers' on to its callers, which are the
    // routes and jobs, only if it has one of its own.
    if not tx.skips_proof {
      proved require if before.gives_turns() { after.gives_turns() }
    }
  }
}
