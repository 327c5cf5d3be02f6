// These tests break each rule in `State.rules` on purpose. The routes never do, so nothing else
// would notice if a rule were weakened.
import server/members

const now = Moment.epoch()

// Returns the name of the rule that `user` would break by this edit, or "" if there's none. They
// get an account, with the role that `start` has under their name. A job's `user` is "".
fn broken_rule(start: State, user: Str, make_edit: fn(edit State)) -> Text {
  var before = copy start, tx = saved_state.fake_tx("", now)
  if start.roles.get(user) is some(role) {
    id = members.add_account(edit tx, user, members.no_password(), database).id
    accounts = copy tx.members
    tx = saved_state.fake_tx(id, now)
    tx.members = accounts
    before.roles.put(id, role)
  }

  var after = copy before
  make_edit(edit after)
  saved_state.run_rules(before, after, edit tx)
  if tx.broken_rule is some(rule) { "{rule.text()}" } else { "" }
}

fn with_staff() -> State {
  var state = State {}
  state.roles.put("mona", :manager)
  state.roles.put("mark", :marketer)
  state.roles.put("till", :checkout)
  state
}

test "nobody makes themselves a manager" {
  expect broken_rule(with_staff(), "mark", state => state.roles.put("mark", :manager))
    == "only an admin gives or takes a role"
}

test "only a manager changes the blocked words" {
  expect broken_rule(with_staff(), "mona", state => state.blocked.add("DARN", "darn")) == ""
  expect broken_rule(with_staff(), "mark", state => state.blocked.add("DARN", "darn"))
    == "only a manager changes the blocked words"
}

test "a blocked word is stored under its own key" {
  expect broken_rule(with_staff(), "mona", state => state.blocked.add("5108", "slob")) == ""
  expect broken_rule(with_staff(), "mona", state => state.blocked.add("SLOB", "slob"))
    == "a blocked word is stored under its own key"
}

// Batch "a" asked for one code, and has it. That's ACDE.
fn with_batch(status: batch.Status) -> State {
  var state = with_staff()
  state.batches.put("a", Batch { name: "A", source: :list, requested: 1, status, history: [] })
  state.add_code("ACDE")
  state
}

fn State.add_code(edit self, key: Str) {
  @codes.put(key, Code { printed: key, batch_id: "a", position: 0 })
  _ = @batches.update("a", row => { row.size += 1 })
}

fn State.remove_code(edit self, key: Str) {
  @codes.remove(key)
  _ = @batches.update("a", row => { row.size -= 1 })
}

fn State.set_status(edit self, status: batch.Status, by: Text? = "mona", at: Moment = now) {
  _ = @batches.update("a", row => {
    row.status = status
    row.history.push(Event { status, by, at })
  })
}

fn State.replace_code(edit self) {
  @remove_code("ACDE")
  @add_code("WXYY")
}

test "a batch only moves forward" {
  rule = "a batch only moves forward, and is never removed"
  expect broken_rule(with_batch(:filling), "", state => state.set_status(:staged, by: none)) == ""
  expect broken_rule(with_batch(:staged), "", state => state.set_status(:filling)) == rule
  expect broken_rule(with_batch(:staged), "", state => state.batches.remove("a")) == rule
}

test "only a manager decides about a batch" {
  decision: batch.Status = each(:accepted, :discarded)
  expect broken_rule(with_batch(:staged), "mona", state => state.set_status(decision)) == ""
  expect broken_rule(
    with_batch(:staged),
    each("mark", "till", ""),
    state => state.set_status(decision),
  ) == "only a manager decides about a batch"
}

test "a batch can't be staged with the wrong number of codes" {
  expect broken_rule(with_batch(:filling), "", state => {
    state.add_code("WXYY")
    state.set_status(:staged, by: none)
  }) == "a finished batch has all that was asked for"

  expect broken_rule(with_batch(:filling), "", state => state.codes.remove("ACDE"))
    == "a batch's size is its number of codes"
}

test "a batch can't ask for a different number later" {
  expect broken_rule(with_batch(:filling), "", state => {
    _ = state.batches.update("a", row => { row.requested = 2 })
  }) == "what a batch asks for never changes"
}

test "a batch's codes stay as they are unless it's abandoned" {
  expect broken_rule(with_batch(:failed(:too_crowded)), "", state => state.remove_code("ACDE"))
    == ""
  expect broken_rule(with_batch(:staged), "", state => state.replace_code())
    == "codes join only a filling batch, and leave only an abandoned one"
}

fn State.redeem(edit self, key: Str, order: Str, at: Moment = now) {
  @redemptions.put(key, Redemption { batch_id: "a", order, by: "till", at })
}

test "only an accepted batch's codes are redeemed" {
  rule = "only an accepted batch's codes are redeemed"
  status: batch.Status = each(:filling, :staged, :recalled, :discarded)
  expect broken_rule(with_batch(:accepted), "till", state => state.redeem("ACDE", "1")) == ""
  expect broken_rule(with_batch(:accepted), "till", state => state.redeem("WXYY", "1")) == rule
  expect broken_rule(with_batch(status), "till", state => state.redeem("ACDE", "1")) == rule
}

test "a redemption is never changed or removed" {
  rule = "a redemption is never changed or removed"
  var used = with_batch(:accepted)
  used.redeem("ACDE", "1")
  expect broken_rule(used, "till", state => state.redeem("ACDE", "2")) == rule
  expect broken_rule(used, "mona", state => state.redemptions.remove("ACDE")) == rule
}

test "a recall is a manager's, and is final" {
  expect broken_rule(with_batch(:accepted), "mona", state => state.set_status(:recalled)) == ""
  expect broken_rule(with_batch(:accepted), "mark", state => state.set_status(:recalled))
    == "only a manager decides about a batch"

  status: batch.Status = each(:filling, :staged, :accepted, :discarded)
  expect broken_rule(with_batch(:recalled), "mona", state => state.set_status(status))
    == "a batch only moves forward, and is never removed"

  expect broken_rule(with_batch(:recalled), "mona", state => state.replace_code())
    == "codes join only a filling batch, and leave only an abandoned one"
}

test "only a marketer or a manager submits a batch" {
  user = each("mona", "mark", "till", "")
  history: List<Event> = [Event { status: :filling, by: user, at: now }]
  expect broken_rule(with_staff(), user, state => {
    state.batches.put("a", Batch { name: "A", source: :pattern("****"), requested: 1, history })
  }) == if user is "mona" | "mark" { "" } else { "only a marketer or a manager submits a batch" }
}

test "only checkout or a manager redeems a code" {
  expect broken_rule(with_batch(:accepted), each("mark", ""), state => state.redeem("ACDE", "1"))
    == "only checkout or a manager redeems a code"
}

const history_rule = "a batch's history has each move, with who made it and when"

test "a move is recorded under its maker's name, at the time that it's made" {
  staged = with_batch(:staged)
  other: Text? = each(some("mark"), none)
  expect broken_rule(staged, "mona", state => state.set_status(:accepted, by: other))
    == history_rule
  expect broken_rule(staged, "mona", state => state.set_status(:accepted, at: now - 1ms))
    == history_rule
  expect broken_rule(staged, "mona", state => {
    _ = state.batches.update("a", row => { row.status = :accepted })
  }) == history_rule

  expect broken_rule(with_batch(:filling), "", state => state.set_status(:staged)) == history_rule
}

test "nobody rewrites who accepted a batch, even while recalling it" {
  var accepted = with_batch(:staged)
  accepted.set_status(:accepted, by: "admin")
  expect broken_rule(accepted, "mona", state => {
    _ = state.batches.update("a", row => match each(0..3) {
      0 => row.history[0].by = "mona"
      1 => row.history.clear()
      else => row.history.push(Event { status: :accepted, by: "mona", at: now })
    })

    if each(false, true) { state.set_status(:recalled) }
  }) == history_rule
}

test "a redemption says who made it and when" {
  rule = "a redemption says who made it and when"
  expect broken_rule(with_batch(:accepted), "mona", state => state.redeem("ACDE", "1")) == rule
  expect broken_rule(with_batch(:accepted), "till", state => state.redeem("ACDE", "1", now - 1ms))
    == rule
}

// Batch "a" is a list of two lines, neither of which has been screened.
fn with_list() -> State {
  var state = with_staff()
  state.batches.put("a", Batch { name: "A", source: :list, requested: 2, history: [] })
  state.uploads.put(("a", 0), [Line { number: 1, text: "ACDE" }, Line { number: 2, text: "ACDF" }])
  state
}

fn State.reject(edit self, number: Int, text: Str, counted: Size = 1) {
  @rejections.put(("a", number), Rejection { text, reason: :too_close })
  _ = @batches.update("a", row => { row.rejected += counted })
}

// Returns the rule that's broken by keeping the list's first line, and doing this with its second.
fn broken_by_screening(second_line: fn(edit State)) -> Text {
  broken_rule(with_list(), "", state => {
    state.uploads.remove(("a", 0))
    state.add_code("ACDE")
    second_line(edit state)
  })
}

test "each line of a list becomes a code or a rejection" {
  rule = "each line of a list becomes a code or a rejection"
  expect broken_by_screening(state => state.reject(2, "ACDF")) == ""
  expect broken_by_screening(_ => {}) == rule
  expect broken_by_screening(state => state.add_code("WXYY")) == rule
  expect broken_rule(with_list(), "", state => state.uploads.put(("a", each(0, 2)), [])) == rule
}

test "a discarded list's lines needn't be screened" {
  expect broken_rule(with_list(), "mona", state => {
    state.set_status(:discarded)
    state.uploads.remove(("a", 0))
  }) == ""
}

test "a rejection has just the line that was sent" {
  expect broken_rule(with_list(), "", state => state.reject(2, each("ACDE", "ACDF, near ACDE")))
    == "a rejection has just the line that was sent"
}

test "a batch counts its rejections" {
  rule = "each rejected line that's counted has a reason saved"
  expect broken_by_screening(state => state.reject(2, "ACDF", counted: each(0, 2))) == rule
  expect broken_rule(with_list(), "", state => {
    _ = state.batches.update("a", row => { row.rejected = 1 })
  }) == rule
}

test "a rejection is never changed or removed" {
  rule = "a rejection is never changed or removed"
  var screened = with_list()
  screened.reject(2, "ACDF")
  expect broken_rule(screened, "mona", state => state.rejections.remove(("a", 2))) == rule
  expect broken_rule(screened, "mona", state => {
    _ = state.rejections.update(("a", 2), row => { row.reason = :malformed })
  }) == rule
}

// Saves a partial recall of batch "a", which says that it stopped one code.
fn State.add_recall(edit self, number: Int, by: Str = "mona", at: Moment = now) {
  id = "r{number}"
  recall = PartialRecall {
    id,
    reason: "Lost",
    by,
    at,
    recalled: 1,
    redeemed: 0,
    already_recalled: 0,
  }

  @partial_recalls.put(("a", number), recall)
}

// Stops a position of batch "a". ACDE is at 0.
fn State.stop(edit self, position: Size, number: Quantity) {
  @stops.add("a", Set.of([position]), number)
}

fn State.recall_part(edit self, position: Size, number: Quantity, by: Str = "mona") {
  @add_recall(number, by)
  @stop(position, number)
}

fn with_recall() -> State {
  var state = with_batch(:accepted)
  state.recall_part(0, 1)
  state
}

// Submits a batch in place of what the first partial recall stopped.
fn State.add_replacement(edit self, id: Str, by: Str = "mona", requested: Quantity = 1) {
  history: List<Event> = [Event { status: :filling, by, at: now }]
  replaces = Origin { batch_id: "a", number: 1 }
  @batches.put(id, Batch { name: "B", source: :pattern("****"), requested, history, replaces })
  _ = @partial_recalls.update(("a", 1), row => { row.replacement = some(id) })
}

test "only a manager makes or replaces a partial recall" {
  rule = "only a manager makes or replaces a partial recall"
  expect broken_rule(with_recall(), "mona", state => state.recall_part(1, 2)) == ""
  expect broken_rule(with_recall(), "mona", state => state.add_replacement("b")) == ""
  user = each("mark", "till", "")
  expect broken_rule(with_recall(), user, state => state.recall_part(1, 2, by: user)) == rule
  expect broken_rule(with_recall(), "mark", state => state.add_replacement("b", by: "mark")) == rule
}

test "a partial recall says who made it and when, and is never rewritten" {
  expect broken_rule(with_recall(), "mona", state => match each(0..4) {
    0 => state.add_recall(2, by: "admin")
    1 => state.add_recall(2, at: now - 1ms)
    2 => state.partial_recalls.remove(("a", 1))
    else => _ = state.partial_recalls.update(("a", 1), row => { row.recalled = 2 })
  }) == "a partial recall says who made it and when, and is never rewritten"
}

test "only an accepted batch is partly recalled or replaced" {
  rule = "only an accepted batch is partly recalled or replaced"
  var other = with_recall()
  other.set_status(each(:filling, :staged, :recalled, :discarded))
  expect broken_rule(other, "mona", state => state.recall_part(1, 2)) == rule
  expect broken_rule(other, "mona", state => state.add_replacement("b")) == rule
}

test "only a new partial recall of its batch stops a code, for good" {
  rule = "only a new partial recall of its batch stops a code, for good"
  expect broken_rule(with_recall(), "mona", state => state.stop(1, each(1, 2))) == rule
  expect broken_rule(with_recall(), "mona", state => state.recall_part(0, 2)) == rule
  expect broken_rule(with_recall(), "mona", state => {
    state.add_recall(2)
    state.stops.add("b", Set.of<Size>([0]), 2)
  }) == rule
}

test "a partial recall says how many codes it stopped" {
  expect broken_rule(with_recall(), "mona", state => {
    state.add_recall(2)
    for position in 1..=each(0, 2) { state.stop(position * block_size, 2) }
  }) == "a partial recall says how many codes it stopped"
}

test "a stopped code is never redeemed" {
  expect broken_rule(with_recall(), "till", state => state.redeem("ACDE", "1"))
    == "a stopped code is never redeemed"
}

test "a replacement asks for as many codes as its partial recall stopped" {
  rule = "a replacement asks for as many codes as its partial recall stopped"
  expect broken_rule(with_recall(), "mona", state => state.add_replacement("b", requested: 2))
    == rule
  expect broken_rule(with_recall(), "mona", state => {
    state.add_replacement("b")
    state.add_replacement("c")
  }) == rule

  expect broken_rule(with_recall(), "mona", state => {
    _ = state.batches.update("a", row => { row.replaces = Origin { batch_id: "a", number: 1 } })
  }) == rule
}

test "only a failed or discarded replacement gives way to another" {
  rule = "only a failed or discarded replacement gives way to another"
  status: batch.Status =
    each(:filling, :staged, :accepted, :recalled, :discarded, :failed(:too_crowded))
  var replaced = with_recall()
  replaced.add_replacement("b")
  _ = replaced.batches.update("b", row => { row.status = status })
  expect broken_rule(replaced, "mona", state => state.add_replacement("c"))
    == if status is :discarded | :failed(_) { "" } else { rule }
}
