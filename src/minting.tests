import server/saved_state
import ./batch { Quantity, Refusal, max_quantity }
import ./decisions
import ./slips { edit_distance }
import ./state { Clash }
import ./submitting { Submission, queue_list, queue_pattern }
import ./upload

const now = Moment.epoch()

// Works through the queue, and holds each round to the store's rules. Returns the number of rounds.
fn finish(edit state: State) -> Int {
  var rounds = 0
  while state.queue.turns.all().keys().first() is some(place) {
    before = copy state
    var tx = saved_state.fake_tx("", now)
    take_turn(edit state, edit tx, place)
    saved_state.run_rules(before, state, edit tx)
    expect tx.broken_rule is none
    rounds += 1
  }

  rounds
}

fn submission(id: Str) -> Submission { Submission { id, name: "Spring", by: "mark", at: now } }

fn generate(edit state: State, id: Str, source: Pattern, quantity: Quantity) -> Batch {
  queue_pattern(edit state, submission(id), source, quantity)
  _ = finish(edit state)
  state.batches.get(id) else panic("it was submitted")
}

test "a batch has exactly the number asked for, on either side of a round's size" {
  var state = State {}
  quantity = each(1, 499, 500, 501, 1_001)
  made = generate(edit state, "a", "SAVE-****", quantity)
  expect made.status is :staged and made.size == quantity and state.codes.size() == quantity
}

test "codes keep apart within a batch and between batches, even in a tight pattern" {
  var state = State {}
  for id, source in ["####", "###", "1###"] {
    expect generate(edit state, "{id}", source, 15).status is :staged
  }

  keys = state.codes.all().keys()
  for at, key in keys {
    expect keys[..at].all(other => edit_distance(key, other) >= 2)
  }
}

test "no drawn code has a blocked word" {
  var state = State {}
  state.blocked.add("50", "so")
  expect generate(edit state, "a", "##-##-##", 300).status is :staged
  expect state.codes.all().values().all(made => not made.printed.replace("-", "").contains("50"))
}

test "a pattern that runs out of room fails, and frees its codes for the next batch" {
  var state = State {}
  queue_pattern(edit state, submission("a"), "####", 1_000)
  expect generate(edit state, "b", "####", 300).status is :staged
  expect state.batches.get("a") is some(Batch { status: :failed(:too_crowded), size: 0, .. })
  expect state.codes.size() == 300
}

// Whether it fails within as many rounds as the largest batch takes when every try gives a code.
fn gives_up_soon(edit state: State, source: Pattern, quantity: Quantity) -> Bool {
  queue_pattern(edit state, submission("hopeless"), source, quantity)
  var tx = saved_state.fake_tx("", now)
  for _ in 0..max_quantity / round_size {
    take_turn(edit state, edit tx, 0)
    if state.batch("hopeless").status is :failed(:too_crowded) { return true }
  }

  false
}

test "a pattern with room for half of the largest batch gives up before a roomy one would finish" {
  set_time_limit(120s)
  var state = State {}
  expect gives_up_soon(edit state, "BLACK-FRIDAY-NEWSLETTER-2027-######", 100_000)
}

// These have room for about 50,000, 50,000, 65,000 and 82,000 codes.
test "a large batch that's well past its pattern's room gives up soon, whatever the pattern" {
  set_time_limit(120s)
  var state = State {}
  (source, quantity) =
    each(("######", 75_000), ("@@@@#", 80_000), ("***##", 90_000), ("@#####", 100_000))
  expect gives_up_soon(edit state, source, quantity)
}

test "a large batch gives up soon if its room has gone to another batch, or to blocked words" {
  set_time_limit(120s)
  var state = State {}
  if each(false, true) {
    expect generate(edit state, "a", "######", 25_000).status is :staged
  } else {
    for digit in ["7", "9"] { state.blocked.add(digit, digit) }
  }

  expect gives_up_soon(edit state, "######", 45_000)
}

test "a batch that takes nine tenths of its pattern's room is staged" {
  set_time_limit(8m)
  var state = State {}
  expect generate(edit state, "a", "######", 45_000).status is :staged
}

test "a quantity that takes most of a small pattern's room is staged" {
  var state = State {}
  (source, quantity) = each(("GO-#####", 5_000), ("QQ-##", 5), ("Q-#", 1))
  expect generate(edit state, "a", source, quantity).status is :staged
}

fn send_list(edit state: State, id: Str, text: Str) {
  queue_list(edit state, submission(id), upload.read_lines(text))
}

fn refusals(state: State, id: Str) -> List<(Int, Refusal)> {
  state.rejections.all().under(id).to_list().map((((_, line), row)) => (line, row.reason))
}

test "a list's bad lines are left out, each with its reason" {
  var state = State {}
  state.blocked.add("DARN", "darn")
  send_list(edit state, "a", "BOLD-42\n8o1d 42\nBOLD-43\nBOLD-24\nBOLD-4\n\nX-DAR-N\n50%\nbold-77")
  _ = finish(edit state)
  expect state.codes.all().values().map(row => row.printed) == ["BOLD-42", "bold-77"]
  expect refusals(state, "a") == [
    (2, :duplicate),
    (3, :too_close),
    (4, :too_close),
    (5, :too_close),
    (7, :blocked_word),
    (8, :malformed),
  ]
}

fn clashes(state: State, id: Str) -> List<Clash?> {
  state.rejections.all().under(id).values().map(row => row.clash)
}

test "a line clashes with the first batch's first code, whichever slips lead to the others" {
  // Each is a different kind of slip from ACDEFG, and none is a slip from another.
  near: List<Text> = ["xcd-efg", "adc-efg", "acd-exfg", "acd-ef"]
  (start, split) = (each(0..4), each(1..4))
  codes = near[start..] + near[..start]
  var state = State {}
  send_list(edit state, "a", (["WELCOME"] + codes[..split]).join("\n"))
  send_list(edit state, "b", codes[split..].join("\n"))
  send_list(edit state, "c", "ACDEFG")
  _ = finish(edit state)
  expect state.codes.size() == 5
  expect clashes(state, "c") == [some(Clash { batch_id: "a", printed: codes[0] })]
}

test "a line clashes with one from an earlier round, and never with a later or a rejected one" {
  var state = State {}
  filler = List.filled_by(500, n => "{n.zero_pad(4)}X{n.zero_pad(4)}").join("\n")
  send_list(edit state, "a", "Acd-11\n{filler}\nACD-13\nACD-33\nacd 13")
  _ = finish(edit state)
  first = Clash { batch_id: "a", printed: "Acd-11" }
  expect clashes(state, "a") == [some(first), some(first)]
}

test "a long list is screened to its end, and the earlier of two lists gets a code they share" {
  var state = State {}
  count = each(500, 501, 1_001)
  text = List.filled_by(count, n => "{n.zero_pad(4)}X{n.zero_pad(4)}").join("\n")
  send_list(edit state, "b", text)
  send_list(edit state, "a", text)
  _ = finish(edit state)
  expect state.batches.get("b") is some(first) and first.status is :staged and first.size == count
  expect state.batches.get("a")?.status is some(:failed(:nothing_usable))
  expect refusals(state, "a").size == count and state.uploads.size() == 0
}

test "a list that's discarded at any point frees its codes before it's sent again" {
  var state = State {}, tx = saved_state.fake_tx("", now)
  text = List.filled_by(1_001, n => "{n.zero_pad(4)}X{n.zero_pad(4)}").join("\n")
  send_list(edit state, "a", text)
  for _ in 0..each(0..=3) { take_turn(edit state, edit tx, 0) }

  decisions.discard(edit state, "a", "mona", now)
  send_list(edit state, "b", text)
  _ = finish(edit state)
  expect state.batches.get("a")?.size == 0 and state.batches.get("b")?.size == 1_001
  expect state.uploads.size() == 0
}

test "a discarded batch keeps no code from a list that was already waiting" {
  var state = State {}
  send_list(edit state, "a", "WELCOME\nAUTUMN\nSPRNIG")
  _ = finish(edit state)
  send_list(edit state, "b", "WELCOME\nAUTUMN\nSPRING")
  decisions.discard(edit state, "a", "mona", now)
  _ = finish(edit state)
  expect refusals(state, "b") == [] and state.batch("b").size == 3
}

test "discarding a batch from anywhere in the queue leaves the others their turns" {
  var state = State {}
  for id in 0..3 { queue_pattern(edit state, submission("{id}"), "******", 1) }

  gone = each(0..3)
  decisions.discard(edit state, "{gone}", "mona", now)
  expect finish(edit state) == 3
  for id in 0..3 {
    expect state.batch("{id}").status == if id == gone { :discarded } else { :staged }
  }
}
