// Compares the service's logic with a slow, plain model of the spec, which shares none of its code.
import error
import server/saved_state
import ./decisions
import ./exporting
import ./minting
import ./redeeming
import ./replacing
import ./slips { edit_distance }
import ./state { Clash, State }
import ./stopping { Named, NewRecall, NotInBatch }
import ./submitting { Submission }
import ./upload { Line }

// Codes are made of very few characters, so that they often collide.
type Character = Int where 0 <= it < 6
type Spelling = [Character; 4]
type Which = Int where 0 <= it < 3

fn spell(spelling: Spelling) -> Text {
  spelling.map(character => ["0", "o", "A", "c", "-", ""][character]).join("")
}

// What a scanner or a paste may add on each side of a code.
type Margin = Int where 0 <= it < 6
type Margins = (Margin, Margin)

fn pasted(code: Str, margins: Margins) -> Text {
  spacing: List<Text> = ["", " ", "\t", "\r\n", "\n \t", " ".repeat(40)]
  "{spacing[margins.0]}{code}{spacing[margins.1]}"
}

// Like the server's ids, these sort in the order that they're made.
fn id_of(batch: Int) -> Text { batch.zero_pad(2) }

type Step =
  | send([Spelling; 3])
  | block([Character; 2])
  | accept(Which)
  | discard(Which)
  | recall(Which)
  | recall_part(Which, Which, Which, is_run: Bool, margins: Margins)
  | replace_part(Which, Spelling)
  | redeem(Which, Which, Margins)
  | type_in(Spelling, Margins)

// A replacement's pattern has no placeholders here, so it's like a list of one line.
data ModelBatch {
  lines: List<Text>,
  is_list: Bool = true,
  needed: Int = 1,
  status: Text = "filling",
  codes: List<Text> = [],
  written: List<Text> = [],  // how each of its codes was spelled
  rejections: List<(Int, Clash?)> = [],
}

data ModelRecall { batch: Int, stopped: List<Text>, replacements: List<Int> = [] }

data Model {
  batches: List<ModelBatch> = [],
  words: List<Text> = [],
  used: List<Text> = [],
  recalls: List<ModelRecall> = [],
}

fn plain(text: Str) -> Text { text.upper_ascii().replace("O", "0").replace("-", "") }

fn Model.is_blocked(self, code: Str) -> Bool { @words.any(word => code.contains(word)) }

fn Model.clash_with(self, code: Str) -> Clash? {
  for id, batch in @batches {
    for at, other in batch.codes {
      if edit_distance(code, other) < 2 {
        return Clash { batch_id: id_of(id), printed: batch.written[at] }
      }
    }
  }

  none
}

fn Model.screen(edit self, id: Int) {
  for at, line in copy @batches[id].lines {
    code = plain(line)
    is_allowed = code != "" and not @is_blocked(code)
    clash = if is_allowed { @clash_with(code) } else { none }
    if is_allowed and clash is none {
      @batches[id].codes.push(code)
      @batches[id].written.push(line)
    } else if @batches[id].is_list {
      @batches[id].rejections.push((at + 1, clash))
    }
  }

  edit batch = @batches[id]
  if batch.codes.size < batch.needed { batch.codes.clear() }
  batch.status = if batch.codes.is_empty() { "failed" } else { "staged" }
}

fn Model.move(edit self, id: Int, from: [Str], to: Str) -> Bool {
  if not from.any(status => @batches.get(id)?.status == status) { return false }
  if to == "accepted" and @batches[id].codes.any(code => @is_blocked(code)) { return false }
  @batches[id].status = to
  if to == "discarded" { @batches[id].codes.clear() }
  true
}

fn Model.is_stopped(self, code: Str) -> Bool { @recalls.any(recall => recall.stopped.has(code)) }

fn Model.recall_part(edit self, id: Int, a: Str, b: Str, is_run: Bool) -> Bool {
  if @batches.get(id)?.status != "accepted" { return false }
  codes = @batches[id].codes
  first = codes.find(a) else return false
  last = codes.find(b) else return false
  var stopped = List<Text>()
  for at, code in codes {
    is_named = if is_run { first <= at <= last } else { at == first or at == last }
    if is_named and not @used.has(code) and not @is_stopped(code) { stopped.push(code) }
  }

  if stopped.is_empty() { return false }
  @recalls.push(ModelRecall { batch: id, stopped })
  true
}

fn Model.replace_part(edit self, number: Int, pattern: Str) -> Bool {
  recall = @recalls[number]
  if @batches[recall.batch].status != "accepted" { return false }
  if recall.replacements.any(id => @batches[id].status is not "failed" | "discarded") {
    return false
  }

  @batches.push(ModelBatch { lines: [pattern], is_list: false, needed: recall.stopped.size })
  @recalls[number].replacements.push(@batches.size - 1)
  true
}

fn Model.redeem(edit self, typed: Str) -> Bool {
  code = plain(typed)
  is_issued = @batches.any(batch => batch.status == "accepted" and batch.codes.has(code))
  if not is_issued or @used.has(code) or @is_stopped(code) { return false }
  @used.push(code)
  true
}

const now = Moment.epoch()

fn succeeded(action: fn() fails error.Error) -> Bool {
  action() catch error.Error { status: 404 | 409, .. } { return false }
  true
}

fn take_step(edit state: State, edit model: Model, step: Step) {
  newest = model.batches.size - 1
  match step {
    :send(spellings) => {
      texts = spellings.map(spelling => spell(spelling))
      lines = List.filled_by(texts.size, at => Line { number: at + 1, text: texts[at] })
      submitting.queue_list(
        edit state,
        Submission { id: id_of(newest + 1), name: "A", by: "mark", at: now },
        lines,
      )
      model.batches.push(ModelBatch { lines: texts })
    }
    :block([first, second]) => {
      word = plain(spell([first, second, 2, 5]))
      state.blocked.add(word, word)
      model.words.push(word)
    }
    :accept(age) => {
      checked = decisions.check_words(state, id_of(newest - age))
      expect succeeded(() => decisions.accept(edit state, checked, "mona", now))
        == model.move(newest - age, ["staged"], "accepted")
    }
    :discard(age) => {
      expect succeeded(() => decisions.discard(edit state, id_of(newest - age), "mona", now))
        == model.move(newest - age, ["filling", "staged"], "discarded")
    }
    :recall(age) => {
      expect succeeded(() => decisions.recall_whole(edit state, id_of(newest - age), "mona", now))
        == model.move(newest - age, ["accepted"], "recalled")
    }
    :recall_part(age, first, last, is_run, margins) => {
      id = newest - age
      lines = copy (model.batches.get(id)?.lines else return)
      (a, b) = (lines[first % lines.size], lines[last % lines.size])
      number = model.recalls.size
      new = NewRecall { id: "{number}", batch_id: id_of(id), reason: "Lost", by: "mona", at: now }
      (sent_a, sent_b) = (pasted(a, margins), pasted(b, margins))
      named: Named = if is_run { :run(sent_a, sent_b) } else { :codes([sent_a, sent_b]) }
      expect recalls_part(edit state, new, named)
        == model.recall_part(id, plain(a), plain(b), is_run)
    }
    :replace_part(age, spelling) => {
      number = model.recalls.size - 1 - age
      original = model.recalls.get(number)?.batch else return
      origin = replacing.origin_of(state, id_of(original), "{number}")
      new = Submission { id: id_of(newest + 1), name: "A", by: "mona", at: now, replaces: origin }
      pattern = "{spell(spelling)}A"
      expect succeeded(() => {
        (wanted, quantity) = replacing.appoint(edit state, origin, new.id, pattern)
        submitting.queue_pattern(edit state, new, wanted, quantity)
      }) == model.replace_part(number, pattern)
    }
    :redeem(age, at, margins) => {
      typed = copy (model.batches.get(newest - age)?.codes.get(at) else return)
      expect redeems(edit state, pasted(typed, margins)) == model.redeem(typed)
    }
    :type_in(spelling, margins) => {
      typed = spell(spelling)
      expect redeems(edit state, pasted(typed, margins)) == model.redeem(typed)
    }
  }
}

fn work(edit state: State, edit model: Model) {
  var tx = saved_state.fake_tx("", now)
  while state.queue.turns.all().keys().first() is some(place) {
    minting.take_turn(edit state, edit tx, place)
  }

  for id in 0..model.batches.size {
    if model.batches[id].status == "filling" { model.screen(id) }
    expect state.codes.all_by(it => it.place).under(id_of(id)).keys() == model.batches[id].codes
    expect state.rejections.all().under(id_of(id)).to_list().map(((key, row)) => (key.1, row.clash))
      == model.batches[id].rejections
    if model.batches[id].status == "accepted" {
      expect exporting.text_of(state, id_of(id)).lines().map(line => plain(line))
        == model.batches[id].codes.filter(code => not model.is_stopped(code))
    }
  }
}

fn recalls_part(edit state: State, new: NewRecall, named: Named) -> Bool {
  _ = stopping.recall_part(edit state, new, named) catch refusal {
    expect refusal is NotInBatch(_) | error.Error { status: 404 | 409 | 422, .. }
    return false
  }

  true
}

fn redeems(edit state: State, typed: Str) -> Bool {
  succeeded(() => {
    _ = redeeming.redeem(edit state, typed, "order", "till", now)
  })
}

// While the service is busy, as with a large batch, the work of its queue has to wait.
data Timed { step: Step, is_busy: Bool }

fn compare(opening: [Step], steps: [Timed]) {
  var state = State {}, model = Model {}
  for step in opening {
    take_step(edit state, edit model, step)
    work(edit state, edit model)
  }

  is_ever_busy = each(false, true)
  for timed in steps {
    take_step(edit state, edit model, timed.step)
    if not (is_ever_busy and timed.is_busy) { work(edit state, edit model) }
    expect state.redemptions.all().keys() == model.used.sorted()
  }

  work(edit state, edit model)
}

test "the service agrees with the model" (steps: [Timed; 30]) { compare([], steps) }

// Random steps alone seldom get as far as a second replacement.
test "the service agrees with the model after a partial recall" (steps: [Timed; 30]) {
  opening: List<Step> = [
    :send([[0, 0, 0, 0], [2, 2, 2, 2], [3, 3, 3, 3]]),
    :accept(0),
    :recall_part(0, 0, each(0, 1), is_run: true, margins: (0, 0)),
  ]

  compare(opening, steps)
}
