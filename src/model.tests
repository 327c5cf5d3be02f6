// Compares the service's logic with a slow, plain model of the spec, which shares none of its code.
import error
import server/saved_state
import ./decisions
import ./minting { Submission }
import ./redeeming
import ./slips { edit_distance }
import ./state { State }
import ./upload { Line }

// Codes are made of very few characters, so that they often collide.
type Character = Int where 0 <= it < 6
type Spelling = [Character; 4]
type Which = Int where 0 <= it < 3

fn spell(spelling: Spelling) -> Text {
  spelling.map(character => ["0", "o", "A", "c", "-", ""][character]).join("")
}

type Step =
  | send([Spelling; 3])
  | block([Character; 2])
  | accept(Which)
  | discard(Which)
  | recall(Which)
  | redeem(Which, Which)
  | type_in(Spelling)

data ModelBatch { lines: List<Text>, status: Text = "filling", codes: List<Text> = [] }
data Model { batches: List<ModelBatch> = [], words: List<Text> = [], used: List<Text> = [] }

fn plain(text: Str) -> Text { text.upper_ascii().replace("O", "0").replace("-", "") }

fn Model.is_blocked(self, code: Str) -> Bool { @words.any(word => code.contains(word)) }

fn Model.screen(edit self, id: Int) {
  var kept = List<Text>()
  for line in @batches[id].lines {
    code = plain(line)
    taken = @batches.flat_map(batch => copy batch.codes) + kept
    is_clear = taken.all(other => edit_distance(code, other) >= 2)
    if code != "" and is_clear and not @is_blocked(code) { kept.push(code) }
  }

  @batches[id].status = if kept.is_empty() { "failed" } else { "staged" }
  @batches[id].codes = kept
}

fn Model.move(edit self, id: Int, from: [Str], to: Str) -> Bool {
  if not from.any(status => @batches.get(id)?.status == status) { return false }
  if to == "accepted" and @batches[id].codes.any(code => @is_blocked(code)) { return false }
  @batches[id].status = to
  if to == "discarded" { @batches[id].codes.clear() }
  true
}

fn Model.redeem(edit self, typed: Str) -> Bool {
  code = plain(typed)
  is_issued = @batches.any(batch => batch.status == "accepted" and batch.codes.has(code))
  if not is_issued or @used.has(code) { return false }
  @used.push(code)
  true
}

const now = Moment.epoch()

fn succeeded(action: fn() fails error.Error) -> Bool {
  action() catch error.Error { status: 404 | 409, .. } { return false }
  true
}

fn take_step(edit state: State, edit model: Model, step: Step) {
  newest = model.batches.size - 1
  match step {
    :send(spellings) => {
      texts = spellings.map(spelling => spell(spelling))
      lines = List.filled_by(texts.size, at => Line { number: at + 1, text: texts[at] })
      minting.submit_list(
        edit state,
        Submission { id: "{newest + 1}", name: "A", by: "mark", at: now },
        lines,
      )
      model.batches.push(ModelBatch { lines: texts })
    }
    :block([first, second]) => {
      word = plain(spell([first, second, 2, 5]))
      state.blocked.add(word, word)
      model.words.push(word)
    }
    :accept(age) => {
      screening = decisions.screen(state, "{newest - age}")
      expect succeeded(() => decisions.accept(edit state, screening, "mona", now))
        == model.move(newest - age, ["staged"], "accepted")
    }
    :discard(age) => {
      expect succeeded(() => decisions.discard(edit state, "{newest - age}", "mona", now))
        == model.move(newest - age, ["filling", "staged"], "discarded")
    }
    :recall(age) => {
      expect succeeded(() => decisions.recall(edit state, "{newest - age}", "mona", now))
        == model.move(newest - age, ["accepted"], "recalled")
    }
    :redeem(age, at) => {
      typed = copy (model.batches.get(newest - age)?.codes.get(at) else return)
      expect redeems(edit state, typed) == model.redeem(typed)
    }
    :type_in(spelling) => {
      expect redeems(edit state, spell(spelling)) == model.redeem(spell(spelling))
    }
  }
}

fn work(edit state: State, edit model: Model) {
  var tx = saved_state.fake_tx("", now)
  while state.queue.turns.all().keys().first() is some(place) {
    minting.take_turn(edit state, edit tx, place)
  }

  for id in 0..model.batches.size {
    if model.batches[id].status == "filling" { model.screen(id) }
    expect state.codes.all_by(it => it.place).under("{id}").keys() == model.batches[id].codes
  }
}

fn redeems(edit state: State, typed: Str) -> Bool {
  succeeded(() => {
    _ = redeeming.redeem(edit state, typed, "order", "till", now)
  })
}

// While the service is busy, as with a large batch, the work of its queue has to wait.
data Timed { step: Step, is_busy: Bool }

test "the service agrees with the model" (steps: [Timed; 30]) {
  var state = State {}, model = Model {}
  is_ever_busy = each(false, true)
  for timed in steps {
    take_step(edit state, edit model, timed.step)
    if not (is_ever_busy and timed.is_busy) { work(edit state, edit model) }
    expect state.redemptions.all().keys() == model.used.sorted()
  }

  work(edit state, edit model)
}
