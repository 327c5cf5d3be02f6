import ./exporting
import ./redeeming
import ./samples { put_batch }
import ./stops { block_size }

// Three blocks and a part of a fourth.
const batch_size = 752

fn code_at(batch_id: Str, position: Int) -> Text { "{batch_id}X{position}" }

// One batch's id begins with the other's.
fn with_batches() -> State {
  var state = State {}
  for id in ["A", "A1"] {
    put_batch(edit state, id, :accepted, List.filled_by(batch_size, at => code_at(id, at)))
  }

  state
}

// A position that's at most two from the edge of a block.
type Edge = Int where 0 <= it < 16

fn position_of(edge: Edge) -> Int { max(edge / 4 * block_size + edge % 4 - 2, 0) }

type Step = redeem(Edge) | list(Edge, Edge) | run(Edge, Edge)

// What has become of a code, in the plain model.
type Fate = unused | used | stopped(Int)

fn check_recall(edit state: State, edit fates: List<Fate>, id: Str, named: Named, places: [Int]) {
  unused = places.filter(at => fates[at] is :unused)
  used = places.count(at => fates[at] is :used)
  new = NewRecall { id, batch_id: "A", reason: "Lost", by: "mona", at: Moment.epoch() }
  if unused.is_empty() {
    expect recall_part(edit state, new, named) fails error.Error { status: 409, .. }
    return
  }

  number = recall_part(edit state, new, named)
  expect state.partial_recalls.get(("A", number)) is some(saved)
    and saved.id == id
    and (saved.recalled, saved.redeemed) == (unused.size, used)
    and saved.already_recalled == places.size - unused.size - used
  for at in unused { fates[at] = :stopped(number) }
}

test "lists and runs that meet at the edges of blocks agree with a plain model" (steps: [Step; 6]) {
  var state = with_batches(), fates = List.filled(batch_size, Fate.unused)
  for number, step in steps {
    match step {
      :redeem(edge) => {
        at = position_of(edge)
        was_unused = fates[at] is :unused
        _ = redeeming.redeem(edit state, code_at("A", at), "1", "till", Moment.epoch()) catch _ {
          expect not was_unused
          continue
        }

        expect was_unused
        fates[at] = :used
      }
      :list(a, b) => {
        places: List<Int> = [position_of(a), position_of(b)]
        named = Named.codes(places.map(at => code_at("A", at)))
        check_recall(edit state, edit fates, "{number}", named, Set.of(places).keys())
      }
      :run(a, b) => {
        (first, last) = (position_of(min(a, b)), position_of(max(a, b)))
        places = List.filled_by(last - first + 1, n => first + n)
        named = Named.run(code_at("A", first), code_at("A", last))
        check_recall(edit state, edit fates, "{number}", named, places)
      }
    }
  }

  var exported = ""
  for at, fate in fates {
    expect state.stopped_by(code_at("A", at)) == if fate is :stopped(by) { some(by) } else { none }
    expect state.stopped_by(code_at("A1", at)) is none
    if fate is not :stopped(_) { exported.add("{code_at("A", at)}\n") }
  }

  expect exporting.text_of(state, "A") == exported
}
