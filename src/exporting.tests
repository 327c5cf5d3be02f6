import error
import ./batch { Status }
import ./samples { put_batch }

pub fn text_of(state: State, id: Str) -> Text { rest_of(begin(state, id), state) }

fn rest_of(take export: Export, state: State) -> Text {
  var text = ""
  while export.next(state) is some(part) { text.add(part) }
  expect text.size == export.bytes
  text
}

test "an export has just its own batch's codes, even if another's id begins the same way" {
  var state = State {}
  put_batch(edit state, "b1", :accepted, ["wxyy", "acde"])
  put_batch(edit state, "b10", :staged, ["MNPQ"])
  expect text_of(state, "b1") == "wxyy\nacde\n"
  expect text_of(state, "b") fails error.Error { status: 404, .. }
}

test "only an accepted batch is exported" {
  var state = State {}
  status: Status = each(:filling, :staged, :recalled, :discarded, :failed(:too_crowded))
  put_batch(edit state, "a", status, ["ACDE"])
  expect text_of(state, "a") fails error.Error { status: 409, .. }
}

test "an export has each code once on either side of a part's size, as they were when it began" {
  var state = State {}
  codes = List.filled_by(each(499, 500, 501, 1_001), n => "{n}")
  put_batch(edit state, "a", :accepted, codes)
  state.stops.add("a", Set.of([0, 498]), 1)
  export = begin(state, "a")
  state.stops.add("a", Set.of([1, 497]), 2)
  kept = codes.filter(code => code is not "0" | "498")
  expect rest_of(export, state) == "{kept.join("\n")}\n"
}

test "an export's parts add up to the whole, though the store changes between them" {
  var state = State {}
  codes = List.filled_by(1_001, n => "{n}")
  put_batch(edit state, "a", :accepted, codes)
  state.stops.add("a", Set.of([500]), 1)
  first = copy state
  later = List.filled_by(4, n => {
    state.stops.add("a", Set.of([n * 333]), n + 2)
    put_batch(edit state, "b{n}", :staged, ["X{n}"])
    copy state
  })

  expect join_parts(first, "a", later)?.text == "{codes.filter(code => code != "500").join("\n")}\n"
  expect join_parts(first, "a", later[..2]) is none
}
