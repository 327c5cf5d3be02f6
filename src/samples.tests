// Sample data that several modules' tests share.
import ./batch { Batch, Status }
import ./code
import ./state { Code, State }

// Stores a list's batch with these codes, as they're printed. Nothing is screened or queued.
pub fn put_batch(edit state: State, id: Str, status: Status, codes: [Text]) {
  size = codes.size
  state.batches.put(id, Batch {
    name: "A",
    source: :list,
    requested: size,
    size,
    status,
    history: [],
  })

  for position, printed in codes {
    key = code.key_of(printed) else panic("a sample's code is well formed")
    state.codes.put(key, Code { printed, batch_id: id, position })
  }
}
