// Saves a route's change, however many idempotency keys its caller has used.
//
// From 70% of memory, the library takes no more keys from a user who has 1,000, though the store
// has room until 75%. Neither a setting nor `allow_when_full` lifts that. So a write that it
// refuses is tried again with its key in `State.spare_keys`, which only a full store refuses.
import error
import json
import sha256
import server/http { Request, Response, SignedIn }
import server/repeats { SavedResponse }
import server/saved_state { Edit, Tx }
import server/slots
import ./state { SpareKey, State, database }

pub const key_lifetime = 24h

// Use this in place of `database.write`.
pub inline fn write(
  request: Request,
  caller: SignedIn<Text>,
  change: Edit<State, Response>,
) -> Response {
  sent = request.header("idempotency-key") catch _ { none }  // The library refuses a malformed one.
  key = sent else return database.write(request, caller, change)

  // A second try can't see the library's keys, so no twin of the request may come between the two.
  slots.run_when_free("{caller.id} {key}", () => 1, forever, () => {
    write_once(request, caller, key, change)
  }) else fail error.new(504, "An earlier request with that key is still running.")
}

inline fn write_once(
  request: Request,
  caller: SignedIn<Text>,
  key: Str,
  change: Edit<State, Response>,
) -> Response {
  request_hash =
    sha256.sha256(concat(["{request.method} {request.target()}\n", request.any_sent().body()]))

  database.write(request, caller, (state, tx) => {
    if first_reply(state, tx.user_id, key, request_hash) is some(reply) {
      tx.rollback()  // or the library would keep the key for another day
      return reply
    }

    change(edit state, edit tx)
  }) catch refusal {
    if not is_for_want_of_room(refusal) { fail refusal }

    database.change(caller, (state, tx) => {
      reply = change(edit state, edit tx)
      if reply.status >= 400 { tx.rollback() }  // as `database.write` does
      state.spare_keys.insert((tx.user_id, key), SpareKey {
        request_hash,
        reply: json.encode(SavedResponse.of(reply)),
        expires: tx.now + key_lifetime,
      })

      reply
    })
  }
}

fn is_for_want_of_room(refusal: error.Error) -> Bool {
  refusal.cause is :no_memory and refusal.had_no_effect()
}

// Use this for a recall, since codes that have leaked can't wait for room, and for a discard, which
// is the only way to make room.
//
// When memory is full, the library has a reserve, but lets one change add only about 2 KB. Either
// may need more, and has to be one change. So it claims its room first, in small changes that add
// padding, and then takes the padding's place.
pub inline fn write_even_if_full(
  request: Request,
  caller: SignedIn<Text>,
  change: Edit<State, Response>,
) -> Response {
  // One at a time, so that none takes another's padding.
  slots.run_when_free("padding", () => 1, forever, () => {
    var rows = 0
    loop {
      return write(request, caller, (state, tx) => {
        tx.allow_when_full()
        state.padding.clear()
        change(edit state, edit tx)
      }) catch refusal {
        if is_for_want_of_room(refusal) and rows < max_padding_rows {
          rows = max(rows * 8, 8)
          pad(caller, rows)
          continue
        }

        if rows > 0 { database.change(caller, (state, _) => state.padding.clear()) }
        fail refusal
      }
    }
  }) else fail error.new(504, "An earlier recall or discard is still running.")
}

// The longest run takes up to 350 KB.
const padding_row_size = 1_000
const max_padding_rows = 512

// Adds padding until there are this many rows of it, or the reserve is used up.
fn pad(caller: SignedIn<Text>, rows: Int) {
  for row in database.state().padding.size()..rows {
    database.change(caller, (state, tx) => {
      tx.allow_when_full()
      state.padding.put(row, " ".repeat(padding_row_size))
    }) catch refusal {
      if is_for_want_of_room(refusal) { return }
      fail refusal
    }
  }
}

// Returns none unless the user has such a spare key. Fails with 409 if another request used it.
fn first_reply(state: State, user_id: Str, key: Str, request_hash: [u8; 32]) -> Response? {
  kept = try state.spare_keys.get((user_id, key))
  if kept.request_hash != request_hash {
    fail error.new_with_cause(
      409,
      "this key was already used for a different request",
      :key_conflict,
      code: "key_reused",
    )
  }

  (json.try_decode<SavedResponse>(kept.reply) else panic("a saved reply reads back")).replay()
}

pub fn forget_key(edit state: State, edit _tx: Tx, id: (Text, Text)) { state.spare_keys.remove(id) }
