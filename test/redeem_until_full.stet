// One checkout account fills the built server's memory with redemptions and their keys. It may be
// refused only once an account that has redeemed nothing is refused too.
import json
import tasks
import web
import ./built {
  Batch, add_user, issue, log_in, of_run, post_with_key, redeem, stage, start_with_memory, stop,
}

// The longest orders fill memory soonest.
const order = "€".repeat(200)

// No name or reason takes more room in a reply, which is saved with its key.
const longest_text = "\u{1}".repeat(200)

fn has_room(till: web.Client, code: Str) -> Bool {
  match redeem(till, code, order).status {
    201 => true
    507 => false
    else => panic("a good code was refused, and not for want of room")
  }
}

// The memory in use wavers, so room can turn up between two requests, but not time after time.
fn use_last_room(busy: web.Client, idle: web.Client, codes: [Text]) {
  var refusals_in_a_row = 0
  for code in codes {
    if has_room(busy, code) {
      refusals_in_a_row = 0
      continue
    }

    if not has_room(idle, code) { return }
    refusals_in_a_row += 1
    if refusals_in_a_row == 10 { panic("there's room, but not for the busy account") }
  }

  panic("a full memory didn't stop redemptions")
}

fn discard(manager: web.Client, id: Str, key: Str) {
  replies = List.filled_by(2, _ => post_with_key(manager, key, "/batches/{id}/discard", ""))
  if replies[0].status != 200 { panic("a discard got {replies[0].status}") }
  if json.decode<Batch>(replies[0].body).status != "discarded" or replies[1] != replies[0] {
    panic("a discard's reply is wrong")
  }
}

fn main() {
  // This is the smallest limit that README.md allows.
  server = start_with_memory("112M")
  admin = log_in("admin")
  (busy, idle) = (add_user(admin, "busy", "checkout"), add_user(admin, "idle", "checkout"))
  (id, codes) = issue(admin, 60_000, longest_text)

  manager = add_user(admin, "mona", "manager")
  unwanted = ["📦", "春", "\u{1}", "\"", "é", "a"].map(character => {
    stage(manager, "******", 10, character.repeat(200))
  })

  for n in 0..1_100 {
    blocked = post_with_key(manager, "word-{n}", "/blocked-words", `{"words":["darn"]}`)
    if blocked.status != 204 { panic("a word wasn't blocked") }
  }

  // Each of these is sent twice at once, and once more later.
  var done = 0
  for round in codes.chunks(16) {
    twins = tasks.map_index(round.size * 2, at => redeem(busy, round[at / 2], order))
    if twins.any(answer => answer.status == 507) { break }
    retries = tasks.map(round, code => redeem(busy, code, order))
    for at, answer in twins {
      if answer.status != 201 { panic("a good code got {answer.status}") }
      if answer != retries[at / 2] { panic("a retry didn't get its first reply") }
    }

    done += round.size
  }

  if done < 10_000 { panic("memory filled up too soon") }
  use_last_room(busy, idle, codes[done..])

  for n, staged in unwanted { discard(manager, staged, "{n}".pad_end(200, 'k')) }

  // Nor do a manager's earlier keys stop a recall, of the longest list, a long run or the batch.
  scattered = List.filled_by(1_000, n => codes[n * 60])
  list = json.object().put("reason", longest_text).put("codes", scattered).finish()
  for n, body in [list, of_run(codes[0], codes[codes.size - 1])] {
    parts = List.filled_by(2, _ => {
      post_with_key(manager, "part-{n}", "/batches/{id}/partial-recalls", body)
    })

    if parts[0].status != 201 or parts[1] != parts[0] { panic("a partial recall went wrong") }
  }

  shown = manager.get_json<Batch>("/batches/{id}")
  if shown.recalled + shown.redeemed != codes.size { panic("a code wasn't stopped") }

  recalls = List.filled_by(2, _ => post_with_key(manager, "recall", "/batches/{id}/recall", `{}`))
  if recalls[0].status != 200 or recalls[1] != recalls[0] { panic("the recall went wrong") }

  stop(server)
}
