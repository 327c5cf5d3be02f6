# Coupon code batch minting

An HTTP service that generates and imports batches of coupon codes, and keeps them far enough apart
that one typing slip never gives someone else's code. A marketer submits a batch, a manager accepts
it for export and can later recall all or part of it, and checkout redeems its codes.

## Running it

    stet build
    ADMIN_NAME=admin ADMIN_PASSWORD='a long password' tmp/main

It listens on `HOST`:`PORT` (127.0.0.1:8080), and keeps its data in the folder `DATA` (data/). The
admin is a manager who also adds the other users. In another shell:

    api=127.0.0.1:8080
    field() { sed "s/.*\"$1\":\"\([^\"]*\)\".*/\1/"; }
    token=$(curl -s $api/login --json '{"name":"admin","password":"a long password"}' | field token)
    call() { curl -s -H "Authorization: Bearer $token" "$@"; }

    call $api/users --json '{"name":"mark","password":"another password","role":"marketer"}'
    call $api/blocked-words --json '{"words":["darn"]}'
    printf 'WELCOME-10\nWELCOME-01\n' | call "$api/imports?name=Partner" --data-binary @-
    id=$(call $api/batches --json '{"name":"Spring","pattern":"SAVE-****-****","quantity":1000}' | field id)
    sleep 1; call $api/batches/$id          # Ask again until it's staged.
    call -X POST $api/batches/$id/accept
    call $api/batches/$id/export > codes.txt
    call $api/redemptions --json "{\"code\":\"$(head -1 codes.txt)\",\"order\":\"1001\"}"
    part=$(call $api/batches/$id/partial-recalls \
      --json "{\"reason\":\"Leaked\",\"codes\":[\"$(tail -1 codes.txt)\"]}" | field id)
    call $api/batches/$id/partial-recalls/$part/replace --json '{"name":"Reprint"}'
    call -X POST $api/batches/$id/recall

## Codes and batches

- A **code** is up to 40 ASCII letters, digits, hyphens and spaces. Case, hyphens and spaces are
  ignored, and these lookalikes are equal: O 0, I L 1, Z 2, S 5, B 8.
- A code is **typed** in a redemption, a partial recall or a lookup. There, its hyphens and spaces
  don't count toward the 40, and tabs, carriage returns and line feeds before or after it are
  ignored. One inside it makes it no code. A lookup's path can't have those three at all, and gets
  400.
- A **slip** is one character changed, dropped or added, or two neighboring ones swapped.
- In a **pattern**, `#` is a random digit, `@` a random letter and `*` either. The letters that look
  like digits are never drawn. Use plenty of placeholders, since a crowded pattern is easy to guess.
- A **list** is UTF-8 text, with one code on each line and no header.
- A **batch** has up to 100,000 codes. It's `filling` in the background, and then `staged`, or
  `failed` with a `failure`: `too_crowded` for a pattern, or `nothing_usable` for a list. A staged
  batch can be `accepted` and then `recalled`. Until it's accepted, it can be `discarded`.
- Codes are drawn in rounds of 500 tries. A batch fails as `too_crowded` once a round gives no code,
  or once 500 more rounds as good as the last would still leave it over 10,000 short. In trials,
  nine tenths of a pattern's room was always staged. More may fail, though it might just have
  fitted.
- A `duplicate` or `too_close` line has a **clash**: the id of the `batch` that held the other code
  when the line was screened, which may be its own, and that `code` as it was written. Of several,
  it's the earliest batch's first. A marketer gets `code` only while that batch is accepted, and a
  manager always does. Rejections that were saved before there were clashes have none.
- A **partial recall** names some of an accepted batch's codes, as a list of up to 1,000 or as a run
  from one code through another in the batch's order. It **stops** the unused ones, which become
  `recalled` and show its id as `partial_recall`. The batch stays `accepted`. It counts the named
  codes that it `recalled`, found `redeemed` and found `already_recalled`.
- A **replacement** is an ordinary generated batch, of as many codes as a partial recall stopped. It
  shows the original's id as `replaces`, and the partial recall shows its latest `replacement`.
  Another can be asked for only if that one failed or was discarded.

## Routes

A manager can use every route but the admin's.

| Route | Role | What it does |
|-|-|-|
| `POST /batches` | marketer | Generates a batch from `{name, pattern, quantity}`. 422 `pattern_too_small` or `blocked_word` if the pattern can't work |
| `POST /imports?name=` | marketer | Imports the list that is the body. 415 `not_a_list` for a multipart form |
| `GET /batches`, `GET /batches/:id` | marketer | Name, status, failure, counts and history. `recalled` counts the codes with that status, however they got it. Only its submitter and managers get a batch's `pattern` |
| `GET /batches/:id/rejections` | its submitter | The lines left out of a list: `malformed`, `blocked_word`, `duplicate` or `too_close`, with any `clash`. 403 `not_allowed` for another marketer |
| `GET /batches/:id/export` | marketer | An accepted batch's codes, one on each line, apart from those that are stopped |
| `GET /batches/:id/codes` | manager | Each code, with its status and any redemption |
| `POST /batches/:id/accept`, `/discard`, `/recall` | manager | Act on the whole batch. In order, 400 for any query or for any body but an empty one or `{}`, 404, and 409 `wrong_status` if the batch's status doesn't allow it |
| `POST /batches/:id/partial-recalls` | manager | Stops `{reason, codes}` or `{reason, first, last}`. In order, 404, 409 `wrong_status`, 422 `not_in_batch` or `bad_range`, and 409 `nothing_to_recall` |
| `GET /batches/:id/partial-recalls` | manager | The batch's partial recalls, oldest first |
| `POST /batches/:id/partial-recalls/:recall/replace` | manager | Submits a replacement from `{name, pattern}`, by default with the original's pattern. In order, 404, 409 `wrong_status` or `already_replaced`, 422 `pattern_needed` for a list, and what `POST /batches` gives |
| `GET /blocked-words` | marketer | The blocked words |
| `POST /blocked-words`, `DELETE /blocked-words/:word` | manager | Adds `{words: […]}`, or removes one |
| `GET /codes/:code` | checkout | Whether it's `staged`, `active`, `redeemed` or `recalled` |
| `POST /redemptions` | checkout | Redeems `{code, order}`. 404, or 409 `not_issued`, `already_redeemed` or `recalled` |
| `POST /users`, `DELETE /users/:name` | admin | Adds `{name, password, role}`, or removes a user |
| `POST /login`, `POST /logout`, `PUT /password` | anyone | Take `{name, password}`, nothing, and `{old_password, password}` |

An error is `{error, message}`. A list is `{items, next}`, and takes `?limit=` (up to 1,000) and
`?from=` (the last page's `next`).

To retry a write safely, send an `Idempotency-Key` header. A key is kept for 24 hours, even across a
restart, and until then a retry gets the first reply and changes nothing. A write that was refused
keeps no key, so its retry runs again. A user may have any number of keys.

A sign-in lasts 30 days, even if it's in use. An account may hold 1,000 at once, and past that a new
one pushes out the least recently used. Removing the user or changing the password ends them all.

## Limits

- A pattern or a blocked word is up to 40 characters, as a code is, counting hyphens and spaces.
- A partial recall's limit of 1,000 codes counts each text that's sent, even a repeated one.
- A body of over 64 KiB gets 413, even on `/accept`, `/discard` or `/recall`. A partial recall may
  have 256 KiB, and a list 8 MiB.
- Codes are drawn at random, so a pattern needn't give all that it could. `GO-#####` gives about
  6,000, though it's refused at once only above 10,000. In between, it fails as `too_crowded`.
- On a crowded pattern, a batch of tens of thousands may fail where several small ones would be
  staged.
- There's no quota, so one marketer may use up all the room for batches. Rejected lines take room
  too, and are kept for good, even if their list fails or is discarded.
- A marketer may learn from their own submissions that a guess is a code, or is close to one, and
  which batch has that code.
- Nobody can sign up, and an admin can't be removed, or shut out without their password.
- Retrying `POST /users` with its key gets 409 `already_done`, and retrying `PUT /password` gets 401.
- A `blocked_word` refusal doesn't name the word.
- A list's header becomes a code.
- During long, healthy minting, the log may say that an item has waited 52560000 minutes.
- Once thousands of partial recalls have used up a full memory's reserve, a recall or a discard can
  get 507 for some seconds.
- With memory full, a long page of codes or the largest import can get 503.

## Speed and memory

On a four-core machine, 100,000 codes of 12 characters took 12 to 25 seconds to mint, and those of 40
took a minute, as did rejecting as many as `too_close`.
Other writes waited 0.3 seconds at most. 600,000 codes took about 130 MB of memory.
A redemption with a key and a short order takes about 600 bytes, so 100,000 take 60 MB. Some 450 of
those bytes are freed when the key expires. A run of 100,000 codes held other writes up for 0.3
seconds at most.

`BLACK-FRIDAY-NEWSLETTER-2027-######` has room for about 50,000 codes. Asking it for 100,000 failed
in 5 seconds and for 60,000 in 12, and 45,000 were staged in a minute. A quantity that's less than
10,000 past a pattern's room may still use all of that room before it fails. Here 52,000 took 90
seconds, so allow three minutes for the longest patterns, and more on a busy machine. Later batches
wait meanwhile.

All data is kept in memory, up to `STET_MEMORY` (such as `2G`) or else the machine's. A batch or a list
gets 507 `no_room` unless it fits in half of that, at 300 bytes a code. At three quarters, other
writes get 507 too, including redemptions, but a manager can still recall and discard. A partial
recall may then take a second or two, and needs a reserve of 2% of memory that sign-ins use too. At
112 MB, that had room for runs and lists that covered most of the largest batch, and then for some
1,500 more partial recalls.

Accepting and exporting need next to no memory of their own, so both work for as long as redemptions
are saved, for the largest batch too, one request at a time. Once three quarters is in use, either
may get 507 or 503, and changes nothing. The room that a discard frees can be used about a second
later.

Run with a limit of at least 112 MB. Below that, sign-ins get 503 once the store is full.

## What's proved

The proofs trust the library's store and its sign-in. They say nothing of a request that panics, or
that the store has no room to save. A *stored* code is any that a batch holds, issued or not.

### For every route and the background work

- No two stored codes are the same or one slip apart, whether they're staged, issued or recalled.
- No batch is accepted while one of its codes has a blocked word in it, whatever its case, hyphens,
  spaces or lookalikes. Other spellings get through, so blocking "darn" doesn't keep out D4RN.
- A batch that's filling, or has codes to free, is in the queue exactly once, and only the first in the
  queue is scheduled. That its work gets done is only tested.
- A stopped code stays stopped by the same partial recall, and is never redeemed or issued again.
- At most one replacement is ever accepted for a partial recall. It has exactly as many codes as the
  partial recall's `recalled`. That this number is right is checked at run time (below).
- A new rejection has a clash exactly when it's `duplicate` or `too_close`. When it's saved, the clash's
  batch holds the clash's code, which is the same as the line or one slip from it, as the reason says.

Nothing checks those six as the server runs. The rest are proved, and checked on every change too:

- A generated batch is staged only with exactly the number asked for, and has that many when it's
  accepted or recalled.
- Unless a list is discarded or fails, each line that's screened becomes a code or a saved
  rejection, and the list is staged only when those add up to its number of lines. A rejection's
  text is its own line, and a rejection is never changed or removed. Splitting an upload into lines
  is only tested.
- An issued code is never changed or removed, and a recall is never undone. So a recalled code is
  never issued again.
- A redemption is saved only for a code whose batch is accepted at that moment. A code has at most
  one, which says who made it and when, and is never changed or removed.
- A batch's history gains one event for each change of status, with who made it and when, and never
  changes otherwise.
- Only a new partial recall of its own accepted batch stops a code. A partial recall says who made it
  and when, and is never removed. Only its `replacement` changes, and only if the last one failed or
  was discarded.
- Only a manager accepts, discards or recalls a batch, makes or replaces a partial recall, or changes
  the blocked words. Apart from a manager, only a marketer submits a batch, and only checkout redeems
  a code.

### For today's routes

These are about the functions that the routes call, so a new route could go round them. Reading a
request and sending the reply are only tested.

- **Reading a code.** A text is a code exactly when it fits "Codes and batches" and has a letter or
  a digit. Only the lookalikes that are listed there are equal. Every code can be typed as it's
  printed, and spaces, tabs and line breaks around a typed code never change which code it is.
- **Screening.** The check on a new code refuses it exactly when it's malformed, has a blocked word,
  or is the same as a stored code or a slip from one. The reason that it gives is true, and its clash
  is with a code that was already stored. What's done around that check is only tested: that a list
  rejects just the lines that it refused, with its reason and clash; that a pattern isn't given up on
  too soon; and that a failed or discarded batch's codes are freed first.
- **Which clash.** Of several near codes, a full search picks the lowest batch id, and then the first
  in that batch. That lists get a full search, and that earlier batches have lower ids, are only
  tested.
- **Redeeming.** It succeeds exactly when the typed code is accepted, unused and not stopped, and
  uses up that code and no other. A customer who makes one slip never uses up someone else's. A
  lookup shows only the code that was typed.
- **Deciding.** A staged batch with no blocked word can be accepted, unless the words change or the
  batch is still filling as the request is handled. Any accepted batch can be recalled, given room to
  save that.
- **Recalling part.** It succeeds exactly when each text that's sent is one of the batch's codes, and
  the list or run has a code that could still be redeemed. It then stops all such codes in the list or
  run, and no other, and changes no batch, stored code or redemption. Which refusal is given is only
  tested.
- **Replacing.** It's allowed exactly when the original batch is accepted, there's a pattern to use,
  and the latest replacement, if any, failed or was discarded. It may still be refused as any
  generated batch may.
- **Exporting.** Only an accepted batch is exported. An export is made in parts. Taken together, they
  are exactly the batch's codes that weren't stopped when it began, each once, in order and on a line of
  its own. The route's loop sends each part once and nothing else, and reaches the end unless sending
  fails. That the route gives the loop the export that it began, and the headers, are only tested.

### What a GET gives away

- **Codes.** No reply or refusal depends on a stored code that its caller may not see, or on a line
  that's waiting to be screened. A manager may see them all, a marketer may export an accepted batch,
  and checkout may look up the code that it types. The proof leaves out the copies of a code that are
  kept with a redemption and with a reply for a retry.
- **Patterns.** Only managers and a batch's submitter get its `pattern`, alone or in the list of
  batches. For anyone else, nothing in `GET /batches/:id` depends on the pattern. That the list's other
  fields don't either is only tested.
- **Rejections.** No reply or refusal depends on a rejected line, unless a manager or a batch's
  submitter asks for its rejections. They get only that batch's, with the saved text, reason and
  clash. A manager gets a clash's `code`, and a marketer gets it only while the clash's batch is
  accepted. That the pages have every rejection, in order, is only tested.

These three cover the routes that src/privacy.stet lists, and trust each handler to pass the real
caller. They leave out timing, the replies to writes, and what a batch's name, status and counts may
tell. Nor do they stop guessing: a marketer who imports guesses learns which are codes, even staged
ones. One list finds every code of a pattern as small as GO-#####.

## What's only checked at run time

- Only the admin gives or takes a role. That's checked on every change.
- A partial recall's `recalled` is the number of codes that it stopped. That's checked on every
  change.
- An export goes through each code once, in the batch's order, and through as many as the batch says
  it has. That's checked on every call, and the export fails or breaks off if it isn't so.

## What's only tested

- That generated codes fit their pattern, that a pattern is refused as too small only if it is, and
  that a batch finishes filling, even after a crash or a change of the clock.
- That a hopeless batch gives up soon, and that one of nine tenths of a pattern's room is staged.
- That a batch is taken only if memory has room for it, and that a recall, a partial recall and a
  discard are saved when memory is full.
- That a batch can be accepted and exported when memory is nearly full.
- That a request with a query or a body never accepts, discards or recalls a whole batch.
- A partial recall's other two counts, a batch's `recalled`, and how long a run holds checkout up.
- That no count of earlier keys refuses a write, that a retry gets its first reply for a day, and how
  many sign-ins an account holds and how long they last.
- That a removed user is shut out, that each role is let into its own routes, who may see batches
  and blocked words, and the rest of what the replies hold.
- That neither a reply to a write nor the log gives a code away. Two servers that differ in a secret
  code, pattern or rejected line have to give the same replies on every route, including any that's
  added later.

The tests compare the service with a plain model, and race requests against each other. `stet test
--thorough` tries every single crash and disk fault that the simulator has, on a batch that fills in
two steps and on a short list that's discarded and sent again. test/run.stet takes the largest
batches through the built program, and test/submit_until_full.stet fills its memory. test/busy_day.stet redeems
100,001 codes from one account, and test/redeem_until_full.stet redeems until memory is full.
test/accept_after_redemptions.stet and test/accept_when_full_of_words.stet accept and export the largest batch with little room left.
test/lost_box.stet recalls runs of the largest batch, and test/sent_back.stet imports its export.
The three test/upgrade*.stet start it on earlier builds' data. slow/held_up.stet times checkout
during the longest run, and slow/hopeless.stet times the queue behind a hopeless pattern. The gate
leaves those two out, and their first lines say how to run them.
