# Coupon code batch minting

This is an HTTP service for an online retailer that prints coupon codes by the thousand. It
generates batches of codes, and imports the lists that partners bring. It keeps all of those codes
far enough apart that a customer who makes one typing slip never gets someone else's coupon.

## The story of one batch

1. A marketer asks for 1,000 codes that look like `SAVE-****-****`, or uploads a partner's list.
   Either one becomes a **batch**.
2. The service adds the codes in the background, and meanwhile the batch is `filling`. It
   **screens** each new code, which means that it keeps out one that's malformed, has a blocked word
   in it, or is the same as another code or one slip from it. A pattern just gets another try. A
   list's bad line is left out, and saved with its reason as a **rejection**.
3. Once it has its codes, the batch is `staged`, and none of them works yet. If it can't get them,
   it's `failed`, and says why.
4. A manager looks it over, and makes it `accepted` or `discarded`. Accepting **issues** the codes.
5. The marketer **exports** the codes for the printer, and checkout **redeems** each one at most
   once.
6. If a box of coupons is lost, a manager makes a **partial recall**, which **stops** just those
   codes, and may order a **replacement** for them. The manager can also make the whole batch
   `recalled`. Either way, the unused codes never work again, and the redeemed ones keep their
   history.

## Running it

Build the server and start it. The first build takes a few minutes.

    stet build
    ADMIN_NAME=admin ADMIN_PASSWORD='a long password' tmp/main

It listens on `HOST`:`PORT` (127.0.0.1:8080), and keeps its data in the folder `DATA` (data/). Each
user is a marketer, a manager or checkout. The admin is a manager who also adds the other users, so
the admin can play every part below.

In another shell, sign in. This needs curl 7.82 or later.

    api=127.0.0.1:8080
    field() { sed "s/.*\"$1\":\"\([^\"]*\)\".*/\1/"; }
    token=$(curl -s $api/login --json '{"name":"admin","password":"a long password"}' | field token)
    call() { curl -s -w '\n' -H "Authorization: Bearer $token" "$@"; }

Then generate a batch, wait for it, accept it, export it and redeem its first code.

    id=$(call $api/batches --json '{"name":"Spring","pattern":"SAVE-****-****","quantity":1000}' | field id)
    until call $api/batches/$id | grep -q staged; do sleep 1; done
    call -X POST $api/batches/$id/accept
    call $api/batches/$id/export -o codes.txt
    call $api/redemptions --json "{\"code\":\"$(head -1 codes.txt)\",\"order\":\"1001\"}"

The file codes.txt now has 1,000 codes, one on each line. The two replies look like these, which are
shortened. Your codes will differ.

    {"id":"…","name":"Spring","pattern":"SAVE-****-****","status":"accepted","requested":1000,"codes":1000,…}
    {"code":"SAVE-7KQ4-XM2D","batch":"…","status":"redeemed","redemption":{"order":"1001","by":"admin",…}}

If the last code leaks, stop it and order another. Or recall the whole batch.

    part=$(call $api/batches/$id/partial-recalls \
      --json "{\"reason\":\"Leaked\",\"codes\":[\"$(tail -1 codes.txt)\"]}" | field id)
    call $api/batches/$id/partial-recalls/$part/replace --json '{"name":"Reprint"}'
    call -X POST $api/batches/$id/recall

These lines add a marketer, block a word and import a list. The last reply shows that the list's
second line was rejected as `too_close`, since it's one swap from the first.

    call $api/users --json '{"name":"mark","password":"another password","role":"marketer"}'
    call $api/blocked-words --json '{"words":["darn"]}'
    list=$(printf 'WELCOME-10\nWELCOME-01\n' | call "$api/imports?name=Partner" --data-binary @- | field id)
    until call $api/batches/$list | grep -q staged; do sleep 1; done
    call $api/batches/$list/rejections

## Codes and batches in detail

- A **code** is made of ASCII letters, digits, hyphens and spaces. Case, hyphens and spaces are
  ignored, and so are the differences between O and 0; I, L and 1; Z and 2; S and 5; and B and 8.
- A **slip** is one character changed, dropped or added, or two neighboring ones swapped. So SAVE10
  and SAVE100 can't both exist.
- A code is **typed** in a redemption, a partial recall or a lookup. There, tabs, carriage returns
  and line feeds before or after it are ignored, and one inside it makes it no code. A lookup's path
  can't have those three at all, and gets 400.
- In a **pattern**, `#` is a random digit, `@` a random letter and `*` either. The letters that look
  like digits are never drawn. Use plenty of placeholders, since a crowded pattern is easy to guess.
- A **list** is UTF-8 text, with one code on each line. One bad line doesn't refuse the others.
- A failed batch's `failure` is `too_crowded` for a pattern, or `nothing_usable` for a list. A batch
  can be discarded at any time while it's filling or staged.
- A line that's rejected as `duplicate` or `too_close` has a **clash**, which says what it ran into.
  That's the id of the `batch` that held the other code when the line was screened, which may be its
  own, and that `code` as it was written. Of several, it's the earliest batch's first. A manager
  always gets `code`. A marketer gets it only while that batch is accepted, even if it's their own.
  Rejections that were saved before there were clashes have none.
- A **partial recall** names some of an accepted batch's codes, as a list or as a **run** from one
  code through another in the batch's order. The unused ones become `recalled`, and show its id as
  `partial_recall`. The batch stays `accepted`. It counts the named codes that it `recalled`, found
  `redeemed` and found `already_recalled`.
- A **replacement** is an ordinary generated batch, of as many codes as a partial recall stopped. It
  shows the original's id as `replaces`, and the partial recall shows its latest `replacement`.
  Another can be asked for only if that one failed or was discarded.

## Routes

A manager can use every route but the admin's.

| Route | Role | What it does |
|-|-|-|
| `POST /batches` | marketer | Generates a batch from `{name, pattern, quantity}`. 422 `pattern_too_small` or `blocked_word` if the pattern can't work |
| `POST /imports?name=` | marketer | Imports the list that is the body. 415 `not_a_list` for a multipart form |
| `GET /batches`, `GET /batches/:id` | marketer | Name, status, failure, counts and history. `recalled` counts the codes with that status, however they got it. Only its submitter and managers get a batch's `pattern` |
| `GET /batches/:id/rejections` | its submitter | The lines left out of a list: `malformed`, `blocked_word`, `duplicate` or `too_close`, with any `clash`. 403 `not_allowed` for another marketer |
| `GET /batches/:id/export` | marketer | An accepted batch's codes, one on each line, apart from those that are stopped |
| `GET /batches/:id/codes` | manager | Each code, with its status and any redemption |
| `POST /batches/:id/accept`, `/discard`, `/recall` | manager | Act on the whole batch. In order, 400 for any query or for any body but an empty one or `{}`, 404, and 409 `wrong_status` if the batch's status doesn't allow it |
| `POST /batches/:id/partial-recalls` | manager | Stops `{reason, codes}` or `{reason, first, last}`. In order, 404, 409 `wrong_status`, 422 `not_in_batch` or `bad_range`, and 409 `nothing_to_recall` |
| `GET /batches/:id/partial-recalls` | manager | The batch's partial recalls, oldest first |
| `POST /batches/:id/partial-recalls/:recall/replace` | manager | Submits a replacement from `{name, pattern}`, by default with the original's pattern. In order, 404, 409 `wrong_status` or `already_replaced`, 422 `pattern_needed` for a list, and what `POST /batches` gives |
| `GET /blocked-words` | marketer | The blocked words |
| `POST /blocked-words`, `DELETE /blocked-words/:word` | manager | Adds `{words: […]}`, or removes one |
| `GET /codes/:code` | checkout | Whether it's `staged`, `active`, `redeemed` or `recalled` |
| `POST /redemptions` | checkout | Redeems `{code, order}`. 404, or 409 `not_issued`, `already_redeemed` or `recalled` |
| `POST /users`, `DELETE /users/:name` | admin | Adds `{name, password, role}`, or removes a user |
| `POST /login`, `POST /logout`, `PUT /password` | anyone | Take `{name, password}`, nothing, and `{old_password, password}` |

An error is `{error, message}`. A long list comes a page at a time, as `{items, next}`. To get the
next page, pass `next` as `?from=`.

To retry a write safely, send an `Idempotency-Key` header. While the key is kept, even across a
restart, a retry gets the first reply and changes nothing. A write that was refused keeps no key, so
its retry runs again. Two routes are exceptions, which are among the limits below.

## Limits

### Sizes

- A batch has up to 100,000 codes.
- A code, a pattern or a blocked word has up to 40 characters, counting its hyphens and spaces.
  Those don't count when a code is typed.
- A batch's name, an order and a partial recall's reason each have 1 to 200 characters.
- A partial recall's list has up to 1,000 codes, counting each text that's sent, even a repeated
  one.
- A page has 100 items, or up to 1,000 if you pass `?limit=`.
- A body of over 64 KiB gets 413, even on `/accept`, `/discard` or `/recall`. A partial recall may
  have 256 KiB, and a list 8 MiB.

### Patterns and lists

- Codes are drawn at random, so a pattern needn't give all that it could. `GO-#####` gives about
  6,000, though it's refused at once only above 10,000. In between, it fails as `too_crowded`.
- Codes are drawn in rounds of 500 tries. A batch fails once a round gives no code, or once 500 more
  rounds as good as the last would still leave it over 10,000 short. In trials, nine tenths of a
  pattern's room was always staged. More may fail, though it might just have fitted, and a batch of
  tens of thousands may fail where several small ones would be staged.
- A list's header becomes a code, so leave it out.
- A `blocked_word` refusal doesn't name the word.
- A blocked word is found through case, hyphens, spaces and lookalikes, but other spellings get
  through. Blocking "darn" doesn't keep out D4RN.
- A marketer who imports guesses learns which are codes or are close to one, and which batch has
  them, even if it's only staged. One list finds every code of a pattern as small as `GO-#####`.

### Accounts and retries

- Nobody can sign up. An admin can't be removed, and can't be shut out without their password.
- A sign-in lasts 30 days, even if it's in use. An account may hold 1,000 at once, and past that a
  new one pushes out the least recently used. Removing the user or changing the password ends them
  all.
- An idempotency key is kept for 24 hours, and a user may have any number of them.
- Retrying `POST /users` with its key gets 409 `already_done`, and retrying `PUT /password` gets
  401.

### Speed

These times are from a four-core machine.

- Minting 100,000 codes of 12 characters took 12 to 25 seconds. Codes of 40 took a minute, as did
  rejecting as many as `too_close`. Exporting 100,000 took about 0.2 seconds.
- Other writes waited 0.3 seconds at most, during minting or while a run of 100,000 was recalled.
- Batches are filled one at a time, so a pattern that's too crowded holds up those behind it.
  `BLACK-FRIDAY-NEWSLETTER-2027-######` has room for about 50,000 codes. Asking it for 100,000
  failed in 5 seconds and for 60,000 in 12, and 45,000 were staged in a minute. A quantity that's
  less than 10,000 past a pattern's room may use all of that room before it fails, and 52,000 took
  90 seconds. So allow three minutes for the longest patterns, and more on a busy machine.
- During long, healthy minting, the log may say that an item has waited 52560000 minutes.

### Memory

- All data is kept in memory, up to `STET_MEMORY` (such as `2G`) or else the machine's. Give it at
  least 112 MB. Below that, sign-ins get 503 once memory is full.
- 600,000 codes took about 130 MB. A redemption with a key and a short order takes about 600 bytes,
  of which some 450 are freed when the key expires.
- A batch gets 507 `no_room` unless it fits in half of memory, at 300 bytes a code. There's no
  quota, so one marketer may use up all of that room. Rejected lines take room too, and are kept for
  good, even if their list fails or is discarded. The room that a discard frees can be used about a
  second later.
- Memory is **full** once three quarters of it is in use. Other writes then get 507 too, including
  redemptions, but a manager can still recall and discard. A partial recall may take a second or
  two.
- Those recalls and discards use a reserve of 2% of memory, which sign-ins use too. At 112 MB, it
  had room for runs and lists that covered most of the largest batch, and then for some 1,500 more
  partial recalls. Once thousands of partial recalls have used up a full memory's reserve, a recall
  or a discard can get 507 for some seconds.
- Accepting and exporting work for as long as redemptions are saved, even for the largest batch, one
  request at a time. With memory full, either may get 507 or 503, and then changes nothing.
- With memory full, a long page of codes or the largest import can get 503.

## What's proved

A rule that's proved holds for every input, and `stet prove` checks that. A rule that's only tested
held in the cases that the tests tried. In short, the rules about codes, batches and who may change
them are proved, while memory, speed, retries, sign-in and most of the HTTP itself are only tested.

The proofs trust the library's store and its sign-in. They say nothing of a request that panics, or
that the store has no room to save. A *stored* code is any that a batch holds, issued or not.

### For every route and the background work

- No two stored codes are the same or one slip apart, whether they're staged, issued or recalled.
- No batch is accepted while one of its codes has a blocked word in it, whatever its case, hyphens,
  spaces or lookalikes.
- A batch that's filling, or has codes to free, is in the queue exactly once, and only the first in
  the queue is scheduled. That its work gets done is only tested.
- A stopped code stays stopped by the same partial recall, and is never redeemed or issued again.
- An issued batch's codes stay just as they are, so none changes during an export.
- At most one replacement is ever accepted for a partial recall. It has exactly as many codes as the
  partial recall's `recalled`. That this number is right is checked at run time (below).
- A new rejection has a clash exactly when it's `duplicate` or `too_close`. When it's saved, the
  clash's batch holds the clash's code, which is the same as the line or one slip from it, as the
  reason says.

Nothing checks those seven as the server runs. The rest are proved, and checked on every change too:

- A generated batch is staged only with exactly the number asked for, and has that many when it's
  accepted or recalled.
- Unless a list is discarded or fails, each line that's screened becomes a code or a saved
  rejection, and the list is staged only when those add up to its number of lines. A rejection's
  text is its own line, and a rejection is never changed or removed. Splitting an upload into lines
  is only tested.
- An issued code is never changed or removed, and a recall is never undone. So a recalled code is
  never issued again.
- A redemption is saved only for a code whose batch is accepted at that moment. A code has at most
  one, which says who made it and when, and is never changed or removed.
- A batch's history gains one event for each change of status, with who made it and when, and never
  changes otherwise.
- Only a new partial recall of its own accepted batch stops a code. A partial recall says who made
  it and when, and is never removed. Only its `replacement` changes, and only if the last one failed
  or was discarded.
- Only a manager accepts, discards or recalls a batch, makes or replaces a partial recall, or
  changes the blocked words. Apart from a manager, only a marketer submits a batch, and only
  checkout redeems a code.

### For today's routes

These are about the functions that the routes call, so a new route could go round them. Reading a
request and sending the reply are only tested.

- **Reading a code.** A text is a code exactly when it has the characters and the size that are
  given above, and has a letter or a digit. Only the lookalikes that are listed above are equal.
  Every code can be typed as it's printed, and spaces, tabs and line breaks around a typed code
  never change which code it is.
- **Screening.** The check on a new code refuses it exactly when it's malformed, has a blocked word,
  or is the same as a stored code or a slip from one. The reason that it gives is true, and its
  clash is with a code that was already stored. What's done around that check is only tested: that a
  list rejects just the lines that it refused, with its reason and clash; that a pattern isn't given
  up on too soon; and that a failed or discarded batch's codes are freed first.
- **Which clash.** Of several near codes, a full search picks the lowest batch id, and then the
  first in that batch. That lists get a full search, and that earlier batches have lower ids, are
  only tested.
- **Redeeming.** It succeeds exactly when the typed code is accepted, unused and not stopped, and
  uses up that code and no other. A customer who makes one slip never uses up someone else's. A
  lookup shows only the code that was typed.
- **Deciding.** A staged batch with no blocked word can be accepted, unless the words change or the
  batch is still filling as the request is handled. Any accepted batch can be recalled, given room
  to save that.
- **Recalling part.** It succeeds exactly when each text that's sent is one of the batch's codes,
  and the list or run has a code that could still be redeemed. It then stops all such codes in the
  list or run, and no other, and changes no batch, stored code or redemption. Which refusal is given
  is only tested.
- **Replacing.** It's allowed exactly when the original batch is accepted, there's a pattern to use,
  and the latest replacement, if any, failed or was discarded. It may still be refused as any
  generated batch may.
- **Exporting.** Only an accepted batch is exported. An export is made in parts. Taken together,
  they are exactly the batch's codes that weren't stopped when it began, each once, in order and on
  a line of its own. That rests on a check at run time (below), which would break the export off
  rather than send a wrong one. The route's loop sends each part once and nothing else, and reaches
  the end unless sending fails. That the route gives its loop the export that it began, and sends
  the right headers, is only tested.

### What a GET gives away

- **Codes.** No reply or refusal depends on a stored code that its caller may not see, or on a line
  that's waiting to be screened. A manager may see them all, a marketer may export an accepted
  batch, and checkout may look up the code that it types. The proof leaves out the copies of a code
  that are kept with a redemption and with a reply for a retry.
- **Patterns.** Only managers and a batch's submitter get its `pattern`, alone or in the list of
  batches. For anyone else, nothing in `GET /batches/:id` depends on the pattern. That the list's
  other fields don't either is only tested.
- **Rejections.** No reply or refusal depends on a rejected line, unless a manager or a batch's
  submitter asks for its rejections. They get only that batch's, with the saved text, reason and
  clash. A manager gets a clash's `code`, and a marketer gets it only while the clash's batch is
  accepted. That the pages have every rejection, in order, is only tested.

These three cover the routes that src/privacy.stet lists, and trust each handler to pass the real
caller. They leave out timing, the replies to writes, and what a batch's name, status and counts may
tell. Nor do they stop a marketer from guessing, as the limits above say.

## What's only checked at run time

- Only the admin gives or takes a role. That's checked on every change.
- A partial recall's `recalled` is the number of codes that it stopped. That's checked on every
  change.
- The store gives an export one code for each place in its batch, in order, and as many as the batch
  says it has. That's checked on every call, and the export fails or breaks off if it isn't so.

## What's only tested

- That generated codes fit their pattern, that a pattern is refused as too small only if it is, and
  that a batch finishes filling, even after a crash or a change of the clock.
- That a hopeless batch gives up soon, and that one of nine tenths of a pattern's room is staged.
- That a batch is taken only if memory has room for it, and that a recall, a partial recall and a
  discard are saved when memory is full.
- That a batch can be accepted and exported when memory is nearly full.
- That a request with a query or a body never accepts, discards or recalls a whole batch.
- A partial recall's other two counts, a batch's `recalled`, and how long a run holds checkout up.
- That no count of earlier keys refuses a write, that a retry gets its first reply for a day, and
  how many sign-ins an account holds and how long they last.
- That a removed user is shut out, that each role is let into its own routes, who may see batches
  and blocked words, and the rest of what the replies hold.
- That neither a reply to a write nor the log gives a code away. Two servers that differ in a secret
  code, pattern or rejected line have to give the same replies on every route, including any that's
  added later.

## Running the checks

    stet prove --thorough
    stet test --thorough --scripts

Together they take 10 to 20 minutes, and a plain `stet test` takes one or two. The tests in src/
compare the service with a plain model. Those in src/scenes/ run the whole server on a simulated
network and disk, and race requests against each other. With `--thorough`, they try every single
crash and disk fault that the simulator has, on a batch that fills in two rounds and on a short list
that's discarded and sent again. The scripts run the built program:

| Script | What it does |
|-|-|
| test/run.stet | Takes the largest batch and list through their lives, and kills the server partway |
| test/busy_day.stet | Redeems 100,001 codes from one account |
| test/lost_box.stet | Recalls runs of the largest batch, and replaces one |
| test/sent_back.stet | Imports the largest batch's export, so that every line clashes |
| test/submit_until_full.stet | Submits batches until there's no room, and then recalls and discards |
| test/redeem_until_full.stet | Redeems until memory is full, and then recalls and discards |
| test/accept_after_redemptions.stet | Accepts and exports the largest batch once redemptions have nearly filled memory |
| test/accept_when_full_of_words.stet | Does the same at the very edge of a memory that blocked words have filled |
| test/upgrade*.stet | Start it on three earlier builds' data |
| slow/held_up.stet | Times checkout during the longest run |
| slow/hopeless.stet | Times the queue behind a hopeless pattern |

`--scripts` leaves out the two in slow/, whose first lines say how to run them.
