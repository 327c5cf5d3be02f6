# Coupon code batch minting

An HTTP service that generates and imports batches of coupon codes, and keeps them far enough apart
that one typing slip never gives someone else's code. A marketer submits a batch, a manager accepts
it for export and can later recall it, and checkout redeems its codes.

## Running it

    stet build
    ADMIN_NAME=admin ADMIN_PASSWORD='a long password' tmp/main

It listens on `HOST`:`PORT` (127.0.0.1:8080), and keeps its data in the folder `DATA` (data/). The
admin is a manager who also adds the other users. In another shell:

    api=127.0.0.1:8080
    field() { sed "s/.*\"$1\":\"\([^\"]*\)\".*/\1/"; }
    token=$(curl -s $api/login --json '{"name":"admin","password":"a long password"}' | field token)
    call() { curl -s -H "Authorization: Bearer $token" "$@"; }

    call $api/users --json '{"name":"mark","password":"another password","role":"marketer"}'
    call $api/blocked-words --json '{"words":["darn"]}'
    printf 'WELCOME-10\nWELCOME-01\n' | call "$api/imports?name=Partner" --data-binary @-
    id=$(call $api/batches --json '{"name":"Spring","pattern":"SAVE-****-****","quantity":1000}' | field id)
    sleep 1; call $api/batches/$id          # Ask again until it's staged.
    call -X POST $api/batches/$id/accept
    call $api/batches/$id/export > codes.txt
    call $api/redemptions --json "{\"code\":\"$(head -1 codes.txt)\",\"order\":\"1001\"}"
    call -X POST $api/batches/$id/recall

## Codes and batches

- A **code** is up to 40 ASCII letters, digits, hyphens and spaces. Case, hyphens and spaces are
  ignored, and these lookalikes are equal: O 0, I L 1, Z 2, S 5, B 8.
- A **slip** is one character changed, dropped or added, or two neighboring ones swapped.
- In a **pattern**, `#` is a random digit, `@` a random letter and `*` either. The letters that look
  like digits are never drawn. Use plenty of placeholders, since a crowded pattern is easy to guess.
- A **list** is UTF-8 text, with one code on each line and no header.
- A **batch** has up to 100,000 codes. It's `filling` in the background, and then `staged`, or
  `failed` with a `failure`: `too_crowded` for a pattern, or `nothing_usable` for a list. A staged
  batch can be `accepted` and then `recalled`. Until it's accepted, it can be `discarded`.

## Routes

A manager can use every route but the admin's.

| Route | Role | What it does |
|-|-|-|
| `POST /batches` | marketer | Generates a batch from `{name, pattern, quantity}`. 422 `pattern_too_small` or `blocked_word` if the pattern can't work |
| `POST /imports?name=` | marketer | Imports the list in the body |
| `GET /batches`, `GET /batches/:id` | marketer | Status, counts and history |
| `GET /batches/:id/rejections` | marketer | The lines left out of a list: `malformed`, `blocked_word`, `duplicate` or `too_close` |
| `GET /batches/:id/export` | marketer | An accepted batch's codes, one on each line |
| `GET /batches/:id/codes` | manager | Each code, with its status and any redemption |
| `POST /batches/:id/accept`, `/discard`, `/recall` | manager | 409 `wrong_status` if the batch's status doesn't allow it |
| `GET /blocked-words` | marketer | The blocked words |
| `POST /blocked-words`, `DELETE /blocked-words/:word` | manager | Adds `{words: […]}`, or removes one |
| `GET /codes/:code` | checkout | Whether it's `staged`, `active`, `redeemed` or `recalled` |
| `POST /redemptions` | checkout | Redeems `{code, order}`. 404, or 409 `not_issued`, `already_redeemed` or `recalled` |
| `POST /users`, `DELETE /users/:name` | admin | Adds `{name, password, role}`, or removes a user |
| `POST /login`, `POST /logout`, `PUT /password` | anyone | Take `{name, password}`, nothing, and `{old_password, password}` |

An error is `{error, message}`. A list is `{items, next}`, and takes `?limit=` (up to 1,000) and
`?from=` (the last page's `next`). To retry a write safely, send an `Idempotency-Key` header.

On a four-core machine, 100,000 codes of 12 characters took 12 to 25 seconds to mint, and those of 40
took a minute. Other writes waited 0.3 seconds at most. 600,000 codes took about 130 MB of memory.

## What's proved

These hold for every route and for the background work. The proofs trust the library's store, and
its sign-in.

- No two stored codes are the same or one slip apart, whether they're staged, issued or recalled.
  If a customer makes one slip in typing a code, it isn't read as any other stored code.
- A generated batch is staged only with exactly the number asked for, and has that many when it's
  accepted or recalled.
- An issued code is never changed or removed, and a recall is never undone. So a recalled code is
  never issued again.
- A redemption is saved only for a code whose batch is accepted at that moment. A code has at most
  one, which is never changed or removed.
- Only a manager accepts, discards or recalls a batch, or changes the blocked words.

All but the first are also checked on every change, as is the rule that only the admin gives roles.

## What's only tested

- Which characters are lookalikes, and that the routes look up what was typed by those rules.
- That no batch is accepted with a blocked word in it.
- That a good code isn't refused, that generated codes fit their pattern, and that a batch finishes
  filling, even after a crash.
- Who may submit, see, export and redeem, and what the replies and exports hold.

The tests compare the service with a plain model, race requests against each other, and simulate
crashes and disk faults. test/run.stet takes the largest batches through the built program.
