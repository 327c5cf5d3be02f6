# Reviews

## 2027-01-08, of ab56b3b

I found three bugs. None loses data, gives a wrong code or shows anyone what isn't theirs.

### What I tried
All of it was on the built server.
- 2,800 random steps against a separate model: lists, patterns, clashes, blocked words, decisions,
  partial recalls, replacements and redemptions, with `kill -9` among them. They all agreed.
- Strangers, wrong roles, removed users with odd names, retries, and 24 callers at once on
  redemptions, a key and a replacement.
- Lists with CR, CRLF, byte-order marks, UTF-16, gzip, CSV, JSON, a form and overlong lines.
- Batches of 100,000 codes of up to 40 characters, accepted, exported and recalled while checkout was
  busy. Checkout waited 0.4 seconds at most.
- A full memory at `STET_MEMORY=112M`, with 30,000 retries before and after a kill.
- A second server on the same data, data behind a link, and a log cut short after a kill. The store
  takes that for a torn write: it says so in its log, and starts without the changes that were cut.

### Bugs, worst first
1. **A crowded pattern takes minutes to fail, and every later batch waits.**
   - Input: on an empty, idle server, `POST /batches` with the pattern
     `BLACK-FRIDAY-NEWSLETTER-2027-######` and the quantity 100000. Then import the one line `HELLO`.
   - Right answer: `too_crowded` or `pattern_too_small` in seconds. Six digits give only about 50,000
     codes this way. The same words with `******` give all 100,000 in 33 seconds, and README.md's
     longest time is a minute.
   - What it did: it failed after 205 seconds (216 in another run), and the one-line list was
     `filling` for all that time. `SUMMER-SALE-######` took 78 seconds, and `######` took 45.
2. **With memory full, a discard that has an `Idempotency-Key` can get 507.**
   - Input: at `STET_MEMORY=112M`, stage a batch whose name is 200 times `春`. A manager who isn't the
     admin makes 1,100 writes with keys. Fill memory with redemptions, as test/last_room.stet does.
     That manager then discards the batch, with a key.
   - Right answer: 200. README.md says that with memory full "a manager can still recall and discard".
   - What it did: 507 `memory`, on the first try for all 25 such batches. It usually worked on the third or
     fourth try, and always worked without a key. A name of 200 times U+0001 does it without the earlier
     keys. Names of 160 times `春` or 200 ASCII letters were fine.
3. **A retry of `POST /users` doesn't get its first reply.**
   - Input: the admin sends `{"name":"rep","password":"a long password","role":"marketer"}` twice, with
     the same `Idempotency-Key`.
   - Right answer: 201 both times. README.md says that "a retry gets the first reply", and makes no
     exception.
   - What it did: 201, and then 409 `already_done`. The user was added once.

### For the owner to decide
These look deliberate, or README.md or NOTES.md names them, but each could hurt a user.
- **A marketer can read another's staged batch, if its pattern is small.** One marketer staged 1,000
  codes of `GO-#####`. Another imported `GO-00000` to `GO-99999`, and in 10 seconds had exactly those
  1,000, as `duplicate` rejections with that batch's id. The same list staged 6,373 codes of its own,
  which crowd the pattern until a manager discards them. Should guesses or small patterns be limited?
- **A marketer isn't shown which of their own lines a line ran into.** With `OWN-123` and `OWN-124` in
  one list, the clash has no `code` until the list is accepted. The ticket asked for it, and this is
  NOTES.md's open question.
- **The reserve for recalls can run out, though rule 14 has no exception.** With 112 MB full, the
  2,708th one-code partial recall got 507. So did a whole recall and a discard just after it, and both
  worked 5 seconds later. README.md gives this limit only for partial recalls.
- **With memory full, a large batch can't be exported.** At 112 MB, exporting 60,000 codes got 503,
  and still did 20 seconds later. So did `/codes?limit=1000`. An export of 5,000 codes and a page of
  500 worked. README.md speaks only of writes being refused.
- **A list's header becomes a coupon.** A list that began `Coupon Code` was accepted, and checkout then
  redeemed `couponcode`. README.md says that a list has no header, but nothing warns of one.
