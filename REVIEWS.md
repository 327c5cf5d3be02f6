# Reviews

## 2027-01-08, of ab56b3b

I found three bugs. None loses data, gives a wrong code or shows anyone what isn't theirs.

### What I tried
All of it was on the built server.
- 2,800 random steps against a separate model: lists, patterns, clashes, blocked words, decisions,
  partial recalls, replacements and redemptions, with `kill -9` among them. They all agreed.
- Strangers, wrong roles, removed users with odd names, retries, and 24 callers at once on
  redemptions, a key and a replacement.
- Lists with CR, CRLF, byte-order marks, UTF-16, gzip, CSV, JSON, a form and overlong lines.
- Batches of 100,000 codes of up to 40 characters, accepted, exported and recalled while checkout was
  busy. Checkout waited 0.4 seconds at most.
- A full memory at `STET_MEMORY=112M`, with 30,000 retries before and after a kill.
- A second server on the same data, data behind a link, and a log cut short after a kill. The store
  takes that for a torn write: it says so in its log, and starts without the changes that were cut.

### Bugs, worst first
1. **A crowded pattern takes minutes to fail, and every later batch waits.**
   - Input: on an empty, idle server, `POST /batches` with the pattern
     `BLACK-FRIDAY-NEWSLETTER-2027-######` and the quantity 100000. Then import the one line `HELLO`.
   - Right answer: `too_crowded` or `pattern_too_small` in seconds. Six digits give only about 50,000
     codes this way. The same words with `******` give all 100,000 in 33 seconds, and README.md's
     longest time is a minute.
   - What it did: it failed after 205 seconds (216 in another run), and the one-line list was
     `filling` for all that time. `SUMMER-SALE-######` took 78 seconds, and `######` took 45.
2. **With memory full, a discard that has an `Idempotency-Key` can get 507.**
   - Input: at `STET_MEMORY=112M`, stage a batch whose name is 200 times `春`. A manager who isn't the
     admin makes 1,100 writes with keys. Fill memory with redemptions, as test/last_room.stet does.
     That manager then discards the batch, with a key.
   - Right answer: 200. README.md says that with memory full "a manager can still recall and discard".
   - What it did: 507 `memory`, on the first try for all 25 such batches. It usually worked on the third or
     fourth try, and always worked without a key. A name of 200 times U+0001 does it without the earlier
     keys. Names of 160 times `春` or 200 ASCII letters were fine.
3. **A retry of `POST /users` doesn't get its first reply.**
   - Input: the admin sends `{"name":"rep","password":"a long password","role":"marketer"}` twice, with
     the same `Idempotency-Key`.
   - Right answer: 201 both times. README.md says that "a retry gets the first reply", and makes no
     exception.
   - What it did: 201, and then 409 `already_done`. The user was added once.

### For the owner to decide
These look deliberate, or README.md or NOTES.md names them, but each could hurt a user.
- **A marketer can read another's staged batch, if its pattern is small.** One marketer staged 1,000
  codes of `GO-#####`. Another imported `GO-00000` to `GO-99999`, and in 10 seconds had exactly those
  1,000, as `duplicate` rejections with that batch's id. The same list staged 6,373 codes of its own,
  which crowd the pattern until a manager discards them. Should guesses or small patterns be limited?
- **A marketer isn't shown which of their own lines a line ran into.** With `OWN-123` and `OWN-124` in
  one list, the clash has no `code` until the list is accepted. The ticket asked for it, and this is
  NOTES.md's open question.
- **The reserve for recalls can run out, though rule 14 has no exception.** With 112 MB full, the
  2,708th one-code partial recall got 507. So did a whole recall and a discard just after it, and both
  worked 5 seconds later. README.md gives this limit only for partial recalls.
- **With memory full, a large batch can't be exported.** At 112 MB, exporting 60,000 codes got 503,
  and still did 20 seconds later. So did `/codes?limit=1000`. An export of 5,000 codes and a page of
  500 worked. README.md speaks only of writes being refused.
- **A list's header becomes a coupon.** A list that began `Coupon Code` was accepted, and checkout then
  redeemed `couponcode`. README.md says that a list has no header, but nothing warns of one.

## 2027-01-08, a second review, of e1d5719

I found one more bug. It loses no data and gives no wrong code. The code hasn't changed since the
review above, so I didn't repeat that one's cases.

### What I tried
All of it was on the built server, and went right unless it's listed below.
- Three earlier builds, each killed with a list half screened, a batch waiting and another discarded.
  This build finished their work. Each then refused the newer data, so going back revives no code.
- Writes that the disk refused during minting and redemptions, and a journal that was changed, cut,
  emptied or removed after a clean stop. Nothing that was confirmed went missing without an error.
- Uploads that were cut short, whose sender was removed halfway, or that had 8 MB of blank lines. Keys
  on the largest list, odd cursors, stray queries and bodies, and restarts with other admin settings.
- 1.4 million codes in one store, 5,000 batches in the queue, and 192,000 blocked words. The largest
  batch on one core, with checkout busy. Checkout waited 0.35 seconds at most.
- At `STET_MEMORY=112M`: discarding the largest batch five times over, a memory that's nearly full,
  and several of the largest uploads, acceptances or exports at once. Some of those that came at once
  got 500 or 503, but one always went through, and checkout wasn't refused during the uploads.

### Bugs
1. **A large staged batch can't be accepted when memory is nearly full, though other writes work.**
   - Input: at `STET_MEMORY=112M`, issue 60,000 codes of `****-****`, and stage 100,000 of
     `SAVE-****-****`. Redeem 50,000 of the first, each with a key and a 200-character order. Then
     accept the second batch.
   - Right answer: 200. The batch was taken as fitting, and README.md has writes refused only at three
     quarters of memory, with 507. The store went on to save some 6,500 more redemptions.
   - What it did: 500 `unsure`, "it may have been done", and the batch stayed `staged`. It did that on
     four tries over a minute, and after a restart.
   - With 100,000 issued and the order `1001`, the 500s began by 80,000 redemptions, and the store was
     full at 97,000. It happens at `256M` too. After a restart with `512M`, the batch was accepted.

### For the owner to decide
- **A query on `/recall` is ignored, so the whole batch is recalled for good.**
  `POST /batches/:id/recall?first=…&last=…` named 10 codes, got 200 and recalled all 1,000. `?codes=`
  does the same. A body gets 400 to prevent just that mistake. `/accept` and `/discard` ignore even a
  body, so `{"codes":["AAA-111"]}` issues or discards every code. Should they all be refused?
- **An admin who has left can't be shut out without their password.** A new `ADMIN_PASSWORD` changes
  nothing, and the old one goes on working. A new `ADMIN_NAME` adds a second admin, who gets 409
  `is_admin` on removing the first. The first then signed in and added a manager. NOTES.md says that
  an admin can't be removed. Should there be a way?
- **One late blocked word costs a whole batch, and nobody is told which word.** Blocking "tit" hit 25
  of 100,000 staged codes. The 409 names neither the word nor a code, and the 25 can't be dropped.
  With "ass" blocked, `CHRISTMAS-SALE-****` gets a 422 that doesn't name the word either.
- **Spaces count toward the 40 characters at checkout too.** The issued code
  `ACDE-FGHJ-KMNP-QRTU-VWXY-3467-9ACD-EFGHJ` got 404 when typed with a space after it, though a
  shorter code is redeemed that way. A code of any length gets 404 with a line break after it.
- **The log says that a healthy queue has been stuck for a century.** Three batches of 100,000 long
  codes were all staged in 135 seconds. After 72, the log said "the oldest pending item has waited
  52560000 minutes, so whatever should handle it is down, is rejecting it or is falling behind". An
  operator couldn't tell that from a real stall.
