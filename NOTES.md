# Notes

## Open questions
None.

## Rules that must always hold
1. One slip in typing my code never gives me someone else's, whether that is staged, issued or
   recalled. Spacing around a typed code never changes which code it is.
2. A generated batch has exactly as many codes as I asked for, or it fails and tells me why.
3. A code can be redeemed only once, and only after its batch is accepted. Once it's recalled, with
   its batch or by a partial recall, it's never again redeemed, exported or issued.
4. A redemption is never lost or changed, even by a recall.
5. No batch is accepted with a blocked word in one of its codes.
6. Only a manager accepts a batch, recalls all or part of it, or replaces a part.
7. An export is just the codes of an accepted batch that aren't stopped, each of them once.
8. A batch's history says who made each move and when, and is never rewritten.
9. Each line of a staged list is one of its codes, or has a saved reason why not.
10. A batch that's filling always gets its turn.
11. No reply gives away a code that its caller may not see. A manager may see them all, a marketer
    those of accepted batches, and checkout the one that it types. Only a manager or the batch's
    submitter is shown its pattern or its rejected lines, whatever its status.
12. A user whom the admin removes can do nothing more.
13. Checkout is never refused a good code because of how many it has redeemed, so long as there's
    room to save it. No count of a user's earlier idempotency keys refuses their write.
14. A batch is taken only if it fits in half of memory. While checkout's redemptions are being saved,
    memory doesn't stop a batch from being accepted or exported. Once it's full, either may get 507
    or 503 and change nothing, but never 500. A full memory doesn't stop a recall, whole or partial,
    or a discard, whatever the batch's name and the request's key. The exception is that once
    thousands of partial recalls have used up its reserve, a recall or a discard can get 507 for some
    seconds.
15. A partial recall stops exactly the unused codes that it names, and changes no other code. Its
    counts never change.
16. At most one replacement is ever issued for a partial recall, with exactly as many codes as it
    stopped.
17. A partial recall doesn't hold checkout up for a second, even if it spans the largest batch.
18. A `clash` is true. When the line was screened, that batch held a code that was the same as the
    line or one slip from it, and `code` is that code. It never moves to another, and is the same
    whoever reads it.
19. A request that tries to name some of a batch's codes never accepts, discards or recalls the whole
    batch.

## Other rules that a user would notice
- A hyphen is part of a typed code, so a line break between it and the rest is inside the code.
- A manager may accept a batch that they submitted.
- The list of blocked words starts empty. A word is found anywhere in a code, so blocking "slob" also
  keeps out X5-108.
- A word that's blocked after a batch was filled stops it from being accepted (409 `blocked_word`).
  Discard it and submit it again. Codes that are already issued go on working.
- If a word is added while a batch is being accepted, the manager gets 409 `words_changed`, and can
  try again. A batch that gains its last codes meanwhile gets 409 `wrong_status`.
- Batches are filled in the order they came. Of two codes that are too close, the one in the earlier
  batch or on the earlier line is kept.
- A failed or discarded batch's codes can be used again, even by a batch that was already waiting.
- Codes that were stopped before a whole recall go on showing their `partial_recall`.
- A marketer is still shown a `clash`'s `code` if a partial recall has stopped that code.
- A partial recall's or a replacement's malformed body gets 400 before a 404, 409 or 422. Only 403
  comes first.
- On `/accept`, `/discard` and `/recall`, a `?` with nothing after it isn't a query.
- If neither end of a run is in the batch, `not_in_batch` quotes `first`.
- An export shows the batch as it was when the download began, even if it's recalled meanwhile. One
  that breaks off is shorter than its `Content-Length`.
- A list's codes are exported in its order and as they were written. Blank lines are skipped.
- A removed user's name stays taken.
