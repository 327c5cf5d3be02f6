# Notes

## Open questions
None.

## Rules that must always hold
1. One slip in typing my code never gives me someone else's, whether that is staged, issued or
   recalled.
2. A generated batch has exactly as many codes as I asked for, or it fails and tells me why.
3. A recalled code is never issued again.
4. A code can be redeemed only once, and only after its batch is accepted and before it's recalled.
5. A redemption is never lost or changed, even by a recall.
6. No batch is accepted with a blocked word in one of its codes.
7. Only a manager accepts a batch, recalls all or part of it, or replaces a part.
8. An export is just the codes of an accepted batch that aren't stopped, each of them once.
9. A batch's history says who made each move and when, and is never rewritten.
10. Each line of a staged list is one of its codes, or has a saved reason why not.
11. A batch that's filling always gets its turn.
12. No reply gives away a code that its caller may not see. A manager may see them all, a marketer
    those of accepted batches, and checkout the one that it types.
13. A user whom the admin removes can do nothing more.
14. A batch is taken only if it fits in half of memory, and a full memory doesn't stop a recall,
    whole or partial, or a discard, whatever the batch's name and the request's key.
15. Only a manager or the batch's submitter is shown its pattern or its rejected lines, whatever its
    status.
16. Checkout is never refused a good code because of how many it has redeemed, so long as there's
    room to save it. No count of a user's earlier idempotency keys refuses their write.
17. A partial recall stops exactly the unused codes that it names, and changes no other code and no
    redemption. Its counts never change.
18. A stopped code is never again redeemed, exported or issued.
19. At most one replacement is ever issued for a partial recall, with exactly as many codes as it
    stopped.
20. A partial recall doesn't hold checkout up for a second, even if it spans the largest batch.
21. A `clash` is true. When the line was screened, that batch held a code that was the same as the
    line or one slip from it, and `code` is that code. It never moves to another.
22. A request that tries to name some of a batch's codes never accepts, discards or recalls the whole
    batch.
23. Spacing around a typed code never changes which code it is, and one slip still never gives
    someone else's.
24. While checkout's redemptions are being saved, memory doesn't stop a batch from being accepted or
    exported. Once it's full, either may get 507 or 503 and change nothing, but never 500.

## Other rules that a user would notice
- A dropped or an extra character is a slip too, so SAVE10 and SAVE100 can't both exist.
- The characters that look alike are O and 0; I, L and 1; Z and 2; S and 5; B and 8.
- A hyphen is part of a typed code, so a line break between it and the rest is inside the code.
- A blocked word's hyphens and spaces count toward its 40 characters, as a list's and a pattern's do.
- One bad line doesn't refuse a partner's whole list. The other lines are staged, and the manager can
  read why each bad one was left out before accepting the batch.
- A manager may accept a batch that they submitted.
- A marketer may learn from their own submissions that a guess is a code, or is close to one, and
  which batch has that code.
- There's no quota, so one marketer may use up all the room for batches. Rejected lines take room
  too, and are kept for good, even if their list fails or is discarded.
- Codes are drawn at random, and a pattern needn't give all that it could. GO-##### gives about
  6,000, though it's refused at once only above 10,000. In between, it fails as `too_crowded`.
- The list of blocked words starts empty. A word is found anywhere in a code, even across a hyphen
  or spelled with lookalikes, so blocking "slob" also keeps out X5-108.
- A word that's blocked after a batch was filled stops it from being accepted (409 `blocked_word`).
  Discard it and submit it again. Codes that are already issued go on working.
- If a word is added while a batch is being accepted, the manager gets 409 `words_changed`, and can
  try again. A batch that gains its last codes meanwhile gets 409 `wrong_status`.
- Batches are filled one at a time, in the order they came. Of two codes that are too close, the
  one in the earlier batch or on the earlier line is kept.
- A hopeless batch fails sooner only if it's over 10,000 short. So on a crowded pattern, a batch of
  tens of thousands may fail as `too_crowded` where several small ones would be staged.
- A failed or discarded batch's codes can be used again, even by a batch that was already waiting.
  Recalled codes, stopped ones too, keep their neighbors out for good.
- A whole recall covers all of a batch's unused codes, and the batch can't be exported afterward.
  Codes that were stopped before it go on showing their `partial_recall`.
- A partial recall's limit of 1,000 codes counts each text that's sent, even a repeated one.
- A partial recall's or a replacement's malformed body gets 400 before a 404, 409 or 422. Only 403
  comes first.
- A body of over 64 KiB on `/accept`, `/discard` or `/recall` gets 413 in place of 400. A `?` with
  nothing after it isn't a query.
- If neither end of a run is in the batch, `not_in_batch` quotes `first`.
- A replacement may be refused for want of room, like any other batch.
- An export shows the batch as it was when the download began, even if it's recalled meanwhile. One
  that breaks off is shorter than its `Content-Length`.
- A list's codes are exported in its order and as they were written. Blank lines are skipped.
- A marketer sees a `clash`'s `code` only while its batch is `accepted`, so it appears when that's
  accepted and goes when it's recalled. That goes for their own lists too. A code that a partial
  recall stopped is still shown.
- A `clash` names the same code whoever reads it, even if a marketer may not see that one and could
  see another that's as close.
- Nobody can sign up. A removed user's name stays taken, and an admin can't be removed.
