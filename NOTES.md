# Notes

## Open questions
- **Is a dropped or an extra character a typing slip?** The spec's rule names a changed character
  and a swap, but its aim is that one slip never produces someone else's code. So these count too,
  and SAVE10 and SAVE100 can't both exist.
- **Does one bad line refuse a partner's whole list?** No. The other lines are staged, and the
  manager can read why each bad one was left out before accepting the batch.
- **Which characters look alike?** O and 0; I, L and 1; Z and 2; S and 5; B and 8.
- **How often can a code be redeemed?** Once.
- **May a manager accept a batch that they submitted?** Yes.
- **May a marketer learn a code that's only staged?** Yes, in two ways. Every marketer can read
  every list's rejections, where a `duplicate` line is itself a stored code and a `too_close` line is
  a slip from one. And they see every batch's pattern, which is its code if it has no placeholder.
  They could export that code anyway once it's worth money. The alternative is to show both only to
  managers and to the batch's submitter.
- **May one marketer use up all the room for batches?** Yes, there's no quota. Rejected lines take
  room too, and are kept for good, even if their list fails or is discarded. The alternative is a
  quota for each user, or to remove such a list's rejections after a while.
- **Does a pattern have to give all the codes that it could?** No. Codes are drawn at random, so
  GO-##### gives about 6,000, though it's refused at once only above 10,000. In between, it fails as
  `too_crowded`. A check digit would fit more, but would make codes easier to guess.

## Rules that must always hold
1. One slip in typing my code never gives me someone else's, whether that is staged, issued or
   recalled.
2. A generated batch has exactly as many codes as I asked for, or it fails and tells me why.
3. A recalled code is never issued again.
4. A code can be redeemed only once, and only after its batch is accepted and before it's recalled.
5. A redemption is never lost or changed, even by a recall.
6. No batch is accepted with a blocked word in one of its codes.
7. Only a manager accepts or recalls a batch.
8. An export is just the codes of an accepted batch, each of them once.
9. A batch's history says who made each move and when, and is never rewritten.
10. Each line of a staged list is one of its codes, or has a saved reason why not.
11. A batch that's filling always gets its turn.
12. No reply gives away a code that its caller may not see. A manager may see them all, a marketer
    those of accepted batches, any pattern and the lines left out of lists, and checkout the one that
    it types.
13. A user whom the admin removes can do nothing more.
14. A batch is taken only if it fits in half of memory, and a full memory doesn't stop a recall.

## Other rules that a user would notice
- The list of blocked words starts empty. A word is found anywhere in a code, even across a hyphen
  or spelled with lookalikes, so blocking "slob" also keeps out X5-108.
- A word that's blocked after a batch was filled stops it from being accepted (409 `blocked_word`).
  Discard it and submit it again. Codes that are already issued go on working.
- If a word is added while a batch is being accepted, the manager gets 409 `words_changed`, and can
  try again. A batch that gains its last codes meanwhile gets 409 `wrong_status`.
- Batches are filled one at a time, in the order they came. Of two codes that are too close, the
  one in the earlier batch or on the earlier line is kept.
- A pattern fails as `too_crowded` once a round of 500 random tries gives no usable code, even though
  a few may be left.
- A failed or discarded batch's codes can be used again, even by a batch that was already waiting.
  A recalled batch's keep their neighbors out for good.
- A recall covers all of a batch's unused codes, and the batch can't be exported afterward.
- A list's codes are exported in its order and as they were written. Blank lines are skipped.
- A rejected line doesn't say which code it's too close to.
- Nobody can sign up. A removed user's name stays taken, and an admin can't be removed.
