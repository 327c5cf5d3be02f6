// The rules for redeeming a code. The one about stopped codes is in partial_recalls.stet.
part of state

inline fn redemption_rules(before: State, after: State, author: Author, edit tx: Tx) {
  State { redemptions, .. } = after

  only_issued = redemptions.all_changes(before.redemptions, (key, _, row) => {
    row is not some(new)
      or (before.codes.get(key)?.batch_id == new.batch_id
        and before.batches.get(new.batch_id)?.status is some(:accepted))
  })

  kept_only_issued = tx.keeps_rule("only an accepted batch's codes are redeemed", only_issued)
  proved require kept_only_issued

  by_checkout = redemptions.all_changes(
    before.redemptions,
    (_, _, _) => author.role is some(:checkout | :manager),
  )
  kept_by_checkout = tx.keeps_rule("only checkout or a manager redeems a code", by_checkout)
  proved require kept_by_checkout

  is_signed = redemptions.all_changes(before.redemptions, (_, old_row, new_row) => {
    old_row is not none or (new_row?.by == author.name and new_row?.at == tx.now)
  })

  kept_is_signed = tx.keeps_rule("a redemption says who made it and when", is_signed)
  proved require kept_is_signed

  redemptions_stay = redemptions.all_old_rows(before.redemptions, _ => false)
  kept_redemptions_stay =
    tx.keeps_rule("a redemption is never changed or removed", redemptions_stay)
  proved require kept_redemptions_stay
}
