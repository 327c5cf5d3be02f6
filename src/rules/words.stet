// The rules for blocked words, and the proof that a batch that's accepted prints none.
part of state

inline fn word_rules(before: State, after: State, author: Author, edit tx: Tx) {
  State { blocked: words, batches, .. } = after

  is_manager = author.role is some(:manager)
  words_by_manager = words.by_key.all_changes(before.blocked.by_key, (_, _, _) => is_manager)
  kept_words_by_manager =
    tx.keeps_rule("only a manager changes the blocked words", words_by_manager)
  proved require kept_words_by_manager

  words_keyed = words.by_key.all_changes(before.blocked.by_key, (key, _, new_row) => {
    new_row is not some(word) or code.key_of(word) == key
  })

  kept_words_keyed = tx.keeps_rule("a blocked word is stored under its own key", words_keyed)
  proved require kept_words_keyed

  // This one is only proved, since it would take seconds to test on a large batch.
  if not tx.skips_proof {
    proved require every id: Text {
      if batches.row(id)?.status is some(:accepted)
          and before.batches.row(id)?.status is not some(:accepted) {
        after.is_clear_of_words(id)
      }
    }
  }
}

pub spec fn State.is_clear_of_words(self, id: Text) -> Bool {
  every key: Text {
    if @codes.row(key)?.batch_id == id { @blocked.are_absent_from(key.bytes) }
  }
}

// What that's for: no blocked word is printed, whatever its case, hyphens and lookalikes.
pub proof fn a_clear_batch_prints_no_word(
  state: State,
  id: Text,
  key: Text,
  word: Text,
  head: [u8],
  part: [u8],
  tail: [u8],
) {
  require state.keeps_codes_apart(), state.is_clear_of_words(id)
  require state.codes.row(key) is some(row)
    and row.batch_id == id
    and row.printed.bytes == head + part + tail
  claim if code.key_of(word) is some(word_key) and state.blocked.by_key.row(word_key) is not none {
    folded(part) != folded(word.bytes)
  }

  blocked.middle_is_a_part(folded(head), folded(part), folded(tail))
}
