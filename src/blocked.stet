// The words that no code may contain. Words and codes are compared by their keys, so a hyphen or
// a lookalike character doesn't hide one.
import server/store

pub type Words {
  pub readonly by_key: store.Table<Text, Text> = store.Table(),  // each as the manager wrote it

  // This is unused, but an earlier release won't start on data from which it has been removed.
  pub readonly edition: Int = 0,
}

pub Words is store.Tables

pub fn Words.new() -> Words { Words {} }

pub fn Words.add(edit self, key: Str, word: Str) {
  claim @by_key.row(key) is not none and @by_key.differs_only_at(old @by_key, key)

  if not @by_key.has(key) { @by_key.insert(key, word) }
}

pub fn Words.remove(edit self, key: Str) { @by_key.remove(key) }

// Whether some part of the key is a blocked word.
pub fn Words.any_in(self, key: Str) -> Bool {
  claim result == not @are_absent_from(key.bytes)

  for start in 0..key.size {
    invariant every earlier in 0..start {
      every end in earlier + 1..=key.size { @lack(key.bytes[earlier..end]) }
    }

    for end in start + 1..=key.size {
      if @by_key.has(key[start..end]) { return true }
    }
  }

  false
}

pub spec fn Words.are_absent_from(self, key: [u8]) -> Bool {
  every word: Text {
    if @by_key.row(word) is not none { not is_part_of(word.bytes, key) }
  }
}

spec fn Words.lack(self, part: [u8]) -> Bool {
  every word: Text {
    if @by_key.row(word) is not none { word.bytes != part }
  }
}

pub spec fn is_part_of(part: [u8], whole: [u8]) -> Bool {
  any start in 0..whole.size {
    any end in start + 1..=whole.size { whole[start..end] == part }
  }
}

pub proof fn middle_is_a_part(head: [u8], middle: [u8], tail: [u8]) {
  claim if middle.size > 0 { is_part_of(middle, head + middle + tail) }

  prove (head + middle + tail)[head.size..head.size + middle.size] == middle
}
