// The words that no code may contain. Words and codes are compared by their keys, so a hyphen or
// a lookalike character doesn't hide one.
import server/store

pub type Words {
  pub readonly by_key: store.Table<Text, Text> = store.Table(),  // each as the manager wrote it
  pub readonly edition: Int = 0,                                 // goes up whenever a word is added
}

pub Words is store.Tables

pub fn Words.new() -> Words { Words {} }

pub fn Words.add(edit self, key: Str, word: Str) {
  if @by_key.has(key) { return }
  @by_key.insert(key, word)
  @edition += 1
}

pub fn Words.remove(edit self, key: Str) { @by_key.remove(key) }

// Whether some part of the key is a blocked word.
pub fn Words.any_in(self, key: Str) -> Bool {
  claim result == not @are_absent_from(key.bytes)

  for start in 0..key.size {
    for end in start + 1..=key.size {
      if @by_key.has(key[start..end]) { return true }
    }
  }

  false
}

pub spec fn Words.are_absent_from(self, key: [u8]) -> Bool {
  every start in 0..key.size {
    every end in start + 1..=key.size { @lack(key[start..end]) }
  }
}

spec fn Words.lack(self, part: [u8]) -> Bool {
  every word: Text {
    if @by_key.row(word) is not none { word.bytes != part }
  }
}
