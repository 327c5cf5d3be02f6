import ./code

fn is_blocked(word: Str, printed: Str) -> Bool {
  var words = Words {}
  words.add(code.key_of(word) else panic("that's a word"), word)
  words.any_in(code.key_of(printed) else panic("that's a code"))
}

test "a word is found anywhere in a code, however it's disguised" {
  expect is_blocked("slob", each("SLOB", "slob99", "99SLOB", "X5108X", "XS-L0 B7"))
}

test "part of a word, or its letters apart, aren't blocked" {
  expect not is_blocked("slob", each("SLO", "LOB9", "SLXOB", "BOLS"))
}
