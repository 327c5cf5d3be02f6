test "case, separators and lookalikes make no difference" {
  expect key_of(each("BOLD-SIZE", "bold size", "801D512E", "-8oid--5l2e ")) == "801D512E"
}

test "a code has letters and digits, and isn't too long" {
  expect key_of(each("", " - ", "A_B", "A\tB", "A,B", "CAFÉ", "АВС", "A".repeat(41))) is none
  expect key_of("A".repeat(40)) == "A".repeat(40)
}

test "a typed code may have spacing around it, and separators that take it past 40 characters" {
  expect key_of_typed(each("\tA-C\r\n", " \n AC \t ", "A{"- ".repeat(40)}C")) == "AC"
  expect key_of_typed("A-".repeat(40)) == "A".repeat(40)
  expect key_of_typed(each("\r\n", "A\tC", "A\nC\n", "AC\n-", "AC\u{c}", "A".repeat(41))) is none
}

test "the alphabet has just the characters that keys are made of" {
  expect alphabet == digits + letters
  expect key_of(alphabet) == alphabet

  key = key_of("{Char(u8(each(0..128)))}") else return
  expect alphabet.contains(key)
}

test "a key is its own key" (text: Text) {
  if key_of(text) is some(key) { expect key_of(key) == key }
}
