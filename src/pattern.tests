test "a pattern is a code once it's filled in" {
  expect is_pattern(each("SAVE-****", "#", "vip", "@@ ##", "*".repeat(40)))
  expect not is_pattern(each("", "--", "SAVE_##", "50%-##", "É###", "*".repeat(41)))
}

test "each placeholder is filled with all of its own characters and no others" {
  var seen = List.filled(3, Set<u8>())
  for _ in 0..2_000 {
    printed = draw("Sol-#@*")
    expect printed.size == 7 and printed.starts_with("Sol-")
    for at in 0..3 { seen[at].add(printed[4 + at]) }
  }

  expect seen[0] == Set.of("0123456789".bytes)
  expect seen[1] == Set.of("ACDEFGHJKMNPQRTUVWXY".bytes)
  expect seen[2] == seen[0].union(seen[1])
}

test "the fixed parts are found between the placeholders" {
  expect fixed_keys("so-ld#-@@out") == ["501D", "0UT"]
  expect fixed_keys("**-**").is_empty()
}

test "a pattern is too small if two of that many codes would have to be a slip apart" {
  expect not is_too_small("VIP", 1) and is_too_small("VIP", 2)
  expect not is_too_small("VIP*", 1) and is_too_small("VIP*", 2)
  expect not is_too_small("#*@", 200) and is_too_small("#*@", 201)
  expect not is_too_small("*".repeat(40), u32.max_value())
}
