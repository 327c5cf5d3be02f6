import ./code

test "a list from Windows is read, and its lines keep their numbers" {
  expect read_lines("\u{feff}AAAA\r\n\r\n \tCC CC \r\n")
    == [Line { number: 1, text: "AAAA" }, Line { number: 3, text: "CC CC" }]
}

test "a long line doesn't become a code by being cut" {
  expect code.key_of(read_lines("A".repeat(each(41, 100, 5_000)))[0].text) is none
}

test "a list has to be text, with 1 to 100,000 codes" {
  expect read_lines(each("", " \n\r\n")) fails error.Error { status: 400, .. }
  expect read_lines([0xff, 0xfe, 'A', 0]) fails error.Error { status: 400, .. }
  expect read_lines("A\n".repeat(100_000)).size == 100_000
  expect read_lines("A\n".repeat(100_001)) fails error.Error { status: 400, .. }
}
