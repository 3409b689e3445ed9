test "a number is read whatever is around it" (number: Size) {
  before = each("", " \n", "+", "\t+00")
  after = each("", " ", "px", ".9", "e3", " 7")
  expect parse("{before}{number}{after}") == :number(number)
  expect parse("-{number}{after}") == :invalid
}

test "a number is absurd however many digits it has" (first: u32, zeros: u8) {
  written = parse("1{first}0000{"0".repeat(Int(zeros))}")
  expect across(written).flaw == :absurd and down(written, 9).flaw == :absurd
}
