expect dollars(1250) == "$1,250" and dollars(1250.5) == "$1,250.50" and dollars(0) == "$0"

test "a price is read as people write it" {
  expect read_amount(each("1250", "1,250", " $1,250.00 ", "1250.")) == some(1250)
  expect read_amount("19.9") == some(19.90)
  expect read_amount("0") == some(0) and read_amount("1,000,000") == some(1_000_000)
}

test "text that isn't plainly a price is refused" {
  expect read_amount(each("", "$", "-5", "12,50", "1.250", "1e3", "1.e3", "40-50", "ten")) is none
  expect read_amount(each("1,000,000.01", "99999999999999999999999")) is none
}

test "any amount that's shown can be typed back" (amount: Amount) {
  expect read_amount(dollars(amount)) == some(amount)
}
