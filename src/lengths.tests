test "a number may have a sign, a point and an exponent" {
  expect read(each("1.5", "+1.5", "01.50", "15e-1", ".15E+1", "0.0015e3", "150.e-0002"))
    == 1_500_000
  expect read("-2") == -2_000_000
  expect read(each("0", "-0.0", "0.0e+00", "0e99999999999999999999")) == 0
}

test "other words aren't numbers" {
  word = each("", ".", "-", "1,5", "1.2.3", "--1", "1e", "e1", "1e1.5", "1D0", "nan", "inf", "1_0")
  expect not is_number(word) and read(word) is none
}

test "a number counts to the nearest millionth, however many digits it has" {
  expect read(each("1.0000004999999999999999999999999999999999999999", "0.9999995")) == 1_000_000
  expect read(each("1.0000005", "1.00000149")) == 1_000_001
  expect read("-5e-7") == -1
  expect read(each("4.9e-7", "9e-8", "1e-99999999999999999999")) == 0
}

test "a number that's too large is still a number" {
  expect read("999999999999999999999999999999.9999999") == longest
  word = each("1e30", "-1e30", "1e99999999999999999999")
  expect is_number(word) and read(word) is none
}

test "it rounds as division does" (billionths: Int) {
  word = each(decimal.text(billionths, 9), "{billionths}e-9")
  expect read(word) == i128(billionths).div_round(1000, :half_up)
}
