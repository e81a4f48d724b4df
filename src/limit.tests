fn allows_a_quarter(text: Str) -> Bool? {
  zero = Fraction.whole(0)
  Limit.read(text)?.allows(Fraction.whole(1).mean(zero).mean(zero))
}

test "a kinship has to be strictly below the limit, however that's written" {
  expect allows_a_quarter(each("1/4", "3/12", "0.25", ".250", "1/5", "0")) == false
  expect allows_a_quarter(each("1/3", "0.2500000000000000000000001", "1")) == true
}

test "a limit is a fraction or a decimal from 0 to 1" {
  expect Limit.read(
    each("", ".", "1/0", "0/0", "-1/4", "12.5", "5/4", "1/", "1e-2", "0.5/2", "0.1.2")
  ) is none
}
