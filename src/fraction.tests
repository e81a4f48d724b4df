test "a mean is in lowest terms" {
  (zero, one) = (Fraction.whole(0), Fraction.whole(1))
  half = zero.mean(one)
  expect "{half}" == "1/2"
  expect "{half.mean(zero).mean(half.mean(one))}" == "1/2"
  expect "{zero.mean(zero)} {one.mean(one)}" == "0/1 1/1"
}

test "a fraction stays exact beyond 64 bits" {
  var fraction = Fraction.whole(0)
  for _ in 0..70 { fraction = fraction.mean(Fraction.whole(1)) }
  expect "{fraction}" == "1180591620717411303423/1180591620717411303424"
}
