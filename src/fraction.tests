test "a mean is in lowest terms" {
  (zero, one) = (Fraction.whole(0), Fraction.whole(1))
  half = zero.mean(one)
  expect "{half}" == "1/2"
  expect "{half.mean(zero).mean(half.mean(one))}" == "1/2"
  expect "{zero.mean(zero)} {one.mean(one)}" == "0/1 1/1"
}

test "a fraction stays exact beyond 64 bits" {
  var fraction = Fraction.whole(0)
  for _ in 0..70 { fraction = fraction.mean(Fraction.whole(1)) }
  expect "{fraction}" == "1180591620717411303423/1180591620717411303424"
}

test "a fraction under 1 is packed if its denominator is at most 2^63" {
  (zero, one) = (Fraction.whole(0), Fraction.whole(1))
  expect one.packed() is none

  // The least and the greatest that have each denominator.
  var fraction = zero
  toward = each(zero, one)
  for halvings in 0..70 {
    expect fraction.packed().map(packed => Fraction.unpacked(packed))
      == if halvings < 64 { some(fraction) } else { none }
    fraction = fraction.mean(if halvings == 0 { one } else { toward })
  }
}
