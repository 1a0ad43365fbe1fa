test "a negative power divides" {
  expect Limits {}.power(Fraction(-2, 3), -3) == Fraction(-27, 8)
  expect Limits {}.power(Fraction(0), -1) fails :division_by_zero
}

test "0, 1 and -1 can have any exponent" {
  expect Limits {}.power(Fraction(-1), Int.max_value()) == Fraction(-1)
  expect Limits {}.power(Fraction(-1), Int.min_value()) == Fraction(1)
  expect Limits {}.power(Fraction(0), Int.max_value() - 1) == Fraction(0)
  expect Limits {}.power(Fraction(0), 0) == Fraction(1)
}

test "a power is refused only when it's over the limit" {
  limits = Limits { max_power_bits: 8 }
  expect limits.power(Fraction(2), 7) == Fraction(128)
  expect limits.power(Fraction(2), each(8, -8, Int.min_value())) fails :power_too_large
}
