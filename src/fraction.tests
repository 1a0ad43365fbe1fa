test "a fraction is kept in lowest terms, with its sign on top" {
  expect "{Fraction(6, -4)}" == "-3/2"
  expect "{Fraction(-6, -3)}" == "2"
  expect Fraction(0, -7) == Fraction(0)
}

test "equal values are equal fractions" (top: i32, bottom: i32, scale: i32) {
  if bottom == 0 or scale == 0 { return }
  expect Fraction(Int(top) * scale, Int(bottom) * scale) == Fraction(top, bottom)
}

test "arithmetic is exact" {
  expect Fraction(1, 10).plus(Fraction(2, 10)) == Fraction(3, 10)
  expect Fraction(1, 3).minus(Fraction(1, 2)) == Fraction(-1, 6)
  expect Fraction(2, 3).times(Fraction(3, 2)).is_one()
  expect Fraction(2, 3).over(Fraction(-4)) == Fraction(-1, 6)
  expect Fraction(1).over(Fraction(0)) is none
  expect Fraction(-2, 3).power(3) == Fraction(-8, 27)
  expect Fraction(0).power(0).is_one()
}

test "numbers grow past 64 bits" {
  expect "{Fraction(Int.min_value()).abs()}" == "9223372036854775808"
  expect "{Fraction(1, 2).power(70)}" == "1/1180591620717411303424"
}

expect common_measure(Fraction(-4, 3), Fraction(2, 9)) == Fraction(2, 9)
expect common_measure(Fraction(1, 2), Fraction(1, 3)) == Fraction(1, 6)
expect common_measure(Fraction(0), Fraction(-5)) == Fraction(5)
