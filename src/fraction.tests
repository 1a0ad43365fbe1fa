test "a fraction is kept in lowest terms, with its sign on top" {
  expect "{Fraction(6, -4)}" == "-3/2"
  expect "{Fraction(-6, -3)}" == "2"
  expect Fraction(0, -7) == Fraction(0)
}

test "equal values are equal fractions" (top: i32, bottom: i32, scale: i32) {
  if bottom == 0 or scale == 0 { return }
  expect Fraction(Int(top) * scale, Int(bottom) * scale) == Fraction(top, bottom)
}

// Like terms are found by `==`, so the order of a sum would show if this failed.
test "a total is the same fraction in any order" (parts: [(Int, Int)]) {
  numbers = parts.first_items(12)
    .filter_map(((top, bottom)) => if bottom == 0 { none } else { Fraction(top, bottom) })
  var forward = Fraction(0), backward = Fraction(0)
  for number in numbers { forward = forward.plus(number) }
  for number in reverse numbers { backward = backward.plus(number) }
  expect forward == backward

  for number in numbers { forward = forward.minus(number) }
  expect forward == Fraction(0)
}

test "a common factor of any size is taken out" (top: Int, bottom: Int, scale: Int, exponent: u8) {
  if bottom == 0 or scale == 0 { return }
  large = Fraction(scale).power(exponent)
  expect Fraction(top).times(large).over(Fraction(bottom).times(large)) == Fraction(top, bottom)
}

test "arithmetic is exact" {
  expect Fraction(1, 10).plus(Fraction(2, 10)) == Fraction(3, 10)
  expect Fraction(1, 3).minus(Fraction(1, 2)) == Fraction(-1, 6)
  expect Fraction(2, 3).times(Fraction(3, 2)).is_one()
  expect Fraction(2, 3).over(Fraction(-4)) == Fraction(-1, 6)
  expect Fraction(1).over(Fraction(0)) is none
  expect Fraction(-2, 3).power(3) == Fraction(-8, 27)
  expect Fraction(0).power(0).is_one()
}

test "numbers grow past 64 bits" {
  expect "{Fraction(Int.min_value()).abs()}" == "9223372036854775808"
  expect "{Fraction(1, 2).power(70)}" == "1/1180591620717411303424"
}

expect common_measure(Fraction(-4, 3), Fraction(2, 9)) == Fraction(2, 9)
expect common_measure(Fraction(1, 2), Fraction(1, 3)) == Fraction(1, 6)
expect common_measure(Fraction(0), Fraction(-5)) == Fraction(5)
