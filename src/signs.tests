test "the rules keep what's certain" {
  above = Signs { positive: true }
  below = Signs { negative: true }
  expect unknown.abs().plus(above) == above
  expect below.plus(below) == below
  expect above.plus(below) == unknown
  expect below.times(below) == above
  expect nonzero.times(below) == nonzero
  expect above.intersection(below).is_impossible()
}
