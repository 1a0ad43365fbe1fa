// The laws of arithmetic, from the definitions in value.stet.

part of value

// Euclid's algorithm, which only looks at quotients, and so ignores any common factor.
spec fn euclid(top: Int, bottom: Int) -> (Int, Int) {
  opaque

  require top >= 0, bottom > 0
  decreases bottom
  claim result.0 >= 0 and result.1 > 0 and result.0 * bottom == top * result.1

  if top % bottom == 0 { return (top / bottom, 1) }
  rest = euclid(bottom, top % bottom)
  prove rest.0 > 0
  (top / bottom * rest.0 + rest.1, rest.0)
}

proof fn euclid_ignores_scale(top: Int, bottom: Int, scale: Int) {
  require top >= 0, bottom > 0, scale > 0
  decreases bottom
  claim euclid(top * scale, bottom * scale) == euclid(top, bottom)

  division_is_unique(top * scale, bottom * scale, top / bottom, top % bottom * scale)
  if top % bottom != 0 { euclid_ignores_scale(bottom, top % bottom, scale) }
}

spec fn magnitude(n: Int) -> Int { max(n, -n) }

spec fn lowest_terms(top: Int, bottom: Int) -> (Int, Int) {
  opaque

  claim if bottom == 0 { result == (0, 0) } else { result.1 > 0 }
  claim result.0 * bottom == top * result.1

  if bottom == 0 { return (0, 0) }
  found = euclid(magnitude(top), magnitude(bottom))
  (if (top < 0) == (bottom < 0) { found.0 } else { -found.0 }, found.1)
}

proof fn lowest_is_unique(a: Int, b: Int, c: Int, d: Int) {
  require (b == 0) == (d == 0), a * d == c * b
  claim lowest_terms(a, b) == lowest_terms(c, d)

  if b != 0 {
    euclid_ignores_scale(magnitude(a), magnitude(b), magnitude(d))
    euclid_ignores_scale(magnitude(c), magnitude(d), magnitude(b))

    // Both fractions are scaled to the same pair of numbers.
    prove magnitude(a) * magnitude(d) == magnitude(c) * magnitude(b)
  }
}

spec fn is_lowest(top: Int, bottom: Int) -> Bool {
  opaque

  claim if result { bottom >= 0 and (bottom > 0 or top == 0) }
  claim if bottom == 1 or (top == 0 and bottom == 0) { result }

  lowest_terms(top, bottom) == (top, bottom)
}

proof fn lowest_is_settled(top: Int, bottom: Int) {
  claim is_lowest(lowest_terms(top, bottom).0, lowest_terms(top, bottom).1)

  lowest_is_unique(lowest_terms(top, bottom).0, lowest_terms(top, bottom).1, top, bottom)
}

// Two values are the same if their cross products are.
pub proof fn same_by_crossing(a: Value, b: Value) {
  require a.is_defined() == b.is_defined(), a.top * b.bottom == b.top * a.bottom
  claim a == b

  lowest_is_unique(a.top, a.bottom, b.top, b.bottom)
}

pub proof fn same_ratio(a: Int, b: Int, c: Int, d: Int) {
  require (b == 0) == (d == 0), a * d == c * b
  claim ratio(a, b) == ratio(c, d)

  lowest_is_unique(a, b, c, d)
}

pub proof fn sum_of_ratios(a: Int, b: Int, c: Int, d: Int) {
  claim ratio(a, b).plus(ratio(c, d)) == ratio(a * d + c * b, b * d)

  x = ratio(a, b)
  y = ratio(c, d)
  same_ratio(x.top * y.bottom + y.top * x.bottom, x.bottom * y.bottom, a * d + c * b, b * d)
}

pub proof fn product_of_ratios(a: Int, b: Int, c: Int, d: Int) {
  claim ratio(a, b).times(ratio(c, d)) == ratio(a * c, b * d)

  x = ratio(a, b)
  y = ratio(c, d)
  same_ratio(x.top * y.top, x.bottom * y.bottom, a * c, b * d)
}

pub proof fn inverse_of_ratio(top: Int, bottom: Int) {
  require bottom != 0
  claim ratio(top, bottom).inverse() == ratio(bottom, top)

  x = ratio(top, bottom)
  same_ratio(x.bottom, x.top, bottom, top)
}

pub proof fn is_own_ratio(a: Value) { claim ratio(a.top, a.bottom) == a }

pub proof fn plus_associates(a: Value, b: Value, c: Value) {
  claim a.plus(b).plus(c) == a.plus(b.plus(c))

  is_own_ratio(a)
  sum_of_ratios(a.top * b.bottom + b.top * a.bottom, a.bottom * b.bottom, c.top, c.bottom)
  sum_of_ratios(a.top, a.bottom, b.top * c.bottom + c.top * b.bottom, b.bottom * c.bottom)
}

pub proof fn zero_by_top(a: Value) { claim (a.top == 0) == not a.is_nonzero() }

proof fn plus_commutes(a: Value, b: Value) {
  about a.plus(b)
  claim a.plus(b) == b.plus(a)
  claim if a == zero() { a.plus(b) == b }
}

proof fn times_commutes(a: Value, b: Value) {
  about a.times(b)
  claim a.times(b) == b.times(a)
  claim if a == one() { a.times(b) == b }
}

pub proof fn times_associates(a: Value, b: Value, c: Value) {
  claim a.times(b).times(c) == a.times(b.times(c))

  is_own_ratio(a)
  product_of_ratios(a.top * b.top, a.bottom * b.bottom, c.top, c.bottom)
  product_of_ratios(a.top, a.bottom, b.top * c.top, b.bottom * c.bottom)
}

pub proof fn times_regroups(a: Value, b: Value, c: Value, d: Value) {
  claim a.times(b).times(c.times(d)) == a.times(c).times(b.times(d))

  times_associates(b, c, d)
  times_associates(c, b, d)
}

pub proof fn times_distributes(a: Value, b: Value, c: Value) {
  claim a.times(b.plus(c)) == a.times(b).plus(a.times(c))

  is_own_ratio(a)
  top = b.top * c.bottom + c.top * b.bottom
  product_of_ratios(a.top, a.bottom, top, b.bottom * c.bottom)
  sum_of_ratios(a.top * b.top, a.bottom * b.bottom, a.top * c.top, a.bottom * c.bottom)
  same_ratio(
    a.top * top,
    a.bottom * (b.bottom * c.bottom),
    a.top * b.top * (a.bottom * c.bottom) + a.top * c.top * (a.bottom * b.bottom),
    a.bottom * b.bottom * (a.bottom * c.bottom),
  )
}

pub proof fn inverse_cancels(a: Value) {
  claim if a.is_nonzero() { a.times(a.inverse()) == one() }

  is_own_ratio(a)
  product_of_ratios(a.top, a.bottom, a.bottom, a.top)
  if a.is_nonzero() { same_ratio(a.top * a.bottom, a.bottom * a.top, 1, 1) }
}

pub proof fn negation_cancels(a: Value) {
  claim a.negated().negated() == a
  claim if a.is_defined() { a.plus(a.negated()) == zero() }

  times_associates(minus_one(), minus_one(), a)
  times_distributes(a, one(), minus_one())
}

pub proof fn same_by_difference(a: Value, b: Value) {
  spec difference = a.plus(b.negated())
  claim if difference.is_defined() and difference.sign() == 0 { a == b }

  zero_by_top(difference)
  negation_cancels(b)
  plus_associates(a, b.negated(), b)
}

pub proof fn sign_of_ratio(top: Int, bottom: Int) {
  require bottom > 0
  claim (ratio(top, bottom).sign() < 0) == (top < 0)
  claim (ratio(top, bottom).sign() > 0) == (top > 0)
}

pub proof fn sign_of_product(a: Value, b: Value) {
  claim a.times(b).sign()
    == if a.sign() == 0 { 0 } else if a.sign() > 0 { b.sign() } else { -b.sign() }
}

pub proof fn sign_of_sum(a: Value, b: Value) {
  require a.is_defined(), b.is_defined()
  claim if a.sign() >= 0 and b.sign() >= 0 { a.plus(b).sign() == max(a.sign(), b.sign()) }
  claim if a.sign() <= 0 and b.sign() <= 0 { a.plus(b).sign() == min(a.sign(), b.sign()) }
}

pub proof fn abs_of_product(a: Value, b: Value) {
  claim a.times(b).abs() == a.abs().times(b.abs())

  sign_of_product(a, b)
  negation_cancels(a.times(b))
  times_associates(minus_one(), b, a)
  times_associates(minus_one(), a, b.negated())
}
