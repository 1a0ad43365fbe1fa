// Why moving a number into or out of a sum keeps a value, and why the six digits are counted right.

part of rewriting

spec fn is_long(whole: Int) -> Bool {
  whole > largest_short_number or -whole > largest_short_number
}

proof fn at_least_doubles(part: Int, count: Int) {
  decreases count
  claim if -1 <= part <= 1 { -1 <= big.power(part, count) <= 1 }
  claim if part > 1 or part < -1 {
    max(big.power(part, count), -big.power(part, count)) >= big.power(2, count)
  }

  if count > 0 { at_least_doubles(part, count - 1) }
}

proof fn long_by_twentieth(part: Int, count: Int) {
  require count >= 1
  claim is_long(big.power(part, count)) == is_long(big.power(part, min(count, 20)))
  claim if is_long(part) { is_long(big.power(part, count)) }

  at_least_doubles(part, 20)
}

// Wherever the base has a value, the term has the same one. The term isn't a plain 0.
pub spec fn stands_for(term: Term, base: Base) -> Bool {
  term.coefficient.top() != 0 and every point: Point { base.at(point).is_kept_by(term.at(point)) }
}

pub spec fn are_equivalent(substitutes: Substitutes) -> Bool {
  every base, term in substitutes { stands_for(term, base) }
}

// What a factor would come to if its base had this value.
pub spec fn power_of(base: Value, factor: Factor) -> Value {
  (if factor.is_absolute { base.abs() } else { base }).power(factor.exponent)
}

proof fn scaled_back(a: Value, b: Value) {
  require a.times(b) == value.one()
  claim every other: Value {
    a.times(b.times(other)) == other and b.times(a.times(other)) == other
  } by {
    value.times_associates(a, b, other)
  }
}

pub proof fn factors_replaced(term: Term, parts: [Term], point: Point) {
  require parts.size == term.factors.size
  claim if every at in 0..parts.size {
    term.factors[at].at(point).is_kept_by(parts[at].at(point))
  } {
    term.at(point).is_kept_by(term.coefficient.value().times(product_at(parts, point)))
  }

  if every at in 0..parts.size { term.factors[at].at(point).is_kept_by(parts[at].at(point)) } {
    value.each_kept(term.factors.map(factor => factor.at(point)), parts.map(part => part.at(point)))
  }
}
