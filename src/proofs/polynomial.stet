// Why multiplying out keeps a value.

part of polynomial

proof fn one_power_more(sum: [Term], base: [Term], count: Int) {
  require count >= 0
  claim every point: Point {
    sum_at(sum, point).times(sum_at(base, point).power(count + 1))
      == sum_at(sum, point).times(sum_at(base, point).power(count)).times(sum_at(base, point))
  } by {
    value.times_associates(
      sum_at(sum, point),
      sum_at(base, point).power(count),
      sum_at(base, point),
    )
  }
}

// The total of the products of a's terms and b's, up to this pair.
spec fn multiplied_up_to(a: [Term], b: [Term], row: Int, column: Int, point: Point) -> value.Value {
  require 0 <= row < a.size, 0 <= column <= b.size

  sum_at(a[..row], point)
    .times(sum_at(b, point))
    .plus(a[row].at(point).times(sum_at(b[..column], point)))
}

proof fn next_pair(a: [Term], b: [Term], row: Int, column: Int) {
  require 0 <= row < a.size, 0 <= column < b.size
  claim every point: Point {
    multiplied_up_to(a, b, row, column + 1, point)
      == multiplied_up_to(a, b, row, column, point)
        .plus(a[row].at(point).times(b[column].at(point)))
  } by {
    left = a[row].at(point)
    form.next_term(b, column)
    value.times_distributes(left, sum_at(b[..column], point), b[column].at(point))
    value.plus_associates(
      sum_at(a[..row], point).times(sum_at(b, point)),
      left.times(sum_at(b[..column], point)),
      left.times(b[column].at(point)),
    )
  }
}

proof fn next_row(a: [Term], b: [Term], row: Int) {
  require 0 <= row < a.size
  claim every point: Point {
    multiplied_up_to(a, b, row, b.size, point)
      == sum_at(a[..row + 1], point).times(sum_at(b, point))
  } by {
    form.next_term(a, row)
    value.times_distributes(sum_at(b, point), sum_at(a[..row], point), a[row].at(point))
  }
}

proof fn two_terms_multiplied(a: Term, b: Term, factors: [Factor]) {
  require is_permutation(factors, a.factors + b.factors)
  claim every point: Point {
    a.at(point).times(b.at(point))
      == a.coefficient.value().times(b.coefficient.value()).times(factors_at(factors, point))
  } by {
    form.factors_reordered(factors, a.factors + b.factors)
    value.times_regroups(
      a.coefficient.value(),
      factors_at(a.factors, point),
      b.coefficient.value(),
      factors_at(b.factors, point),
    )
  }
}

proof fn zero_powers_dropped(factors: [Factor]) {
  decreases factors.size
  claim keeps_product(factors, factors.filter(factor => factor.exponent != 0))

  if factors.size > 0 {
    zero_powers_dropped(factors[..factors.size - 1])
    form.next_factor(factors, factors.size - 1)
  }
}
