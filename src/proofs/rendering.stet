// Why a term has the same value when it's written with one division.

part of form

spec fn quotient_at(above: [Expr], below: [Expr], point: Point) -> Value {
  product(values_of(above, point)).times(product(values_of(below, point)).power(-1))
}

spec fn unsigned_power(factor: Factor, point: Point) -> Value {
  base = factor.base.at(point)
  (if factor.is_absolute { base.abs() } else { base }).power(max(factor.exponent, -factor.exponent))
}

proof fn is_top_over_bottom(number: Fraction) {
  claim number.value()
    == value.ratio(number.top(), 1).times(value.ratio(number.bottom(), 1).power(-1))

  value.product_of_ratios(number.top(), 1, 1, number.bottom())
}

proof fn next_factor_written(
  start: Value,
  factors: [Factor],
  at: Int,
  above: [Expr],
  below: [Expr],
  written: Expr,
) {
  require 0 <= at < factors.size

  spec factor = factors[at]

  require every point: Point { written.at(point) == unsigned_power(factor, point) }
  require every point: Point {
    quotient_at(above, below, point) == start.times(factors_at(factors[..at], point))
  }

  claim every point: Point {
    start.times(factors_at(factors[..at + 1], point))
      == if factor.exponent > 0 {
        quotient_at(above + [written], below, point)
      } else {
        quotient_at(above, below + [written], point)
      }
  } by {
    top = product(values_of(above, point))
    bottom = product(values_of(below, point))
    next_factor(factors, at)
    expr.one_part_more(above, written)
    expr.one_part_more(below, written)
    value.times_associates(start, factors_at(factors[..at], point), factor.at(point))
    value.times_associates(top, bottom.power(-1), factor.at(point))
    if factor.exponent > 0 {
      value.times_associates(top, factor.at(point), bottom.power(-1))
    } else {
      value.exponents_multiply(factor.base.at(point), -factor.exponent, -1)
      value.exponents_multiply(factor.base.at(point).abs(), -factor.exponent, -1)
      prove written.at(point).power(-1) == factor.at(point)
      value.power_of_times(bottom, written.at(point), -1)
    }
  }
}
