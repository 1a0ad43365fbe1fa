// Turns the simplifier's form back into an expression, as a person would write it.

part of form

import big { Integer }
import ./expr { Expr, values_of }

pub fn render(sum: [Term]) -> Expr {
  claim every point: Point { result.at(point) == sum_at(sum, point) }

  var terms = sum.map(render_term)
  spec in_order = terms
  prove every point: Point { values_of(terms, point) == sum.map(term => term.at(point)) }
  if terms.is_empty() { return :number(Fraction(0)) }
  if terms.size == 1 {
    return if sum[0].factors.is_empty() { :number(sum[0].coefficient) } else { terms.remove(0) }
  }

  // 1 - x reads better than -x + 1.
  if sum is [a, b] and a.coefficient.is_negative() and not b.coefficient.is_negative() {
    terms.reverse()
  }

  prove every point: Point {
    total(values_of(terms, point)) == total(values_of(in_order, point))
  }

  :sum(terms)
}

pub fn render_base(base: Base) -> Expr {
  claim every point: Point { result.at(point) == base.at(point) }

  match base {
    :variable(name) => :variable(name)
    :call(call) => :call(call.name, call.arguments.map(argument => render(argument)))
    :group(terms, _) | :kept(terms, _) => render(terms)
  }
}

fn render_term(term: Term) -> Expr {
  claim every point: Point { result.at(point) == term.at(point) } by {
    value.times_associates(
      value.minus_one(),
      term.coefficient.value().abs(),
      factors_at(term.factors, point),
    )
    value.negation_cancels(term.coefficient.value())
  }

  magnitude = render_quotient(term.coefficient.abs(), term.factors)
  if term.coefficient.is_negative() { :negation(magnitude) } else { magnitude }
}

// Writes at most one division, as in 3*x/(2*y^2).
fn render_quotient(coefficient: Fraction, factors: [Factor]) -> Expr {
  claim every point: Point {
    result.at(point) == coefficient.value().times(factors_at(factors, point))
  }

  if factors.is_empty() { return :number(coefficient) }
  var above = unless_one(coefficient.numerator), below = unless_one(coefficient.denominator)
  proof is_top_over_bottom(coefficient)
  for at, factor in factors {
    invariant every point: Point {
      quotient_at(above, below, point)
        == coefficient.value().times(factors_at(factors[..at], point))
    }

    written = render_power(factor)
    proof next_factor_written(coefficient.value(), factors, at, above, below, written)
    if factor.exponent > 0 { above.push(written) } else { below.push(written) }
  }

  if below.is_empty() { product_of(above) } else { product_of(above).over(product_of(below)) }
}

// Leaves out the exponent's sign.
fn render_power(factor: Factor) -> Expr {
  claim every point: Point { result.at(point) == unsigned_power(factor, point) }

  var written = render_base(factor.base)
  if factor.is_absolute { written = written.abs() }
  if factor.exponent.abs() != 1 { written.pow(factor.exponent.abs()) } else { written }
}

fn unless_one(number: Integer) -> List<Expr> {
  claim every point: Point {
    product(values_of(result, point)) == value.ratio(number.value(), 1)
  }

  if number.to_int() == 1 { [] } else { [:number(Fraction.ratio(number, Integer.from_int(1)))] }
}

fn product_of(take factors: List<Expr>) -> Expr {
  claim every point: Point { result.at(point) == product(values_of(factors, point)) }

  match factors.size {
    0 => :number(Fraction(1))
    1 => factors.remove(0)
    else => :product(factors)
  }
}
