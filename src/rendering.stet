// Turns the simplifier's form back into an expression, as a person would write it.

part of form

import big { Integer }
import ./expr { Expr }

pub fn render(sum: [Term]) -> Expr {
  var terms = sum.map(render_term)
  if terms.is_empty() { return :number(Fraction(0)) }
  if terms.size == 1 {
    return if sum[0].factors.is_empty() { :number(sum[0].coefficient) } else { terms.remove(0) }
  }

  // 1 - x reads better than -x + 1.
  if sum is [a, b] and a.coefficient.is_negative() and not b.coefficient.is_negative() {
    terms.reverse()
  }

  :sum(terms)
}

pub fn render_base(base: Base) -> Expr {
  match base {
    :variable(name) => :variable(name)
    :group(terms) => render(terms)
  }
}

fn render_term(term: Term) -> Expr {
  magnitude = render_quotient(term.coefficient.abs(), term.factors)
  if term.coefficient.is_negative() { :negation(magnitude) } else { magnitude }
}

// Writes at most one division, as in 3*x/(2*y^2).
fn render_quotient(coefficient: Fraction, factors: [Factor]) -> Expr {
  if factors.is_empty() { return :number(coefficient) }
  var above = unless_one(coefficient.numerator), below = unless_one(coefficient.denominator)
  for factor in factors {
    var written = render_base(factor.base)
    if factor.is_absolute { written = written.abs() }
    if factor.exponent.abs() != 1 { written = written.pow(factor.exponent.abs()) }
    if factor.exponent > 0 { above.push(written) } else { below.push(written) }
  }

  if below.is_empty() { product_of(above) } else { product_of(above).over(product_of(below)) }
}

fn unless_one(number: Integer) -> List<Expr> {
  if number.to_int() == 1 { [] } else { [:number(Fraction.ratio(number, Integer.from_int(1)))] }
}

fn product_of(take factors: List<Expr>) -> Expr {
  match factors.size {
    0 => :number(Fraction(1))
    1 => factors.remove(0)
    else => :product(factors)
  }
}
