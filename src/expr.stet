// Expressions as callers see them, and what they mean.

part printing

import ./fraction { Fraction }
import ./limits { Limits, Problem, max_nesting }

// A difference is a sum with a negation in it, and a quotient is a product with a power of -1 in
// it. An empty sum is 0, and an empty product is 1.
pub type Expr =
  | number(Fraction)
  | variable(Text)
  | sum(List<Expr>)
  | product(List<Expr>)
  | negation(Expr)
  | power(Expr, Int)
  | absolute(Expr)

pub fn Expr.plus(take self, take other: Expr) -> Expr {
  // A sum that's built in a loop gets longer, and not deeper.
  var terms: List<Expr> = match take self {
    :sum(earlier) => earlier
    single => [single]
  }

  terms.push(other)
  :sum(terms)
}

pub fn Expr.times(take self, take other: Expr) -> Expr {
  var factors: List<Expr> = match take self {
    :product(earlier) => earlier
    single => [single]
  }

  factors.push(other)
  :product(factors)
}

pub fn Expr.minus(take self, take other: Expr) -> Expr { @plus(:negation(other)) }
pub fn Expr.over(take self, take divisor: Expr) -> Expr { @times(:power(divisor, -1)) }
pub fn Expr.pow(take self, exponent: Int) -> Expr { :power(self, exponent) }
pub fn Expr.negated(take self) -> Expr { :negation(self) }
pub fn Expr.abs(take self) -> Expr { :absolute(self) }

// Returns the exact value. Any division by zero fails, even in a part that's multiplied by 0.
pub fn Expr.evaluate(self, values: Map<Text, Fraction>, limits: Limits = Limits {}) -> Fraction
    fails Problem | TooDeep {
  max_depth max_nesting

  match self {
    :number(number) => number
    :variable(name) => values.get(name) else fail Problem.no_value(name)
    :sum(terms) => {
      var total = Fraction(0)
      for term in terms { total = total.plus(term.evaluate(values, limits)) }
      total
    }
    :product(factors) => {
      var total = Fraction(1)
      for factor in factors { total = total.times(factor.evaluate(values, limits)) }
      total
    }
    :negation(inner) => inner.evaluate(values, limits).negated()
    :power(base, exponent) => limits.power(base.evaluate(values, limits), exponent)
    :absolute(inner) => inner.evaluate(values, limits).abs()
  }
}
