// Expressions as callers see them, and what they mean.

part printing

import ./extreme
import ./fraction { Fraction }
import ./limits { Limits, Problem, max_nesting }
import ./point { Point, point_of, variable_at }
import ./value { Value, product, total }

// A difference is a sum with a negation in it, and a quotient is a product with a power of -1 in
// it. An empty sum is 0, and an empty product is 1.
pub type Expr =
  | number(Fraction)
  | variable(Text)
  | sum(List<Expr>)
  | product(List<Expr>)
  | negation(Expr)
  | power(Expr, Int)
  | absolute(Expr)
  | call(Text, List<Expr>)

// Any other name is one of the user's functions.
pub fn is_built_in(name: Str) -> Bool { name == "abs" or extreme.named(name) is not none }

// Whether a function can be called with this many arguments.
pub fn takes(name: Str, count: Int) -> Bool {
  if name == "abs" { count == 1 } else { count > 0 }
}

pub spec fn call_at(name: Text, arguments: [Value], point: Point) -> Value {
  if arguments.size == 0 or any argument in arguments { not argument.is_defined() } {
    return value.undefined()
  }

  if name == "abs" {
    return if arguments.size == 1 { arguments[0].abs() } else { value.undefined() }
  }

  if extreme.named(name) is some(kind) { kind.of(arguments) } else { point.answer(name, arguments) }
}

// What an expression means. It's undefined if any part of it divides by zero, or is a call that has
// no value.
pub spec fn Expr.at(self, point: Point) -> Value {
  match self {
    :number(number) => number.value()
    :variable(name) => variable_at(name, point)
    :sum(terms) => total(terms.map(term => term.at(point)))
    :product(factors) => product(factors.map(factor => factor.at(point)))
    :negation(inner) => inner.at(point).negated()
    :power(base, exponent) => base.at(point).power(exponent)
    :absolute(inner) => inner.at(point).abs()
    :call(name, arguments) => call_at(name, arguments.map(argument => argument.at(point)), point)
  }
}

pub fn Expr.plus(take self, take other: Expr) -> Expr {
  claim every point: Point { result.at(point) == @at(point).plus(other.at(point)) }

  // A sum that's built in a loop gets longer, and not deeper.
  var terms: List<Expr> = match take self {
    :sum(earlier) => earlier
    single => [single]
  }

  proof one_part_more(terms, other)
  terms.push(other)
  :sum(terms)
}

pub fn Expr.times(take self, take other: Expr) -> Expr {
  claim every point: Point { result.at(point) == @at(point).times(other.at(point)) }

  var factors: List<Expr> = match take self {
    :product(earlier) => earlier
    single => [single]
  }

  proof one_part_more(factors, other)
  factors.push(other)
  :product(factors)
}

pub fn Expr.minus(take self, take other: Expr) -> Expr { @plus(:negation(other)) }
pub fn Expr.over(take self, take divisor: Expr) -> Expr { @times(:power(divisor, -1)) }
pub fn Expr.pow(take self, exponent: Int) -> Expr { :power(self, exponent) }
pub fn Expr.negated(take self) -> Expr { :negation(self) }
pub fn Expr.abs(take self) -> Expr { :absolute(self) }

// Returns the exact value. Any division by zero fails, even in a part that's multiplied by 0. So
// does a call of one of the user's functions, which needs evaluate_with.
pub fn Expr.evaluate(self, values: Map<Text, Fraction>, limits: Limits = Limits {}) -> Fraction
    fails Problem | TooDeep {
  max_depth max_nesting
  spec point = point_of(values)
  claim if succeeds { result.value() == @at(point) }
  claim if fails Problem.division_by_zero { not @at(point).is_defined() }

  match self {
    :number(number) => number
    :variable(name) => values.get(name) else fail Problem.no_value(name)
    :sum(terms) => {
      var sum = Fraction(0)
      spec parts = terms.map(term => term.at(point))
      for at, term in terms {
        invariant sum.value() == total(parts[..at])

        sum = sum.plus(term.evaluate(values, limits))
      }

      sum
    }
    :product(factors) => {
      var multiple = Fraction(1)
      spec parts = factors.map(factor => factor.at(point))
      for at, factor in factors {
        invariant multiple.value() == product(parts[..at])

        multiple = multiple.times(factor.evaluate(values, limits))
      }

      multiple
    }
    :negation(inner) => inner.evaluate(values, limits).negated()
    :power(base, exponent) => limits.power(base.evaluate(values, limits), exponent)
    :absolute(inner) => inner.evaluate(values, limits).abs()
    :call(name, arguments) => {
      if not takes(name, arguments.size) { fail Problem.wrong_arguments(name) }
      if name == "abs" { return arguments[0].evaluate(values, limits).abs() }
      kind = extreme.named(name) else fail Problem.no_function(name)
      spec parts = arguments.map(argument => argument.at(point))
      var numbers = List<Fraction>()
      for at, argument in arguments {
        invariant numbers.size == at
          and every done in 0..at { numbers[done].value() == parts[done] }

        numbers.push(argument.evaluate(values, limits))
      }

      prove numbers.map(number => number.value()) == parts
      kind.pick(numbers)
    }
  }
}

// One of the user's functions. It returns none where it has no value.
pub type Function = fn([Fraction]) -> Fraction?

// Like evaluate, with the user's functions. Any call that has no value fails.
pub fn Expr.evaluate_with(
  self,
  values: Map<Text, Fraction>,
  functions: Map<Text, Function>,
  limits: Limits = Limits {},
) -> Fraction fails Problem | TooDeep {
  @answered(values, functions, limits).evaluate(values, limits)
}

// Puts its answer in the place of each call of the user's functions.
fn Expr.answered(
  self,
  values: Map<Text, Fraction>,
  functions: Map<Text, Function>,
  limits: Limits,
) -> Expr {
  max_depth max_nesting

  match self {
    :number(_) | :variable(_) => self
    :sum(terms) => :sum(terms.map(term => term.answered(values, functions, limits)))
    :product(factors) => :product(factors.map(factor => factor.answered(values, functions, limits)))
    :negation(inner) => inner.answered(values, functions, limits).negated()
    :power(base, exponent) => base.answered(values, functions, limits).pow(exponent)
    :absolute(inner) => inner.answered(values, functions, limits).abs()
    :call(name, arguments) if is_built_in(name) =>
      :call(name, arguments.map(argument => argument.answered(values, functions, limits)))
    :call(name, arguments) => {
      if not takes(name, arguments.size) { fail Problem.wrong_arguments(name) }
      function = functions.get(name) else fail Problem.no_function(name)
      numbers = arguments.map(
        argument => argument.answered(values, functions, limits).evaluate(values, limits)
      )
      :number(function(numbers) else fail Problem.undefined_call(name))
    }
  }
}

pub spec fn values_of(parts: [Expr], point: Point) -> List<Value> {
  parts.map(part => part.at(point))
}

pub proof fn one_part_more(parts: [Expr], last: Expr) {
  claim every point: Point {
    total(values_of(parts + [last], point)) == total(values_of(parts, point)).plus(last.at(point))
      and product(values_of(parts + [last], point))
        == product(values_of(parts, point)).times(last.at(point))
  } by {
    value.one_value(last.at(point))
    value.joined(values_of(parts, point), [last.at(point)])
  }
}
