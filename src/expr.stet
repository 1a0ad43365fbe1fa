// Expressions as callers see them, and what they mean.

part printing

import ./extreme
import ./fraction { Fraction }
import ./limits { Limits, Problem, max_nesting }
import ./point { Function, Point, value_of, variable_at }
import ./value { Value, product, total }

// A difference is a sum with a negation in it, and a quotient is a product with a power of -1 in
// it. An empty sum is 0, and an empty product is 1.
pub type Expr =
  | number(Fraction)
  | variable(Text)
  | sum(List<Expr>)
  | product(List<Expr>)
  | negation(Expr)
  | power(Expr, Int)
  | absolute(Expr)
  | call(Text, List<Expr>)

// Any other name is one of the user's functions.
fn is_built_in(name: Str) -> Bool { name == "abs" or extreme.named(name) is not none }

// Whether a function can be called with this many arguments.
pub fn takes(name: Str, count: Int) -> Bool {
  if name == "abs" { count == 1 } else { count > 0 }
}

pub spec fn call_at(name: Text, arguments: [Value], point: Point) -> Value {
  if arguments.size == 0 or any argument in arguments { not argument.is_defined() } {
    return value.undefined()
  }

  if name == "abs" {
    return if arguments.size == 1 { arguments[0].abs() } else { value.undefined() }
  }

  if extreme.named(name) is some(kind) { kind.of(arguments) } else { point.answer(name, arguments) }
}

// What an expression means. It's undefined if any part of it divides by zero, or is a call that has
// no value.
pub spec fn Expr.at(self, point: Point) -> Value {
  match self {
    :number(number) => number.value()
    :variable(name) => variable_at(name, point)
    :sum(terms) => total(terms.map(term => term.at(point)))
    :product(factors) => product(factors.map(factor => factor.at(point)))
    :negation(inner) => inner.at(point).negated()
    :power(base, exponent) => base.at(point).power(exponent)
    :absolute(inner) => inner.at(point).abs()
    :call(name, arguments) => call_at(name, arguments.map(argument => argument.at(point)), point)
  }
}

pub fn Expr.plus(take self, take other: Expr) -> Expr {
  claim every point: Point { result.at(point) == @at(point).plus(other.at(point)) }

  // A sum that's built in a loop gets longer, and not deeper.
  var terms: List<Expr> = match take self {
    :sum(earlier) => earlier
    single => [single]
  }

  proof one_part_more(terms, other)
  terms.push(other)
  :sum(terms)
}

pub fn Expr.times(take self, take other: Expr) -> Expr {
  claim every point: Point { result.at(point) == @at(point).times(other.at(point)) }

  var factors: List<Expr> = match take self {
    :product(earlier) => earlier
    single => [single]
  }

  proof one_part_more(factors, other)
  factors.push(other)
  :product(factors)
}

pub fn Expr.minus(take self, take other: Expr) -> Expr { @plus(:negation(other)) }
pub fn Expr.over(take self, take divisor: Expr) -> Expr { @times(:power(divisor, -1)) }
pub fn Expr.pow(take self, exponent: Int) -> Expr { :power(self, exponent) }
pub fn Expr.negated(take self) -> Expr { :negation(self) }
pub fn Expr.abs(take self) -> Expr { :absolute(self) }

// Returns the exact value. Any part that has none fails, even if it's multiplied by 0.
pub fn Expr.evaluate(
  self,
  values: Map<Text, Fraction>,
  limits: Limits = Limits {},
  functions: Map<Text, Function> = Map(),
) -> Fraction fails Problem | TooDeep {
  max_depth max_nesting
  claim if succeeds {
    every point: Point {
      if point.follows(values, functions) { result.value() == @at(point) }
    }
  }

  claim if fails Problem.division_by_zero or fails Problem.undefined_call(_) {
    every point: Point {
      if point.follows(values, functions) { not @at(point).is_defined() }
    }
  }

  match self {
    :number(number) => number
    :variable(name) => values.get(name) else fail Problem.no_value(name)
    :sum(terms) => {
      var sum = Fraction(0)
      for at, term in terms {
        invariant every point: Point {
          if point.follows(values, functions) {
            sum.value() == total(values_of(terms[..at], point))
          }
        }

        proof next_part(terms, at)
        sum = sum.plus(term.evaluate(values, limits, functions))
      }

      sum
    }
    :product(factors) => {
      var multiple = Fraction(1)
      for at, factor in factors {
        invariant every point: Point {
          if point.follows(values, functions) {
            multiple.value() == product(values_of(factors[..at], point))
          }
        }

        proof next_part(factors, at)
        multiple = multiple.times(factor.evaluate(values, limits, functions))
      }

      multiple
    }
    :negation(inner) => inner.evaluate(values, limits, functions).negated()
    :power(base, exponent) => limits.power(base.evaluate(values, limits, functions), exponent)
    :absolute(inner) => inner.evaluate(values, limits, functions).abs()
    :call(name, arguments) => {
      if not takes(name, arguments.size) { fail Problem.wrong_arguments(name) }
      if not is_built_in(name) and not functions.has(name) { fail Problem.no_function(name) }
      var numbers = List<Fraction>()
      for at, argument in arguments {
        invariant numbers.size == at
        invariant every point: Point {
          if point.follows(values, functions) {
            every done in 0..at { numbers[done].value() == arguments[done].at(point) }
          }
        }

        numbers.push(argument.evaluate(values, limits, functions))
      }

      prove every point: Point {
        if point.follows(values, functions) {
          numbers.map(number => number.value()) == arguments.map(argument => argument.at(point))
        }
      }

      applied(name, numbers, functions) else fail Problem.undefined_call(name)
    }
  }
}

fn applied(name: Text, arguments: [Fraction], functions: Map<Text, Function>) -> Fraction? {
  proved require takes(name, arguments.size)
  claim every point: Point {
    if point.follows(point.values, functions) {
      value_of(result) == call_at(name, arguments.map(argument => argument.value()), point)
    }
  }

  if name == "abs" { return arguments[0].abs() }
  if extreme.named(name) is some(kind) { return kind.pick(arguments) }
  function = functions.get(name) else panic("the function was looked for")
  function(arguments)
}

pub spec fn values_of(parts: [Expr], point: Point) -> List<Value> {
  parts.map(part => part.at(point))
}

pub proof fn one_part_more(parts: [Expr], last: Expr) {
  claim every point: Point {
    total(values_of(parts + [last], point)) == total(values_of(parts, point)).plus(last.at(point))
      and product(values_of(parts + [last], point))
        == product(values_of(parts, point)).times(last.at(point))
  } by {
    value.one_value(last.at(point))
    value.joined(values_of(parts, point), [last.at(point)])
  }
}

proof fn next_part(parts: [Expr], at: Int) {
  require 0 <= at < parts.size
  claim every point: Point {
    total(values_of(parts[..at + 1], point))
        == total(values_of(parts[..at], point)).plus(parts[at].at(point))
      and product(values_of(parts[..at + 1], point))
        == product(values_of(parts[..at], point)).times(parts[at].at(point))
  }

  prove parts[..at + 1] == parts[..at] + [parts[at]]

  one_part_more(parts[..at], parts[at])
}
