// The harm that must never happen, stated with the calls that a program really makes.

import ./algebra { Expr, Fact, Fraction, Function, Limits, Point, Problem, Relation }
import ./src/value

// A program checks the facts and the conditions on its numbers, and then uses the result in place
// of its formula. It's been misled if either has no value, or if the two give different numbers.
pub fn misleads(
  formula: Expr,
  facts: [Fact],
  limits: Limits,
  values: Map<Text, Fraction>,
  functions: Map<Text, Function>,
) -> Bool fails Problem | TooDeep {
  claim if succeeds and functions.is_empty() { not result }

  // Some point follows the functions if their answers only depend on their arguments' values.
  claim if succeeds {
    every point: Point {
      if point.follows(values, functions) { not result }
    }
  }

  spec plain = Point { values, answers: [] }
  prove not functions.is_empty() or plain.follows(values, functions)
  tidy = algebra.simplify(formula, facts, limits)
  if not all_hold(facts, values, functions) or not all_hold(tidy.conditions, values, functions) {
    return false
  }

  wanted = value_of(formula, values, functions) else return true
  got = value_of(tidy.expression, values, functions) else return true
  proof value.negation_cancels(got.value())
  Relation.unequal.holds(got, wanted)
}

fn value_of(
  formula: Expr,
  values: Map<Text, Fraction>,
  functions: Map<Text, Function>,
) -> Fraction? {
  some(formula.evaluate(values, functions: functions)) catch Problem.division_by_zero
      | Problem.undefined_call(_) {
    none
  }
}

fn all_hold(facts: [Fact], values: Map<Text, Fraction>, functions: Map<Text, Function>) -> Bool {
  claim if succeeds and result {
    every point: Point {
      if point.follows(values, functions) {
        every given in facts { given.holds_at(point) }
      }
    }
  }

  for at, given in facts {
    invariant every point: Point {
      if point.follows(values, functions) {
        every done in facts[..at] { done.holds_at(point) }
      }
    }

    if not given.holds(values, Limits {}, functions) { return false }
  }

  true
}
