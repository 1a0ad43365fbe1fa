// The harm that must never happen, stated with the calls that a program really makes.

import ./algebra { Expr, Fact, Fraction, Limits, Problem, Relation }
import ./src/point { point_of }
import ./src/value

// A program checks the facts and the conditions on its numbers, and then uses the result in place
// of its formula. It's been misled if either divides by zero, or if the two give different numbers.
pub fn misleads(formula: Expr, facts: [Fact], limits: Limits, values: Map<Text, Fraction>) -> Bool
    fails Problem | TooDeep {
  claim if succeeds { not result }

  tidy = algebra.simplify(formula, facts, limits)
  if not all_hold(facts, values) or not all_hold(tidy.conditions, values) { return false }
  wanted = formula.evaluate(values) catch Problem.division_by_zero { return true }
  got = tidy.expression.evaluate(values) catch Problem.division_by_zero { return true }
  proof value.negation_cancels(got.value())
  Relation.unequal.holds(got, wanted)
}

fn all_hold(facts: [Fact], values: Map<Text, Fraction>) -> Bool {
  claim if succeeds and result {
    every given in facts { given.holds_at(point_of(values)) }
  }

  facts.all(given => given.holds(values))
}
