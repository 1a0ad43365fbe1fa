// Simplifies arithmetic over variables with exact fractions, and lists every assumption it needed.

pub module

import scan
import ./src/expr
import ./src/fact { hold_at }
import ./src/fraction
import ./src/limits as bounds
import ./src/parser
import ./src/point
import ./src/simplifier
import ./src/substitution { gives_value }
import ./src/value

pub type Expr = expr.Expr
pub type Fact = fact.Fact
pub type Relation = fact.Relation
pub type Fraction = fraction.Fraction
pub type Function = expr.Function
pub type Limits = bounds.Limits
pub type Problem = bounds.Problem
pub type Simplified = simplifier.Simplified

// What an expression comes to at a point, for claims. It's a rational number, or undefined.
pub type Value = value.Value

// What the variables and functions stand for, in claims.
pub type Point = point.Point
pub type Answer = point.Answer

// Reads an expression such as "(x^2 - 1)/(x - 1) + 0.5*|y|".
pub fn parse(text: Str) -> Expr fails scan.ParseError | TooDeep { parser.parse(text) }

// Reads a fact such as "x > 0", "a != b", "defined(log(x))" or "defined_everywhere(sin)".
pub fn parse_fact(text: Str) -> Fact fails scan.ParseError | TooDeep { parser.parse_fact(text) }

// Returns a tidy expression that has the original's value wherever the facts and the returned
// conditions hold. It fails with `:division_by_zero` if it finds a divisor that's always zero.
pub fn simplify(expression: Expr, facts: [Fact] = [], limits: Limits = Limits {}) -> Simplified
    fails Problem | TooDeep {
  // Wherever the facts and the conditions hold, the result has exactly the original's value.
  claim if succeeds {
    every point: Point {
      if hold_at(facts, point) and hold_at(result.conditions, point) {
        expression.at(point).is_defined() and result.expression.at(point) == expression.at(point)
      }
    }
  }

  // No divisor is canceled silently. Nor is a call that might have no value. Where the original has
  // none, a condition is false.
  claim if succeeds {
    every point: Point {
      if hold_at(facts, point) and not expression.at(point).is_defined() {
        any condition in result.conditions { not condition.holds_at(point) }
      }
    }
  }

  // The conditions rule out nothing else.
  claim if succeeds {
    every point: Point {
      if hold_at(facts, point) and expression.at(point).is_defined() {
        hold_at(result.conditions, point)
      }
    }
  }

  // A variable whose value was given is in neither the result nor its conditions.
  claim if succeeds {
    every name: Text {
      if any given in facts { gives_value(given, name) } { not result.mentions(name) }
    }
  }

  // Limits aside, it only refuses an expression that has no value wherever the facts hold.
  claim if fails Problem(problem) {
    problem.is_a_limit() or every point: Point {
      not (hold_at(facts, point) and expression.at(point).is_defined())
    }
  }

  // It only says that facts conflict if they do.
  claim if fails Problem.contradictory_facts {
    every point: Point { not hold_at(facts, point) }
  }

  simplifier.simplify(expression, facts, limits)
}
