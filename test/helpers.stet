// What the scripts in this folder share.

import algebra { Expr, Fact, Limits, Simplified }

pub data Failed { what: Text }

// One call of simplify. The wait doesn't include parsing.
pub data Run { name: Text, facts: List<Fact>, limits: Limits, tidy: Simplified, wait: Duration }

// Parses a formula and its facts, and simplifies it. The name is for the messages.
pub fn run(name: Str, text: Str, given: [Text] = [], limits: Limits = Limits {}) -> Run {
  facts = given.map(fact => algebra.parse_fact(fact))
  formula = algebra.parse(text)
  start = Clock.monotonic()
  tidy = algebra.simplify(formula, facts, limits) catch e {
    fail Failed { what: "{name} was refused: {e}" }
  }

  wait = Clock.monotonic() - start
  Log.line("{name}: {wait}")
  Run { name, facts, limits, tidy, wait }
}

// Checks that simplifying the result again doesn't change it, and returns it.
pub fn Run.stable_result(self) -> Expr {
  if algebra.simplify(@tidy.expression, @facts, @limits).expression != @tidy.expression {
    fail Failed { what: "{@name} changed again" }
  }

  @tidy.expression
}

// Joins the parts for the numbers from 1 to `count`.
pub fn joined(count: Size, separator: Str, part: fn(Int) -> Text) -> Text {
  List.filled_by(count, at => part(at + 1)).join(separator)
}

pub fn nested(depth: Size, opener: fn(Int) -> Text, closer: Str, innermost: Str = "x") -> Text {
  "{joined(depth, "", opener)}{innermost}{closer.repeat(depth)}"
}
