// Runs squares and cubes of sums whose numbers have hundreds of thousands of bits.

import algebra { Expr, Fraction, Limits }

data Failed { what: Text }

const raised = Limits { max_power_bits: 100_000_000 }

fn tidied(text: Str, given: [Str], limits: Limits) -> Expr {
  facts = given.map(fact => algebra.parse_fact(fact))
  tidy = algebra.simplify(algebra.parse(text), facts, limits) catch e {
    fail Failed { what: "{text} was refused: {e}" }
  }

  if algebra.simplify(tidy.expression, facts, limits).expression != tidy.expression {
    fail Failed { what: "{text} changed again" }
  }

  tidy.expression
}

fn check(text: Str, given: [Str], limits: Limits, expected: Str) {
  if "{tidied(text, given, limits)}" != expected { fail Failed { what: "{text} has another form" } }
}

fn check_products() {
  for limits in [Limits {}, raised] {
    check("y*(x/2^400000 + 1)^3", [], limits, "y*(x/{Fraction(2).power(400_000)} + 1)^3")
  }

  for (days, exponent) in [(18_250, 3), (25_550, 2)] {
    (a, b) = (Fraction(3_650_437).power(days), Fraction(3_650_000).power(days))
    text = "w*(P*(1 + r/365)^{days} - T)^{exponent}"
    check(text, ["r == 0.0437"], Limits {}, "w*({a}*P/{b} - T)^{exponent}")
  }
}

fn main() { check_products() }
