// Runs long and deep formulas through the package, as a program that generates them would.

import algebra
import ./helpers { Failed, joined, nested, run }

// Checks that the result is stable and hasn't exploded, and returns its text.
fn checked(name: Str, text: Str, given: [Text] = []) -> Text {
  written = "{run(name, text, given).stable_result()}"
  if written.size > 3 * text.size + 2_000 {
    fail Failed { what: "{name} grew from {text.size} bytes to {written.size}" }
  }

  written
}

fn check_result(name: Str, text: Str, expected: Str) {
  if checked(name, text) != expected { fail Failed { what: "{name} isn't {expected}" } }
}

// Checks that the printed result is accepted, and comes back the same.
fn check_reread(name: Str, text: Str) {
  written = checked(name, text)
  if "{run(name, written).tidy.expression}" != written {
    fail Failed { what: "{name} changed when it was read back" }
  }
}

fn check_too_deep(name: Str, text: Str) {
  formula = algebra.parse(text)
  _ = algebra.simplify(formula) catch TooDeep(_) { return }
  fail Failed { what: "{name} wasn't refused" }
}

fn levels_in(expression: algebra.Expr) -> Int {
  1 + match expression {
    :number(_) | :variable(_) => 0
    :sum(parts) | :product(parts) | :call(_, parts) =>
      parts.map(part => levels_in(part)).max() else 0
    :negation(inner) | :power(inner, _) | :absolute(inner) => levels_in(inner)
  }
}

// Each step has four levels, and comes back with seven, as a - 1/(y*|...|^3).
fn deepening(steps: Size) -> Text { nested(steps, n => "a{n} + (-1)*y^-1*|", "|^-3") }

// Results that are deeper than their formulas, on both sides of the limit of 4,000 levels.
fn check_deep_results() {
  check_reread("deeper by a sign", nested(800, n => "a{n} + (-2)*x*(", ")"))

  deepest = "u*(v + w*({deepening(574)}))"
  levels = levels_in(run("deepest result", deepest).tidy.expression)
  if levels != 4_000 {
    fail Failed { what: "the deepest result has {levels} levels" }
  }

  check_reread("deepest result", deepest)
  check_too_deep("one level more", "t + {deepest}")
  check_too_deep("a deep condition", "0/({deepening(600)})")
}

// Ten years of daily cash flows, with the amount that `amount` gives for each day.
fn check_cash_flows(name: Str, amount: fn(Int) -> Text) {
  text = joined(3_650, " + ", n => "{amount(n)}/(1 + r/365)^{n}")
  if checked(name, text).size >= 2 * text.size { fail Failed { what: "{name} doubled in length" } }
  conditions = run(name, text).tidy.conditions
  if conditions != [algebra.parse_fact("r + 365 != 0")] {
    fail Failed { what: "{name} has the conditions {conditions}" }
  }
}

// Calls max on a thousand arguments, and checks how many stay.
fn check_max(name: Str, left: Int, given: [Text], argument: fn(Int) -> Text) {
  written = checked("max of {name}", "max({joined(1_000, ", ", argument)})", given)
  if written.count(",") + 1 != left {
    fail Failed { what: "max of {name} hasn't {left} arguments" }
  }
}

fn check_calls() {
  check_max("variables", 1_000, [], n => "x{n}")
  check_max("shifts", 1, [], n => "x + {n}")
  check_max("lines", 1_000, ["x > 0"], n => "{n}*x - {n * n}")
  check_max("squares", 1_000, [], n => "(x - {n})^2")
  check_max("fractions", 1_000, [], n => "y{n}/(x + {n})")
  check_max("payoffs", 1_000, ["r > 0"], n => "c{n}/(1 + r/12)^{n}")
  check_max("calls", 1_000, [], n => "|f(x + {n}) - y|")
  check_max("a chain", 1, List.filled_by(1_000, n => "x{n} > x{n + 1}"), n => "x{n}")
  _ = checked("max in max", nested(1_000, n => "max(x{n}, ", ")"))
  _ = checked("floored balance", nested(120, _ => "max(0, ", "*(1 + r) - c)"), ["r > 0"])
  _ = checked("nested calls", nested(100, _ => "1/(1/b + 1/f(", "))"))
  deepest = nested(3_999, _ => "f(", ")")
  _ = algebra.parse_fact("defined({deepest})")
  if checked("deepest calls", deepest, ["defined_everywhere(f)"]) != deepest {
    fail Failed { what: "the deepest calls changed" }
  }
}

fn check_known_values() {
  values = List.filled_by(100_000, n => "x{n + 1} == {n + 1}/2")
  if checked("many values", joined(100_000, " + ", n => "x{n}*y"), values) != "2500025000*y" {
    fail Failed { what: "the many values have the wrong total" }
  }

  given: List<Text> = ["x == {"-".repeat(3_999)}2", "defined_everywhere(f)"]
  deepest = checked("deepest value", nested(3_999, _ => "f(", ")"), given)
  if deepest != nested(3_999, _ => "f(", ")", "-2") {
    fail Failed { what: "the deepest value wasn't put in" }
  }
}

fn main() {
  check_calls()
  check_known_values()
  check_deep_results()
  check_cash_flows("cash flows", n => "c{n}")
  check_cash_flows("equal cash flows", _ => "c")
  _ = checked("monthly discounts", nested(360, _ => "(", " + c)/(1 + r/12)"))
  check_reread("repeated squaring", nested(200, _ => "(", ")^2 + 1/2", "z"))
  _ = checked("nested kept divisors", nested(40, _ => "1/(", ")^2/1000 + x/1000"), ["y > 0"])
  check_result("like terms", joined(100_000, " + ", n => "{n}*x*y"), "5000050000*x*y")
  check_result(
    "telescoping product",
    joined(10_000, "*", n => "(x + {n})/(x + {n + 1})"),
    "(x + 1)/(x + 10001)",
  )
  check_result("hidden zeros", joined(5_000, " + ", n => "(x{n} + 1)^2 - x{n}^2 - 2*x{n}"), "5000")
  check_result("hidden ones", joined(200, "*", n => "(x^2 - {n * n})/(x - {n})/(x + {n})"), "1")
  check_result("large numbers", "(2/3)^100000*x/(2/3)^99999", "2*x/3")
  check_result("deepest parentheses", nested(3_999, _ => "(", ")"), "x")

  _ = checked("distinct terms", joined(100_000, " + ", n => "x{n}"))
  _ = checked("distinct factors", joined(100_000, "*", n => "x{n}"))
  _ = checked("wide fraction", "(a + b)*{joined(5_000, "*", n => "x{n}/y{n}")}")
  _ = checked("unrelated groups", joined(1_000, "*", n => "(x{n}^2 - 2)/(y{n}^2 - 2)"))
  _ = checked("discounted factors", joined(2_000, "*", n => "(1 + c{n}/(1 + r{n}/12))"))
  _ = checked("coprime groups", joined(1_000, "*", n => "(x + {n})/(x - {n})"))
  _ = checked("many fractions", joined(5_000, " + ", n => "1/(x + {n})"))
  _ = checked("many new divisors", joined(1_000, " + ", n => "(x{n} - 1)/(x{n}^2 - 1)"))
  _ = checked("parallel resistors", "1/({joined(5_000, " + ", n => "1/r{n}")})")
  _ = checked("large powers", joined(500, " + ", n => "(a + b + c + {n})^50"))
  _ = checked("harmonic number", joined(2_000, " + ", n => "1/{n}"))
  _ = checked("Horner's rule", nested(990, n => "{n} + x*(", ")"))
  _ = checked("discounted payments", nested(300, _ => "(", " + 1)/(1 + r)"))
  _ = checked("continued fraction", nested(600, n => "a{n} + 1/(", ")"))
  _ = checked("continued fraction in x", nested(300, _ => "x + 1/(", ")"))
  _ = checked("nested absolute values", nested(600, n => "|y{n} - ", "|"), ["x > 0"])

  chain = List.filled_by(5_000, n => "x{n} > x{n + 1}") + ["x5000 > 0"]
  if checked("chain of facts", "|x0|/x0", chain) != "1" { fail Failed { what: "the chain broke" } }

  // Each fact resolves the bars of the next, so this would take many minutes without
  // max_rereadings.
  barred = List.filled_by(5_000, n => "x{n + 1} > 2*x{n} - |x{n}|") + ["x0 > 0"]
  if checked("chain of facts with bars", "|x10|", barred) != "x10" {
    fail Failed { what: "the facts weren't read again" }
  }
}
