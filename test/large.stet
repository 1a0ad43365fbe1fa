// Runs long and deep formulas through the package, as a program that generates them would.

import algebra

data Failed { what: Text }

fn repeated(count: Size, separator: Str, part: fn(Int) -> Text) -> Text {
  List.filled_by(count, at => part(at + 1)).join(separator)
}

fn nested(depth: Size, opener: fn(Int) -> Text, closer: Str, innermost: Str = "x") -> Text {
  "{repeated(depth, "", opener)}{innermost}{closer.repeat(depth)}"
}

// Checks that the result is settled and hasn't exploded, and returns it.
fn tidied(name: Str, text: Str, given: [Text] = []) -> Text {
  start = Clock.monotonic()
  facts = given.map(fact => algebra.parse_fact(fact))
  tidy = algebra.simplify(algebra.parse(text), facts).expression
  written = "{tidy}"
  Log.line("{name}: {text.size} bytes to {written.size}, in {Clock.monotonic() - start}")
  if algebra.simplify(tidy, facts).expression != tidy {
    fail Failed { what: "{name} changed again" }
  }

  if written.size > 3 * text.size + 2_000 { fail Failed { what: "{name} grew too much" } }
  written
}

fn check(name: Str, text: Str, expected: Str) {
  if tidied(name, text) != expected { fail Failed { what: "{name} isn't {expected}" } }
}

// Checks that the printed result is accepted, and comes back the same.
fn check_reread(name: Str, text: Str) {
  written = tidied(name, text)
  if "{algebra.simplify(algebra.parse(written)).expression}" != written {
    fail Failed { what: "{name} changed when it was read back" }
  }
}

fn check_too_deep(name: Str, text: Str) {
  formula = algebra.parse(text)
  _ = algebra.simplify(formula) catch TooDeep(_) { return }
  fail Failed { what: "{name} wasn't refused" }
}

fn levels_in(expression: algebra.Expr) -> Int {
  1 + match expression {
    :number(_) | :variable(_) => 0
    :sum(parts) | :product(parts) | :call(_, parts) =>
      parts.map(part => levels_in(part)).max() else 0
    :negation(inner) | :power(inner, _) | :absolute(inner) => levels_in(inner)
  }
}

// Each step has four levels, and comes back with seven, as a - 1/(y*|...|^3).
fn deepening(steps: Size) -> Text { nested(steps, n => "a{n} + (-1)*y^-1*|", "|^-3") }

// Results that are deeper than their formulas, on both sides of the limit of 4,000 levels.
fn check_deep_results() {
  check_reread("deeper by a sign", nested(800, n => "a{n} + (-2)*x*(", ")"))

  deepest = "u*(v + w*({deepening(574)}))"
  levels = levels_in(algebra.simplify(algebra.parse(deepest)).expression)
  if levels != 4_000 {
    fail Failed { what: "the deepest result has {levels} levels" }
  }

  check_reread("deepest result", deepest)
  check_too_deep("one level more", "t + {deepest}")
  check_too_deep("a deep condition", "0/({deepening(600)})")
}

// Ten years of daily cash flows, with the amount that `amount` gives for each day.
fn check_cash_flows(name: Str, amount: fn(Int) -> Text) {
  text = repeated(3_650, " + ", n => "{amount(n)}/(1 + r/365)^{n}")
  if tidied(name, text).size >= 2 * text.size { fail Failed { what: "{name} doubled in length" } }
  conditions = algebra.simplify(algebra.parse(text)).conditions
  if conditions != [algebra.parse_fact("r + 365 != 0")] {
    fail Failed { what: "{name} has the conditions {conditions}" }
  }
}

// Calls max on a thousand arguments, and checks how many stay.
fn check_max(name: Str, left: Int, given: [Text], argument: fn(Int) -> Text) {
  written = tidied("max of {name}", "max({repeated(1_000, ", ", argument)})", given)
  if written.count(",") + 1 != left {
    fail Failed { what: "max of {name} hasn't {left} arguments" }
  }
}

fn check_calls() {
  check_max("variables", 1_000, [], n => "x{n}")
  check_max("shifts", 1, [], n => "x + {n}")
  check_max("lines", 1_000, ["x > 0"], n => "{n}*x - {n * n}")
  check_max("squares", 1_000, [], n => "(x - {n})^2")
  check_max("fractions", 1_000, [], n => "y{n}/(x + {n})")
  check_max("payoffs", 1_000, ["r > 0"], n => "c{n}/(1 + r/12)^{n}")
  check_max("calls", 1_000, [], n => "|f(x + {n}) - y|")
  check_max("a chain", 1, List.filled_by(1_000, n => "x{n} > x{n + 1}"), n => "x{n}")
  _ = tidied("max in max", nested(1_000, n => "max(x{n}, ", ")"))
  _ = tidied("floored balance", nested(120, _ => "max(0, ", "*(1 + r) - c)"), ["r > 0"])
  _ = tidied("nested calls", nested(100, _ => "1/(1/b + 1/f(", "))"))
  deepest = nested(3_999, _ => "f(", ")")
  _ = algebra.parse_fact("defined({deepest})")
  if tidied("deepest calls", deepest, ["defined_everywhere(f)"]) != deepest {
    fail Failed { what: "the deepest calls changed" }
  }
}

fn check_known_values() {
  values = List.filled_by(100_000, n => "x{n + 1} == {n + 1}/2")
  if tidied("many values", repeated(100_000, " + ", n => "x{n}*y"), values) != "2500025000*y" {
    fail Failed { what: "the many values have the wrong total" }
  }

  given: List<Text> = ["x == {"-".repeat(3_999)}2", "defined_everywhere(f)"]
  deepest = tidied("deepest value", nested(3_999, _ => "f(", ")"), given)
  if deepest != nested(3_999, _ => "f(", ")", "-2") {
    fail Failed { what: "the deepest value wasn't put in" }
  }
}

fn main() {
  check_calls()
  check_known_values()
  check_deep_results()
  check_cash_flows("cash flows", n => "c{n}")
  check_cash_flows("equal cash flows", _ => "c")
  _ = tidied("monthly discounts", nested(360, _ => "(", " + c)/(1 + r/12)"))
  check_reread("repeated squaring", nested(200, _ => "(", ")^2 + 1/2", "z"))
  _ = tidied("nested kept divisors", nested(40, _ => "1/(", ")^2/1000 + x/1000"), ["y > 0"])
  check("like terms", repeated(100_000, " + ", n => "{n}*x*y"), "5000050000*x*y")
  check(
    "telescoping product",
    repeated(10_000, "*", n => "(x + {n})/(x + {n + 1})"),
    "(x + 1)/(x + 10001)",
  )
  check("hidden zeros", repeated(5_000, " + ", n => "(x{n} + 1)^2 - x{n}^2 - 2*x{n}"), "5000")
  check("hidden ones", repeated(200, "*", n => "(x^2 - {n * n})/(x - {n})/(x + {n})"), "1")
  check("large numbers", "(2/3)^100000*x/(2/3)^99999", "2*x/3")
  check("deepest parentheses", nested(3_999, _ => "(", ")"), "x")

  _ = tidied("distinct terms", repeated(100_000, " + ", n => "x{n}"))
  _ = tidied("distinct factors", repeated(100_000, "*", n => "x{n}"))
  _ = tidied("wide fraction", "(a + b)*{repeated(5_000, "*", n => "x{n}/y{n}")}")
  _ = tidied("unrelated groups", repeated(1_000, "*", n => "(x{n}^2 - 2)/(y{n}^2 - 2)"))
  _ = tidied("discounted factors", repeated(2_000, "*", n => "(1 + c{n}/(1 + r{n}/12))"))
  _ = tidied("coprime groups", repeated(1_000, "*", n => "(x + {n})/(x - {n})"))
  _ = tidied("many fractions", repeated(5_000, " + ", n => "1/(x + {n})"))
  _ = tidied("many new divisors", repeated(1_000, " + ", n => "(x{n} - 1)/(x{n}^2 - 1)"))
  _ = tidied("parallel resistors", "1/({repeated(5_000, " + ", n => "1/r{n}")})")
  _ = tidied("large powers", repeated(500, " + ", n => "(a + b + c + {n})^50"))
  _ = tidied("harmonic number", repeated(2_000, " + ", n => "1/{n}"))
  _ = tidied("Horner's rule", nested(990, n => "{n} + x*(", ")"))
  _ = tidied("discounted payments", nested(300, _ => "(", " + 1)/(1 + r)"))
  _ = tidied("continued fraction", nested(600, n => "a{n} + 1/(", ")"))
  _ = tidied("continued fraction in x", nested(300, _ => "x + 1/(", ")"))
  _ = tidied("nested absolute values", nested(600, n => "|y{n} - ", "|"), ["x > 0"])

  chain = List.filled_by(5_000, n => "x{n} > x{n + 1}") + ["x5000 > 0"]
  if tidied("chain of facts", "|x0|/x0", chain) != "1" { fail Failed { what: "the chain broke" } }

  // Each fact resolves the bars of the next, so this would take many minutes without
  // max_rereadings.
  barred = List.filled_by(5_000, n => "x{n + 1} > 2*x{n} - |x{n}|") + ["x0 > 0"]
  if tidied("chain of facts with bars", "|x10|", barred) != "x10" {
    fail Failed { what: "the facts weren't read again" }
  }
}
