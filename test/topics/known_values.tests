// Facts that give a variable its value.

import algebra { Fact, Limits, Problem, parse, parse_fact, simplify }
import ./helpers { answer }

test "a value that a fact gives is put in" {
  expect answer("x*y + x^2 + y", [each("x == 3", "3 == x")]) == "4*y + 9"
  expect answer("x*y + x^2 + y", ["x == 3", "y == 0.25"]) == "10"
  expect answer("a*x^2 + |x|", ["x == -1/2"]) == "a/4 + 1/2"
  expect answer("P*(1 + r)^2", ["r == 0.06/12"]) == "40401*P/40000"
  expect answer("3*x - 2^70", ["x == (2^70 + 1)/3"]) == "1"
  expect "{simplify(parse("x + y"), [Fact { left: :variable("x"), relation: :equal }])}" == "y"
}

test "a tax is worked out from its rates and thresholds" {
  tax = "lo*max(0, min(pay, top) - free) + hi*max(0, pay - top)"
  band = each("pay >= 60000", "pay >= top")
  expect answer(tax, ["lo == 0.2", "hi == 0.4", "free == 12000", "top == 50000", band])
    == "2*pay/5 - 12400"
}

test "a value goes into calls and conditions, and leaves a function of the same name alone" {
  expect answer("sqrt(x) + x", ["x == 4"]) == "sqrt(4) + 4 if defined(sqrt(4))"
  expect answer("x(x) + x", ["x == 3"]) == "x(3) + 3 if defined(x(3))"
  expect answer("x(x) + x", ["x == 3", "defined_everywhere(x)"]) == "x(3) + 3"
  expect answer("(y - x)/(y - x)", ["x == 3"]) == "1 if y - 3 != 0"
}

test "a value may be given twice, but two values conflict" {
  expect answer("x + y", ["x == 1/2", "x == 0.5"]) == "y + 1/2"
  formula = each("x + y", "y", "1/(x - 3)", "1/(x - 4)")
  expect answer(formula, ["x == 3", "x == 4"]) fails Problem.contradictory_facts
}

test "nothing is solved for" {
  expect answer("a - b", ["a == b"]) == "a - b"
  expect answer("x + 1", ["2*x == 6"]) == "x + 1"
  expect answer("f(x) + 1", ["f(x) == 2"]) == "f(x) + 1"
  expect answer("a + b", [each("a == b", "a == b + 1"), "b == 3"]) == "a + 3"
}

test "a fact is judged as it's written, and its numbers may be in bars, a min or a max" {
  expect answer("x*y", ["x == max(1, |-2|)"]) == "2*y"
  expect answer("x*y", ["1*x == 3"]) == "x*y"
}

test "the other facts still count once the values are in" {
  expect answer("|y - x|", ["y > x", "x == 3"]) == "y - 3"
  expect answer("1/(y - x)", ["y != x", "x == 3"]) == "1/(y - 3)"
  expect answer("sqrt(x)", ["defined(sqrt(x))", "x == 4"]) == "sqrt(4)"
  expect answer("|f(x)|", ["f(x) > 0", "x == 4"]) == "f(4)"
  expect answer("|y|", ["y > (z - a)^2 + (z - b)^2", "a == 1", "b == 2"]) == "y"
  facts = ["y > x", "x == 3"].map(parse_fact)
  expect "{simplify(parse("|y - x|"), facts, Limits { max_rereadings: 0 })}" == "y - 3"
}

test "a fact that the values make false is a conflict" {
  given = each("x > 5", "x^2 == 4", "1/(x - 3) > 0", "defined(1/(x^2 - 9))")
  expect answer("y", ["x == 3", given]) fails Problem.contradictory_facts
}

test "values go into a fact about cash flows" {
  expect answer("|x|", ["x > 0", "r == 0.0437", "r > 1"]) fails Problem.contradictory_facts
  flows = "c1/(1 + r) + c2/(1 + r)^2"
  expect answer("|{flows}|", ["r == 0.25", "{flows} > 0"]) == "4*c1/5 + 16*c2/25"
}

// The bars go just if the value went into the fact that says that the subject is positive.
fn takes_value(subject: Str, limits: Limits = Limits {}) -> Bool {
  facts = ["r == 0.0437", "f({subject}) > 0"].map(parse_fact)
  simplify(parse("|f({subject})|"), facts, limits).expression is :call(_, _)
}

test "values stop going into a fact where their numbers would get too long" {
  expect takes_value("P*(1 + r/365)^1000 - T")
  expect takes_value("(P + r/365)^1000000000 - T")
  expect takes_value("P*(1 + r/365)^100", Limits { max_fact_bits: 5_000 })
  expect not takes_value("P*(1 + r/365)^100", Limits { max_fact_bits: 4_800 })
  expect not takes_value("P{"*(1 + r/365)".repeat(100)}", Limits { max_fact_bits: 5_000 })
}

test "a fact that's too long for values still counts as it's written" {
  given: List<Str> = ["r == 0.0437", "x > (1 + r/365)^40000"]
  expect answer("|x|", given) == "x"
}

test "a value never hides a division by zero" {
  expect answer(each("(x^2 - 9)/(x - 3)", "0*f(1/(x - 3))"), [
    "x == 3",
  ]) fails Problem.division_by_zero
  expect answer("x/y + x*log(y)", ["x == 0"]) == "0 if y != 0 and defined(log(y))"
  expect answer("x", ["x == 1/0"]) fails Problem.division_by_zero
}

test "a power that a value makes too large is refused in the formula, but not in a fact" {
  expect answer("x^99999999998", ["x == 3"]) fails Problem.power_too_large
  expect answer("x*|f(y)|", ["x == 3", "f(y) > x^99999999998"]) == "3*f(y)"
  limits = Limits { max_power_bits: 4 }
  expect "{simplify(parse("x"), [parse_fact("x == (3*3)^2")], limits)}" == "81"
}
