// What facts say about signs, and how that resolves bars and spares conditions.

import algebra { Limits, Problem, Simplified, parse, parse_fact, simplify }
import ./helpers { answer }

test "an absolute value is resolved where its sign is known" {
  expect answer("|x| + |y|", ["x >= 0", "y < 0"]) == "x - y"
  expect answer("|-2*x*y|", ["x > 0"]) == "2*x*|y|"
  expect answer("|x*y*z|", ["x/y > 0", "z < 0"]) == "-x*y*z"
  expect answer("|a - b|", ["a <= b"]) == "b - a"
  expect answer("|x| + |x - 1|", ["x > 0.25", "2*x < 1"]) == "1"
  expect answer("|x^2 + 1|") == "x^2 + 1"
}

test "an absolute value stays where its sign isn't known" {
  expect answer("|x - 2|", ["x > 1"]) == "|x - 2|"
  expect answer("|x|", ["x*y > 0"]) == "|x|"
  expect answer("|y|", ["x^2*y >= 0"]) == "|y|"
  expect answer("|a - b| + ||b - a||") == "2*|a - b|"
  expect answer("|x|*|x| - x^2") == "0"
}

test "a divisor that can't be zero needs no condition" {
  expect answer("x/x", [each("x > 0", "x != 0", "x <= -1", "x*y > 1", "1/x <= 0", "defined(1/x)")])
    == "1"
  expect answer("(x + y)/(x + y)", ["x > 0", "y >= 0"]) == "1"
  expect answer("(x^2 + 1)/(x^2 + 1)") == "1"
  expect answer("x/|x|", ["x >= 0"]) == "1 if x != 0"
}

test "a divisor that the facts make zero is refused" {
  expect answer("x/x", ["x == 0"]) fails Problem.division_by_zero
  expect answer("1/(|x| - x)", ["x > 0"]) fails Problem.division_by_zero
}

test "facts that plainly conflict are refused" {
  expect answer("x", ["x > 2", "x <= 1"]) fails Problem.contradictory_facts
  expect answer("x", [each("1 > 2", "y != y", "y^2 < 0")]) fails Problem.contradictory_facts
}

test "a sign follows from a chain of facts" {
  expect answer("|c|/c", ["c >= b", "a >= 0", "b > a"]) == "1"
  expect answer("|c|/c", ["c >= b", "a >= 0", "b >= a"]) == "1 if c != 0"
  expect answer("|x|", ["x + y^2 < 0"]) == "-x"
  expect answer("|a|", ["b > a", "b > 0"]) == "|a|"
}

test "passing a condition back as a fact doesn't change the result" {
  expect answer("|y|/z", ["x^2*y >= z", "z >= 0"]) == "|y|/z if z != 0"
  expect answer("|y|/z", ["x^2*y >= z", "z >= 0", "z != 0"]) == "|y|/z"
}

test "a condition with the largest exponent can be passed back as a fact" {
  tidy = simplify(parse("1/(x + y - (x + y)^-9223372036854775807)"))
  again = simplify(tidy.expression, tidy.conditions)
  expect again == Simplified { expression: tidy.expression, conditions: [] }
}

test "factors that come out of bars are canceled at once" {
  expect answer("|x^7*y/(x + 1) + y/(x + 1)|", ["x > 0"])
    == "|y|*(x^6 - x^5 + x^4 - x^3 + x^2 - x + 1)"
}

test "a fact with bars still counts when another fact resolves them" {
  expect answer("||x| - y|", ["|x| > y"]) == "|x| - y"
  expect answer("||x| - y|", ["|x| > y", "x > 0"]) == "x - y"
  expect answer("1/(|x| + y)", ["|x| + y != 0", "x < 0"]) == "-1/(x - y)"
}

test "the facts are read again only as often as the limits allow" {
  facts = ["a > 0", "b > 2*a - |a|", "c > 2*b - |b|"].map(parse_fact)
  expect "{simplify(parse("|b| + |c|"), facts, Limits { max_rereadings: 1 })}" == "b + |c|"
  expect "{simplify(parse("|b| + |c|"), facts, Limits { max_rereadings: 2 })}" == "b + c"
}
