// Calls of the user's own functions.

import algebra { Expr, Fraction, Function, Limits, Problem, parse, parse_fact, simplify }
import ./helpers { answer }

test "calls with the same arguments gather, and each is listed" {
  expect answer("f(x + x, 0*y + 1) + 2*f(2*x, 1)") == "3*f(2*x, 1) if defined(f(2*x, 1))"
  expect answer("f(x, y) - f(y, x)") == "f(x, y) - f(y, x) if defined(f(x, y)) and defined(f(y, x))"
  expect answer("f*f(f)*f(f)") == "f*f(f)^2 if defined(f(f))"
  expect answer("sqrt(4) + sqrt(x)^2")
    == "sqrt(x)^2 + sqrt(4) if defined(sqrt(x)) and defined(sqrt(4))"
}

test "a call that's dropped is still listed" {
  expect answer(each("log(x) - log(x)", "0*log(x)")) == "0 if defined(log(x))"
  expect answer("log(x)^0") == "1 if defined(log(x))"
  expect answer("0*f(g(x))") == "0 if defined(f(g(x))) and defined(g(x))"
}

test "the conditions of an argument are listed" {
  expect answer("f(x/x)") == "f(1) if x != 0 and defined(f(1))"
  expect answer("f((x - 1)/(x^2 - 1))")
    == "f(1/(x + 1)) if x - 1 != 0 and x + 1 != 0 and defined(f(1/(x + 1)))"
  expect answer("f(1/0)") fails Problem.division_by_zero
}

test "a call cancels as a variable does" {
  expect answer("(f(1/x)^2 - 1)/(f(1/x) - 1)", ["x > 0"])
    == "f(1/x) + 1 if f(1/x) - 1 != 0 and defined(f(1/x))"
  expect answer("(f(x, y) + 1)^2 - (f(x, y) - 1)^2") == "4*f(x, y) if defined(f(x, y))"
}

test "a call that's built in code has to have the right number of arguments" {
  x = Expr.variable("x")
  expect "{simplify(Expr.call("abs", [x.negated()]))}" == "|x|"
  expect simplify(Expr.call("abs", [x, x])) fails Problem.wrong_arguments("abs")
  name = each("f", "max", "abs")
  expect simplify(Expr.call(name, []).pow(0)) fails Problem.wrong_arguments(name)
  expect Expr.call(name, []).evaluate(Map()) fails Problem.wrong_arguments(name)
}

fn root(arguments: [Fraction]) -> Fraction? {
  [square] = arguments else return none
  top = square.numerator.magnitude.sqrt().to_integer()
  found = Fraction.ratio(top, square.denominator.magnitude.sqrt().to_integer())
  if found.times(found) == square { found } else { none }
}

fn only_root() -> Map<Text, Function> {
  var functions = Map<Text, Function>()
  functions["root"] = root
  functions
}

fn where_x_is(number: Fraction) -> Map<Text, Fraction> { Map.of_pairs([("x", number)]) }

test "a function that's supplied gives a call its value" {
  values = where_x_is(Fraction(9, 4))
  expect parse("max(root(x), 1) + 1").evaluate_with(values, only_root()) == Fraction(5, 2)
  expect parse_fact("defined(root(x))").holds_with(values, only_root())
}

test "a call that has no value leaves its formula with none, and makes a fact false" {
  values = where_x_is(Fraction(-1))
  formula = parse(each("0*root(x)", "root(x)^0", "root(root(x))", "max(1, root(x))"))
  expect formula.evaluate_with(values, only_root()) fails Problem.undefined_call("root")
  given = parse_fact(each("defined(root(x))", "root(x) != 5"))
  expect not given.holds_with(values, only_root())
}

test "a function that isn't supplied is reported by name" {
  values = where_x_is(Fraction(-1))
  expect parse("0*root(x)").evaluate(values) fails Problem.no_function("root")
  given = parse_fact("defined(log(root(x)))")
  expect given.holds_with(values, only_root()) fails Problem.no_function("log")
}

test "a call that a fact contains needs no condition" {
  given = each("defined(log(x))", "log(x) > 1", "1 > 0*log(x + 0)", "f(log(x)) != y")
  expect answer(each("log(x) - log(x)", "0*log(x)"), [given]) == "0"
  expect answer("log(y) + log(x, x)", [given])
    == "log(y) + log(x, x) if defined(log(y)) and defined(log(x, x))"
  expect answer("log(1/x)", ["defined(log(1/x))"]) == "log(1/x)"
}

test "a call in a fact is matched once all the facts have simplified its arguments" {
  facts = ["defined(log(|x|))", "x > 0"].map(parse_fact)
  expect "{simplify(parse("log(|x|)"), facts, Limits { max_rereadings: each(0, 10) })}" == "log(x)"
}

test "a fact about a call settles its sign" {
  derivative = "(exp(x)*(1 + exp(x)) - exp(x)*exp(x))/(1 + exp(x))^2"
  expect answer(derivative, ["exp(x) > 0"]) == "exp(x)/(exp(x) + 1)^2"
  expect answer("|exp(x)|", ["exp(x) > 0"]) == "exp(x)"
  expect answer("|y|", ["y > exp(x)", "exp(x) > 0"]) == "y"
  expect answer("|exp(y)|", ["exp(x) > 0", "y > 0"]) == "|exp(y)| if defined(exp(y))"
}

test "a function that's defined everywhere needs only the conditions of its arguments" {
  given = ["defined_everywhere(sin)"]
  expect answer("sin(x)^3/sin(x)", given) == "sin(x)^2 if sin(x) != 0"
  expect answer("0*sin(1/x)", given) == "0 if x != 0"
  expect answer("0*sin(log(x))", given) == "0 if defined(log(x))"
}
