// Which arguments of min and max go, and what is known of their signs.

import algebra { Expr, Problem, parse, simplify }
import scan { ParseError }
import ./helpers { answer }

test "min and max are flattened, sorted and rid of repeats" {
  expect answer("max(y, max(x, 2), 1/2, x + 0)") == "max(x, y, 2)"
  expect answer("min(z, 1*min(y, x) + 0, max(y, x))") == "min(x, y, z, max(x, y))"
  expect answer("max(x, y) - max(y, x)") == "0"
  expect answer("max(x, 0)/max(0, x)") == "1 if max(x, 0) != 0"
  expect answer("max(x + x)") == "2*x"
  expect simplify(Expr.call("max", [parse("x"), :call("max", [])])) fails Problem.wrong_arguments(
    "max"
  )
}

test "a comma always separates arguments, and is never part of a number" {
  expect answer("min(pay, 50,000)") == "min(pay, 0)"
  expect answer("max(x-12,500)") == "max(x - 12, 500)"
  expect parse("50,000") fails ParseError { .. }
}

test "an argument goes if another is known to cover it, and its conditions stay" {
  expect answer("min(x, x + 1)") == "x"
  expect answer("min(1/x^2, 0)") == "0 if x != 0"
  expect answer("max(0, -log(x)^2)") == "0 if defined(log(x))"
  expect answer("max((x - 1)^2 + (x - 2)^2, 0)") == "2*x^2 - 6*x + 5"
  expect answer("max(x*y*z, 0)", ["x/y > 0", "z < 0"]) == "0"
  expect answer("max(1/a, 1/b)", ["b > a", "a > 0"]) == "1/a"
  expect answer("max(x, y)", ["x > 0", "y > 0"]) == "max(x, y)"
}

test "an argument that goes still makes others go, and one of several equal ones stays" {
  (a, b, c) = each(
    ("x", "y", "z"),
    ("x", "z", "y"),
    ("y", "x", "z"),
    ("y", "z", "x"),
    ("z", "x", "y"),
    ("z", "y", "x"),
  )
  expect answer("max({a}, {b})", ["{a} == {b}"]) == min(a, b)
  expect answer("max(x, y, z)", ["{a} >= {b}", "{b} >= {c}"]) == a
  expect answer("min(x, y, z)", ["{a} <= {b}", "{b} == {c}"]) == a
  expect answer("max(x, y, z)", ["{a} >= {b}", "{b} >= {c}", "{c} >= {a}"]) == "x"
}

test "a min or a max inside another goes or stays as a whole" {
  expect answer("max(max(x, y), max(x, y) + 1)") == "max(x, y) + 1"
  expect answer("max(max(x, y), max(x, y) - 1)") == "max(x, y)"
  expect answer("min(min(a, b), min(a, b) - fee)", ["fee > 0"]) == "min(a, b) - fee"
  expect answer("max(max(1/x, y), max(1/x, y) + 1)") == "max(1/x, y) + 1 if x != 0"
  expect answer("max(max(a, b), c)", ["max(a, b) <= c"]) == "c"
  expect answer("max(max(a, b), c)", ["max(a, b) >= c"]) == "max(a, b)"
  expect answer("max(max(a, b), c)") == "max(a, b, c)"
}

test "an inner max is compared however it's written, and however deep it is" {
  expect answer("max(1*max(y, x) + 0, max(x, y) + 1)") == "max(x, y) + 1"
  expect answer("max(max(x, max(y, x - 1)), max(x, y) + 1)") == "max(x, y) + 1"
  expect answer("max(z, max(w, max(max(x, y), max(x, y) + 1)))") == "max(w, z, max(x, y) + 1)"
  expect answer("max(max(a, b), max(c, d))", ["max(a, b) < max(c, d)"]) == "max(c, d)"
  expect answer("max(max(a, b), c)", ["max(a, b) >= c", "c >= a"]) == "max(a, b)"
}

test "an inner max is compared by its sign" {
  expect answer("max(max(x - y, w), -z^2)", ["x > y"]) == "max(w, x - y)"
  expect answer("max(max(y - x, y - x - h^2, -w^2), z^2)", ["x > y"]) == "z^2"
}

test "the arguments of an inner max still make others go" {
  expect answer("max(max(a, b), c)", ["a >= b", "b >= c"]) == "a"
  expect answer("max(max(a, z), b, c)", ["c >= b", "b >= a", "max(a, z) > 0"]) == "max(c, z)"
  expect answer("max(a, b, c)", ["max(a, b) <= c"]) == "max(a, b, c)"
}

test "a tax is worked out for each band" {
  tax = "0.2*max(0, min(pay, 50000) - 12000) + 0.4*max(0, pay - 50000)"
  expect answer(tax, ["pay >= 50000"]) == "2*pay/5 - 12400"
  expect answer(tax, ["pay >= 12000", "pay <= 50000"]) == "pay/5 - 2400"
  expect answer(tax, ["pay <= 12000"]) == "0"
}

test "the argument that's left can be part of a large power" {
  expect answer("max((1 + r/12)^3, 0)^120", ["r > 0"]) == "(r/12 + 1)^360"
}

test "the signs of its arguments resolve the bars around a min or a max" {
  expect answer("|max(x, 0)|") == "max(x, 0)"
  expect answer("|min(x, -1)|") == "-min(x, -1)"
  expect answer("|max(x, y)| + |min(x, y)|", ["x <= 0", "y < 0"]) == "-max(x, y) - min(x, y)"
  expect answer("|max(x, y)| + |min(x, y)|", ["x < 0"]) == "|max(x, y)| - min(x, y)"
  expect answer("|max(x*y + x, z)|", ["x > 0", "y > -1"]) == "max(z, x*y + x)"
  expect answer("|min(2*max(x, 0), y^2)|") == "min(y^2, 2*max(x, 0))"
  expect answer("|z|", ["z > max(x, y)", "y > w", "w > 0"]) == "z"
  expect answer("|max(x, y)|", ["max(y, x) < -1"]) == "-max(x, y)"
}

test "the signs of its arguments spare a min or a max its condition" {
  expect answer("y/max(x, 1)") == "y/max(x, 1)"
  expect answer("1/max(x, y)", ["x < 0", "y < 0"]) == "1/max(x, y)"
  expect answer("1/max(x, y)", ["x < 0", "y <= 0"]) == "1/max(x, y) if max(x, y) != 0"
  expect answer("1/min(x, y)", ["x > 0"]) == "1/min(x, y) if min(x, y) != 0"
}

test "only the sign of a max is worked out, and a fact about it says nothing of its arguments" {
  expect answer("|max(x, 5) - 3|") == "|max(x, 5) - 3|"
  expect answer("|x|", ["max(x, y) < 0"]) == "|x|"
}
