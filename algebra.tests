// Plain arithmetic, with worked examples. Each further topic has its own file in test/topics/.

import ./test/topics/helpers { answer }

// Numbers, terms and powers.

test "constants are folded exactly" {
  expect answer("1/3 + 1/6") == "1/2"
  expect answer("0.1 + 0.2 - 0.3") == "0"
  expect answer("2^64 * x / 3") == "18446744073709551616*x/3"
  expect simplify(parse("1 - 3/2")).expression == :number(Fraction(-1, 2))
}

test "like terms are gathered" {
  expect answer("0*y + 1*x + 0") == "x"
  expect answer("y*x + 3 + 2*x*y - x^2") == "-x^2 + 3*x*y + 3"
  expect answer("2*(x^2 + x) - (x + x)") == "2*x^2"
  expect answer("1/a + 1/b + 1/a") == "2/a + 1/b if a != 0 and b != 0"
}

test "variables are sorted by the bytes of their names" {
  expect answer("x2 + x10 + X + a") == "X + a + x10 + x2"
}

test "an unusual name is read and printed in quotes" {
  expect answer("'rate[1]' + 'rate[1]'") == "2*'rate[1]'"
}

test "powers are combined" {
  expect answer("x*x^2*(x*y)^3") == "x^6*y^3"
  expect answer("(x + 1)*(2 + 2*x)^2") == "4*(x + 1)^3"
  expect answer("(x + y)^1000000000 * (y + x)") == "(x + y)^1000000001"
  expect answer("x^0 + 0^0") == "2"
}

test "a power that can't be held is refused" {
  expect answer("9^99999999999") fails Problem.power_too_large
  expect answer("(x^9223372036854775807)^2") fails Problem.exponent_too_large
}

test "a variable can be squared even if no number may be" {
  limits = Limits { max_power_bits: 0 }
  tidy = simplify(parse("x*x"), [], limits)
  expect simplify(tidy.expression, [], limits) == tidy
}

test "parentheses are multiplied out where that's shorter" {
  expect answer("(x + 1)^2 - (x - 1)^2") == "4*x"
  expect answer("x*(y + 1) - x*y + (a + b)^5") == "x + (a + b)^5"
  expect answer("(x + 1)/y - x/y") == "1/y if y != 0"
  expect answer("(|x| + 1)*(|x| - 1) - x^2") == "-1"
  expect answer("|(x - 1)^2 + (x - 2)^2|") == "2*x^2 - 6*x + 5"
  expect answer("1/((x + 1)^2 - x^2 - 2*x - 1)") fails Problem.division_by_zero
}

test "parentheses stay where they're shorter" {
  text = each("(a + b)*(c + d)", "(x + 1)^10 + 1", "(x + y)^1000000000 + 1")
  expect answer(text) == text
}

// Divisors and fractions.

test "a canceled divisor becomes a condition" {
  expect answer("x/x") == "1 if x != 0"
  expect answer("0/x") == "0 if x != 0"
  expect answer("1/x - 1/x") == "0 if x != 0"
  expect answer("1/(1/x)") == "x if x != 0"
  expect answer("(1/x)^0") == "1 if x != 0"
  expect answer("(a - b)/(b - a)") == "-1 if a - b != 0"
  expect answer("(x^2*y + x*y)/(x*y)") == "x + 1 if x != 0 and y != 0"
  expect answer("1/x^0") == "1"
}

test "fractions inside fractions are flattened" {
  expect answer("(a/b)/(c/d)") == "a*d/(b*c) if b != 0 and c != 0 and d != 0"
  expect answer("1/(1/a + 1/b)") == "a*b/(a + b) if a != 0 and b != 0 and a + b != 0"
  expect answer("1/(1 + 1/(1 + 1/x))")
    == "(x + 1)/(2*x + 1) if x != 0 and x + 1 != 0 and 2*x + 1 != 0"
}

test "a divisor that's always zero is refused" {
  expect answer(
    each("1/0", "0/(x - x)", "0*(1/0)", "(1/0)^0", "1/(1/0)", "0^-1")
  ) fails Problem.division_by_zero
}

test "a hidden common factor is canceled, and listed" {
  expect answer("(x^2 - 1)/(x - 1)") == "x + 1 if x - 1 != 0"
  expect answer("(x^2 - 1)/(x - 1)", ["x > 1"]) == "x + 1"
  expect answer("(x - 1)/(x^2 - 1)") == "1/(x + 1) if x - 1 != 0 and x + 1 != 0"
  expect answer("(a*c + a*d + b*c + b*d)/(a + b)") == "c + d if a + b != 0"
  expect answer("((x + h)^3 - x^3)/h") == "h^2 + 3*h*x + 3*x^2 if h != 0"
  expect answer("(a^3 - b^3)/(a^2 - b^2)")
    == "(a^2 + a*b + b^2)/(a + b) if a - b != 0 and a + b != 0"
}

test "a factor that's hidden inside bars isn't canceled" {
  expect answer("|x^2 - 1|/|x - 1|") == "|x^2 - 1|/|x - 1| if x - 1 != 0"
}

test "a fraction stays if canceling would make it much longer" {
  text = "(x^{each(99, 1_000_000_000)} - 1)/(x - 1)"
  expect answer(text) == "{text} if x - 1 != 0"
}

test "fractions are added where that's shorter" {
  expect answer("x/(x + 1) + y + 1/(x + 1)") == "y + 1 if x + 1 != 0"
  expect answer("a^2/(a - b) + b^2/(b - a)") == "a + b if a - b != 0"
  expect answer("1/(x - 1) - 1/(x + 1) - 2/(x^2 - 1)", ["x > 1"]) == "0 if x^2 - 1 != 0"
  expect answer("1 - 1/(x + 1)", ["x > 0"]) == "x/(x + 1)"
  expect answer("a/(x + 1) + b/(y + 1)", ["x > 0", "y > 0"]) == "a/(x + 1) + b/(y + 1)"
}
