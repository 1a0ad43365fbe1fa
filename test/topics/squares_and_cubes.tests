// Squares and cubes of sums, which are multiplied out and canceled even into long numbers.

import algebra { Limits, parse, simplify }
import ./helpers { answer }

test "squares and cubes are multiplied out where that's shorter, even into long numbers" {
  expect answer("(x - 0.123)^2 - (x - 0.124)^2") == "x/500 - 247/1000000"
  expect answer("((x + 0.001)^3 - (x - 0.001)^3)/0.002") == "3*x^2 + 1/1000000"
  expect answer("(x + 0.001)^2 - x^2") == "x/500 + 1/1000000"
  expect answer("(x + 0.001)^2 - 0.002*x") == "x^2 + 1/1000000"
  expect answer("(x + 0.001)^2") == "(x + 1/1000)^2"
  expect answer("(x + 0.001)^4 - (x - 0.001)^4") == "(x + 1/1000)^4 - (x - 1/1000)^4"
}

test "a higher power doesn't hold back the squares beside it" {
  squares = "(x - 0.123)^2 - (x - 0.124)^2"
  expect answer("{squares} + (1 + x/12)^360") == "x/500 + (x/12 + 1)^360 - 247/1000000"
  expect answer("{squares} + (1 + x/12)^9 + (1 + x/13)^9")
    == "x/500 + (x/13 + 1)^9 + (x/12 + 1)^9 - 247/1000000"
  expect answer("(x - 0.123)^2/(1 + r/12)^9 - (x - 0.124)^2/(1 + r/12)^9", ["r > 0"])
    == "(2000*x - 247)/(1000000*(r/12 + 1)^9)"
}

test "squares and cubes are canceled, even into long numbers" {
  expect answer("(x^2 + 0.002*x + 0.000001)/(x + 0.001)^2") == "1 if 1000*x + 1 != 0"
  expect answer("(x + 0.001)^3/(x^2 - 0.000001)", ["x > 1"])
    == "(1000*x + 1)^2/(1000*(1000*x - 1)) if 1000000*x^2 - 1 != 0"
  expect answer("(x^2 - 1)/(2000*x + 2000)^2", ["x > 0"]) == "(x - 1)/(4000000*(x + 1))"
  expect answer("(2000*x + 2000)^2/(x + 1)", ["x > 0"]) == "4000000*x + 4000000"
  expect answer("(x + 0.001)^3/(2*x + 0.002)^3", ["x > 0"]) == "1/8"
  expect answer("n^2*(1 + r/(1000*n))^2", ["n > 0"]) == "(1000*n + r)^2/1000000"
}

test "a square that doesn't cancel keeps its numbers, and so does a higher power" {
  expect answer("(y + 0.001)^2*(x^2 + 0.002*x + 0.000001)/(x + 0.001)^2", ["x > 0"])
    == "(y + 1/1000)^2"
  expect answer("(x + 0.001)^2/(x + 1)", ["x > 0"]) == "(x + 1/1000)^2/(x + 1)"
  expect answer("(x^7 - 1)/(2000*x - 2000)^2", ["x > 1"]) == "(x^7 - 1)/(2000*x - 2000)^2"
  expect answer("(x^2 - 1)/(2000*x + 2000)^4", ["x > 0"]) == "(x^2 - 1)/(2000*x + 2000)^4"
  expect answer("(y*(2000*x + 2000)^2/(x + 1) + 0)^1000000", ["x > 0"])
    == "y^1000000*(2000*x + 2000)^2000000/(x + 1)^1000000"
}

test "a limit on powers holds back the canceling of a long number, and never refuses it" {
  low = Limits { max_power_bits: 40 }
  short = parse("(2000*x + 2000)^3/(x + 1)^3")
  expect "{simplify(short, [], Limits { max_power_bits: 0 }).expression}" == "8000000000"
  long = "(2000000*x + 2000000)^3/(x + 1)^3"
  expect "{simplify(parse(long), [], low).expression}" == long
  expect "{simplify(parse(long)).expression}" == "8000000000000000000"
}
