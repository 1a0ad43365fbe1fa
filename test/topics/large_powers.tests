// When a power of a sum keeps its numbers, and how it then combines with others.

import algebra { Fraction, Problem, parse, simplify }
import ./helpers { answer }

test "a large power of a sum keeps its numbers" {
  expect answer("P*(1 + r/12)^360") == "P*(r/12 + 1)^360"
  expect answer("P{"*(1 + r/12)".repeat(360)}") == "P*(r/12 + 1)^360"
  expect answer("(1 + x/1000000)^1000000") == "(x/1000000 + 1)^1000000"
  expect answer("1/(1 + r/12)^360") == "1/(r/12 + 1)^360 if r + 12 != 0"
}

test "a number of up to six digits still comes out" {
  expect answer("(1 + r/12)^5") == "(r + 12)^5/248832"
  expect answer("(1 + r/12)^6") == "(r/12 + 1)^6"
  expect answer("(2*x + 2)^19") == "524288*(x + 1)^19"
  expect answer("(2*x + 2)^20") == "(2*x + 2)^20"
}

test "repeated squaring stays short" {
  tidy = simplify(parse("{"(".repeat(21)}z{")^2 + 1/2".repeat(21)}"))
  written = "{tidy.expression}"
  expect written.size < 1_000 and tidy.conditions.is_empty()
  expect simplify(parse(written)) == tidy
}

test "a large power of a sum in bars keeps its numbers" {
  expect answer("|1 + r/12|^361") == "|r/12 + 1|^361"
  expect answer("|(-1 - r/12)^3|^2") == "(r/12 + 1)^6"
  expect answer("|1 + r/12|^5") == "|r + 12|^5/248832"
  expect answer("(1 + r/12)^5*|1 + r/12|") == "(r/12 + 1)^5*|r/12 + 1|"
  expect answer("|1 + r/12|^361", ["r > 0"]) == "(r/12 + 1)^361"
  expect answer("|1 + r/(12*n)|^361", ["n != 0"]) == "|r/(12*n) + 1|^361"
  expect answer("|1 + r/(12*n)|^361", ["n > 0"]) == "|n + r/12|^361/n^361"
  expect answer("|(1 + r/12)*(x^2 - 1)/(x - 1)|^6", ["x > 1"]) == "(x + 1)^6*(r/12 + 1)^6"
}

test "a sum keeps its numbers in bars that hold other factors too" {
  given = each("r/n > 0", "1 + r/(12*n) > 0")
  months = each(6, 360, 1_000_000)
  expect answer("|P*(1 + r/(12*n))|^{months}", [given]) == "P^{months}*(r/(12*n) + 1)^{months}"
  expect answer("|P*(1 + r/(12*n))|^361", [given]) == "|P|^361*(r/(12*n) + 1)^361"
  expect answer("|P*(1 + r/(12*n))|^4", [given]) == "P^4*(12*n + r)^4/(20736*n^4)"
  expect answer("|P*(1 + r/(12*n))|", [given]) == "|P|*|12*n + r|/(12*|n|)"
}

test "facts about a sum or its factors bring no long number out of bars" {
  expect answer("|w*(2*y^2 - 2*y)|^20", ["y^2 - y > 1"]) == "w^20*(2*y^2 - 2*y)^20"
  expect answer("|1/(1 + r/(12*n))|^361", ["r/n > 0"]) == "1/(r/(12*n) + 1)^361 if 12*n + r != 0"
  expect answer("|(1 + r/(12*n))^3|^120", ["r/n > 0"]) == "(r/(12*n) + 1)^360"
  expect answer("|x*(2*y^2 - 2*y)|^21", ["y > 0", "x*(y - 1) > 0"]) == "x^21*y^21*(2*y - 2)^21"
  expect answer("|2*x*y*(x + 1)^500 + 2*y*(x + 1)^500|^20", ["y > 0"])
    == "y^20*(x + 1)^10000*(2*x + 2)^20"
}

test "a square or a canceled factor brings no long number out of bars" {
  expect answer("|w*(1366 + 1/(y^2 + y/1000 + 3))^2|^20", ["y > 0"])
    == "w^20*(1366*y^2 + 683*y/500 + 4099)^40/(y^2 + y/1000 + 3)^40"
  expect not has_long_number(answer("|w*(1366 + 1/(y^2 + y/1000 + 3))^2|^20"))
  expect answer("|y*(x^2 - 1)/(2*x + 2)|^20", ["x > 0"]) == "y^20*(x/2 - 1/2)^20"
}

test "if all the sums in bars cancel, the power of their number is worked out" {
  expect answer("|y*(2*x^2 - 2)/((x + 1)*(x - 1))|^100")
    == "1267650600228229401496703205376*y^100 if x - 1 != 0 and x + 1 != 0"
}

test "large powers of one sum combine, cancel and gather" {
  expect answer("(1 + r/12)^360/(1 + r/12)^359") == "r/12 + 1 if r + 12 != 0"
  expect answer("(1 + r/12)^360 - (r/12 + 1)^360") == "0"
  expect answer("(1 - r/12)^360*(r/12 - 1) + (1 - r/12)^361") == "0"
  expect answer("{"(".repeat(360)}P{"*(1 + r/12) + 0)".repeat(360)}") == "P*(r/12 + 1)^360"
}

test "powers of numbers and of products are worked out" {
  expect answer("1.05^30") == "{Fraction(21, 20).power(30)}"
  expect answer("(x/2)^100") == "x^100/{Fraction(2).power(100)}"
  expect answer("((x + 1)/2)^100") == "(x + 1)^100/{Fraction(2).power(100)}"
  expect answer("(x/1000000)^1000000") fails Problem.power_too_large
}

test "a number outside the sum isn't held to the six digits" {
  expect answer("(1 + r/12)^5/12") == "(r + 12)^5/2985984"
  expect answer("((12 + r)/12)^6") == "(r + 12)^6/2985984"
  expect answer("(x + x)^1000000") fails Problem.power_too_large
}

test "a fact about one power of a sum settles the sign of another" {
  expect answer("|x*(1 + r/12)^361|", ["x*(1 + r/12) > 0"]) == "x*(r/12 + 1)^361"
  expect answer("|x*(r + 12)|", ["x*(1 + r/12)^361 < 0"]) == "-x*(r + 12)"
  expect answer("|1 + r/12|", ["(1 + r/12)^361 > 1"]) == "r/12 + 1"
  expect answer("1/(x*y/2 + x/2)^100", ["(x*y/2 + x/2)^50 > 0"]) == "1/(x*y/2 + x/2)^100"
  expect answer("1/(1 + r/12)^360", ["r > 0"]) == "1/(r/12 + 1)^360"
  expect answer("1/(1 + r/12)^360", ["r == -12"]) fails Problem.division_by_zero
}

test "a large power takes in a small power of a multiple of its sum" {
  expect answer("(1 + r/12)^360*(r + 12)") == "12*(r/12 + 1)^361"
  expect answer("(x*(1 + r/12) + y*(1 + r/12))*(1 + r/12)^360") == "(x + y)*(r/12 + 1)^361"
  expect answer("1/(1 + r/12)^9 + (r/12)/(1 + r/12)^9", ["r > 0"]) == "1/(r/12 + 1)^8"
  expect answer("(1 + r/12)^9*(a/(1 + r/12)^9 + b/(1 + r/12)^2)", ["r > 0"]) == "a + b*(r/12 + 1)^7"
}

test "other multiples of one sum are judged apart" {
  expect answer("(1 + r/12)^360/(r + 12)^360", ["r > 0"]) == "(r/12 + 1)^360/(r + 12)^360"
  expect answer("(2*x + 2)^20/(x + 1)", ["x > 0"]) == "(2*x + 2)^20/(x + 1)"
  expect answer("(1 + r/12)^6/(r + 12) + 11*(1 + r/12)^6/(r + 12)", ["r > 0"])
    == "(r + 12)^5/248832"
  expect answer("(2*x + 2)^19*(x + 1)") == "524288*(x + 1)^20"
}

test "multiples of one sum in different terms are gathered if both can be multiplied out" {
  expect answer("(2*x + 2)^20 - 1048576*(x + 1)^20") == "0"
}

fn has_long_number(text: Str) -> Bool {
  var digits = 0
  for byte in text.bytes {
    digits = if byte.is_digit() { digits + 1 } else { 0 }
    if digits > 6 { return true }
  }

  false
}

test "a loan's payment has no long number, however many months it runs" {
  months = each(6, 7, 12, 24, 60, 360)
  payment = each(
    "P*(r/12)*(1 + r/12)^{months}/((1 + r/12)^{months} - 1)",
    "P*(r/12)/(1 - (1 + r/12)^-{months})",
  )
  expect not has_long_number(answer(payment))
}

test "a large power is only multiplied out if that leaves no long number" {
  expect answer("((1 + r/12)^6 - 1)/r") == "((r/12 + 1)^6 - 1)/r if r != 0"
  expect answer("(1 + r/12)^7 - (1 + r/12)^6 - r/12*(1 + r/12)^6") == "0"
  expect answer("(x + 0.001)^2 - (x - 0.001)^2") == "x/250"
  savings = List.filled_by(24, n => "(1 + r/12)^{n}").join(" + ")
  expect not has_long_number(answer(each(savings, "c*({savings})")))
}

test "small powers that come out of a sum combine with the others" {
  expect answer("(x*(1 + r/12)^3 + y*(1 + r/12)^3)*(1 + r/12)^3") == "(x + y)*(r/12 + 1)^6"
  expect answer("((1 + r/12)^360 + (1 + r/12)^2)/(1 + r/12)^2")
    == "(r/12 + 1)^358 + 1 if r + 12 != 0"
  expect answer("2*((1 + r/12)^3 + 1/(1 + r/12)^3)", ["r > 0"])
    == "(r + 12)^3/864 + 3456/(r + 12)^3"
  expect answer("(1 - 1/(1 + r/12))^360") == "r^360/(r + 12)^360 if r + 12 != 0"
}

test "payments that are discounted one month at a time get no long number" {
  months = List.filled_by(16, n => " + c{n})/(1 + r/12)")
  expect not has_long_number(answer("{"(".repeat(16)}0{months.join("")}"))
}

test "a power that's above and below the lines of a sum's terms combines with itself" {
  expect answer("w*(x*(1 + r/1200) + y/(1 + r/1200))", ["r > 0"])
    == "1200*w*(x*(r/1200 + 1)^2 + y)/(r + 1200)"
}

test "a sum that becomes one fraction keeps its number in that fraction's parentheses" {
  expect answer("(a/(1 + r/12) + b/(1 + r/12))^360", ["r > 0"]) == "(a + b)^360/(r/12 + 1)^360"
  expect answer("(2 - 2/(x + 1))^1000000", ["x > 0"]) == "x^1000000/(x/2 + 1/2)^1000000"
  expect answer("(2 - 2/(x + 1))^3", ["x > 0"]) == "8*x^3/(x + 1)^3"
  expect answer("(x + x)^100") == answer("(2*x)^100")
}

test "a large power that's written partly in bars doesn't change a second time" {
  text = each(
    "y*|1 + x/12|/(y*|1 + x/12| + (x/6 + 2)*(y*|1 + x/12|)^7)",
    "(1000*y + 1000)/(y + 1)/((1000*y + 1000)/(y + 1)*|1000*y + 1000| - x)",
    "(x/1000 + 1/1000)^2/|x + 1|*|x/1000 + 1/1000|/(x/1000 + 1/1000)",
  )
  once = simplify(parse(text)).expression
  expect simplify(once).expression == once
}
