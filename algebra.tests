fn tidied(text: Str, facts: [Str] = []) -> Text { "{simplify(parse(text), facts.map(parse_fact))}" }

test "constants are folded exactly" {
  expect tidied("1/3 + 1/6") == "1/2"
  expect tidied("0.1 + 0.2 - 0.3") == "0"
  expect tidied("2^64 * x / 3") == "18446744073709551616*x/3"
  expect simplify(parse("1 - 3/2")).expression == :number(Fraction(-1, 2))
}

test "like terms are gathered" {
  expect tidied("0*y + 1*x + 0") == "x"
  expect tidied("y*x + 3 + 2*x*y - x^2") == "-x^2 + 3*x*y + 3"
  expect tidied("2*(x^2 + x) - (x + x)") == "2*x^2"
  expect tidied("1/a + 1/b + 1/a") == "2/a + 1/b if a != 0 and b != 0"
}

test "powers are combined" {
  expect tidied("x*x^2*(x*y)^3") == "x^6*y^3"
  expect tidied("(x + 1)*(2 + 2*x)^2") == "4*(x + 1)^3"
  expect tidied("(x + y)^1000000000 * (y + x)") == "(x + y)^1000000001"
  expect tidied("x^0 + 0^0") == "2"
}

test "a canceled divisor becomes a condition" {
  expect tidied("x/x") == "1 if x != 0"
  expect tidied("0/x") == "0 if x != 0"
  expect tidied("1/x - 1/x") == "0 if x != 0"
  expect tidied("1/(1/x)") == "x if x != 0"
  expect tidied("(1/x)^0") == "1 if x != 0"
  expect tidied("(a - b)/(b - a)") == "-1 if a - b != 0"
  expect tidied("(x^2*y + x*y)/(x*y)") == "x + 1 if x != 0 and y != 0"
  expect tidied("1/x^0") == "1"
}

test "fractions inside fractions are flattened" {
  expect tidied("(a/b)/(c/d)") == "a*d/(b*c) if b != 0 and c != 0 and d != 0"
  expect tidied("1/(1/a + 1/b)") == "a*b/(a + b) if a != 0 and b != 0 and a + b != 0"
  expect tidied("1/(1 + 1/(1 + 1/x))")
    == "(x + 1)/(2*x + 1) if x != 0 and x + 1 != 0 and 2*x + 1 != 0"
}

test "a divisor that's always zero is refused" {
  expect tidied(
    each("1/0", "0/(x - x)", "0*(1/0)", "(1/0)^0", "1/(1/0)", "0^-1")
  ) fails Problem.division_by_zero
}

test "a power that can't be held is refused" {
  expect tidied("9^99999999999") fails Problem.power_too_large
  expect tidied("(x^9223372036854775807)^2") fails Problem.exponent_too_large
}

test "an absolute value is resolved where its sign is known" {
  expect tidied("|x| + |y|", ["x >= 0", "y < 0"]) == "x - y"
  expect tidied("|-2*x*y|", ["x > 0"]) == "2*x*|y|"
  expect tidied("|x*y*z|", ["x/y > 0", "z < 0"]) == "-x*y*z"
  expect tidied("|a - b|", ["a <= b"]) == "b - a"
  expect tidied("|x| + |x - 1|", ["x > 0.25", "2*x < 1"]) == "1"
  expect tidied("|x^2 + 1|") == "x^2 + 1"
}

test "an absolute value stays where its sign isn't known" {
  expect tidied("|x - 2|", ["x > 1"]) == "|x - 2|"
  expect tidied("|x|", ["x*y > 0"]) == "|x|"
  expect tidied("|y|", ["x^2*y >= 0"]) == "|y|"
  expect tidied("|a - b| + ||b - a||") == "2*|a - b|"
  expect tidied("|x|*|x| - x^2") == "0"
}

test "a divisor that can't be zero needs no condition" {
  expect tidied("x/x", [each("x > 0", "x != 0", "x <= -1", "x*y > 1", "1/x <= 0", "defined(1/x)")])
    == "1"
  expect tidied("(x + y)/(x + y)", ["x > 0", "y >= 0"]) == "1"
  expect tidied("(x^2 + 1)/(x^2 + 1)") == "1"
  expect tidied("x/|x|", ["x >= 0"]) == "1 if x != 0"
}

test "a divisor that the facts make zero is refused" {
  expect tidied("x/x", ["x == 0"]) fails Problem.division_by_zero
  expect tidied("1/(|x| - x)", ["x > 0"]) fails Problem.division_by_zero
}

test "facts that plainly conflict are refused" {
  expect tidied("x", ["x > 2", "x <= 1"]) fails Problem.contradictory_facts
  expect tidied("x", [each("1 > 2", "y != y", "y^2 < 0")]) fails Problem.contradictory_facts
}

test "parentheses are multiplied out where that's shorter" {
  expect tidied("(x + 1)^2 - (x - 1)^2") == "4*x"
  expect tidied("x*(y + 1) - x*y + (a + b)^5") == "x + (a + b)^5"
  expect tidied("(x + 1)/y - x/y") == "1/y if y != 0"
  expect tidied("(|x| + 1)*(|x| - 1) - x^2") == "-1"
  expect tidied("|(x - 1)^2 + (x - 2)^2|") == "2*x^2 - 6*x + 5"
  expect tidied("1/((x + 1)^2 - x^2 - 2*x - 1)") fails Problem.division_by_zero
}

test "parentheses stay where they're shorter" {
  text = each("(a + b)*(c + d)", "(x + 1)^10 + 1", "(x + y)^1000000000 + 1")
  expect tidied(text) == text
}

test "a hidden common factor is canceled, and listed" {
  expect tidied("(x^2 - 1)/(x - 1)") == "x + 1 if x - 1 != 0"
  expect tidied("(x^2 - 1)/(x - 1)", ["x > 1"]) == "x + 1"
  expect tidied("(x - 1)/(x^2 - 1)") == "1/(x + 1) if x - 1 != 0 and x + 1 != 0"
  expect tidied("(a*c + a*d + b*c + b*d)/(a + b)") == "c + d if a + b != 0"
  expect tidied("((x + h)^3 - x^3)/h") == "h^2 + 3*h*x + 3*x^2 if h != 0"
  expect tidied("(a^3 - b^3)/(a^2 - b^2)")
    == "(a^2 + a*b + b^2)/(a + b) if a - b != 0 and a + b != 0"
}

test "a fraction stays if canceling would make it much longer" {
  text = "(x^{each(99, 1_000_000_000)} - 1)/(x - 1)"
  expect tidied(text) == "{text} if x - 1 != 0"
}

test "fractions are added where that's shorter" {
  expect tidied("x/(x + 1) + y + 1/(x + 1)") == "y + 1 if x + 1 != 0"
  expect tidied("a^2/(a - b) + b^2/(b - a)") == "a + b if a - b != 0"
  expect tidied("1/(x - 1) - 1/(x + 1) - 2/(x^2 - 1)", ["x > 1"]) == "0 if x^2 - 1 != 0"
  expect tidied("1 - 1/(x + 1)", ["x > 0"]) == "x/(x + 1)"
  expect tidied("a/(x + 1) + b/(y + 1)", ["x > 0", "y > 0"]) == "a/(x + 1) + b/(y + 1)"
}

test "a sign follows from a chain of facts" {
  expect tidied("|c|/c", ["c >= b", "a >= 0", "b > a"]) == "1"
  expect tidied("|c|/c", ["c >= b", "a >= 0", "b >= a"]) == "1 if c != 0"
  expect tidied("|x|", ["x + y^2 < 0"]) == "-x"
  expect tidied("|a|", ["b > a", "b > 0"]) == "|a|"
}

test "passing a condition back as a fact doesn't change the result" {
  expect tidied("|y|/z", ["x^2*y >= z", "z >= 0"]) == "|y|/z if z != 0"
  expect tidied("|y|/z", ["x^2*y >= z", "z >= 0", "z != 0"]) == "|y|/z"
}

test "a condition with the largest exponent can be passed back as a fact" {
  tidy = simplify(parse("1/(x + y - (x + y)^-9223372036854775807)"))
  again = simplify(tidy.expression, tidy.conditions)
  expect again == Simplified { expression: tidy.expression, conditions: [] }
}

test "factors that come out of bars are canceled at once" {
  expect tidied("|x^7*y/(x + 1) + y/(x + 1)|", ["x > 0"])
    == "|y|*(x^6 - x^5 + x^4 - x^3 + x^2 - x + 1)"
}

test "a fact with bars still counts when another fact resolves them" {
  expect tidied("||x| - y|", ["|x| > y"]) == "|x| - y"
  expect tidied("||x| - y|", ["|x| > y", "x > 0"]) == "x - y"
  expect tidied("1/(|x| + y)", ["|x| + y != 0", "x < 0"]) == "-1/(x - y)"
}

test "the facts are read again only as often as the limits allow" {
  facts = ["a > 0", "b > 2*a - |a|", "c > 2*b - |b|"].map(parse_fact)
  expect "{simplify(parse("|b| + |c|"), facts, Limits { max_rereadings: 1 })}" == "b + |c|"
  expect "{simplify(parse("|b| + |c|"), facts, Limits { max_rereadings: 2 })}" == "b + c"
}

test "a variable can be squared even if no number may be" {
  limits = Limits { max_power_bits: 0 }
  tidy = simplify(parse("x*x"), [], limits)
  expect simplify(tidy.expression, [], limits) == tidy
}

test "a large power of a sum keeps its numbers" {
  expect tidied("P*(1 + r/12)^360") == "P*(r/12 + 1)^360"
  expect tidied("P{"*(1 + r/12)".repeat(360)}") == "P*(r/12 + 1)^360"
  expect tidied("(1 + x/1000000)^1000000") == "(x/1000000 + 1)^1000000"
  expect tidied("1/(1 + r/12)^360") == "1/(r/12 + 1)^360 if r + 12 != 0"
}

test "a number of up to six digits still comes out" {
  expect tidied("(1 + r/12)^5") == "(r + 12)^5/248832"
  expect tidied("(1 + r/12)^6") == "(r/12 + 1)^6"
  expect tidied("(2*x + 2)^19") == "524288*(x + 1)^19"
  expect tidied("(2*x + 2)^20") == "(2*x + 2)^20"
}

test "repeated squaring stays short" {
  tidy = simplify(parse("{"(".repeat(21)}z{")^2 + 1/2".repeat(21)}"))
  written = "{tidy.expression}"
  expect written.size < 1_000 and tidy.conditions.is_empty()
  expect simplify(parse(written)) == tidy
}

test "a large power of a sum in bars keeps its numbers" {
  expect tidied("|1 + r/12|^361") == "|r/12 + 1|^361"
  expect tidied("|(-1 - r/12)^3|^2") == "(r/12 + 1)^6"
  expect tidied("|1 + r/12|^5") == "|r + 12|^5/248832"
  expect tidied("(1 + r/12)^5*|1 + r/12|") == "(r/12 + 1)^5*|r/12 + 1|"
  expect tidied("|1 + r/12|^361", ["r > 0"]) == "(r/12 + 1)^361"
  expect tidied("|1 + r/(12*n)|^361", ["n != 0"]) == "|r/(12*n) + 1|^361"
  expect tidied("|1 + r/(12*n)|^361", ["n > 0"]) == "|n + r/12|^361/n^361"
  expect tidied("|(1 + r/12)*(x^2 - 1)/(x - 1)|^6", ["x > 1"]) == "(x + 1)^6*(r/12 + 1)^6"
}

test "a sum keeps its numbers in bars that hold other factors too" {
  given = each("r/n > 0", "1 + r/(12*n) > 0")
  months = each(6, 360, 1_000_000)
  expect tidied("|P*(1 + r/(12*n))|^{months}", [given]) == "P^{months}*(r/(12*n) + 1)^{months}"
  expect tidied("|P*(1 + r/(12*n))|^361", [given]) == "|P|^361*(r/(12*n) + 1)^361"
  expect tidied("|P*(1 + r/(12*n))|^4", [given]) == "P^4*(12*n + r)^4/(20736*n^4)"
  expect tidied("|P*(1 + r/(12*n))|", [given]) == "|P|*|12*n + r|/(12*|n|)"
}

test "facts about a sum or its factors bring no long number out of bars" {
  expect tidied("|w*(2*y^2 - 2*y)|^20", ["y^2 - y > 1"]) == "w^20*(2*y^2 - 2*y)^20"
  expect tidied("|1/(1 + r/(12*n))|^361", ["r/n > 0"]) == "1/(r/(12*n) + 1)^361 if 12*n + r != 0"
  expect tidied("|(1 + r/(12*n))^3|^120", ["r/n > 0"]) == "(r/(12*n) + 1)^360"
  expect tidied("|x*(2*y^2 - 2*y)|^21", ["y > 0", "x*(y - 1) > 0"]) == "x^21*y^21*(2*y - 2)^21"
  expect tidied("|2*x*y*(x + 1)^500 + 2*y*(x + 1)^500|^20", ["y > 0"])
    == "y^20*(x + 1)^10000*(2*x + 2)^20"
}

test "a square or a canceled factor brings no long number out of bars" {
  expect tidied("|w*(1366 + 1/(y^2 + y/1000 + 3))^2|^20", ["y > 0"])
    == "w^20*(1366*y^2 + 683*y/500 + 4099)^40/(y^2 + y/1000 + 3)^40"
  expect not has_long_number(tidied("|w*(1366 + 1/(y^2 + y/1000 + 3))^2|^20"))
  expect tidied("|y*(x^2 - 1)/(2*x + 2)|^20", ["x > 0"]) == "y^20*(x/2 - 1/2)^20"
}

test "large powers of one sum combine, cancel and gather" {
  expect tidied("(1 + r/12)^360/(1 + r/12)^359") == "r/12 + 1 if r + 12 != 0"
  expect tidied("(1 + r/12)^360 - (r/12 + 1)^360") == "0"
  expect tidied("(1 - r/12)^360*(r/12 - 1) + (1 - r/12)^361") == "0"
  expect tidied("{"(".repeat(360)}P{"*(1 + r/12) + 0)".repeat(360)}") == "P*(r/12 + 1)^360"
}

test "powers of numbers and of products are worked out" {
  expect tidied("1.05^30") == "{Fraction(21, 20).power(30)}"
  expect tidied("(x/2)^100") == "x^100/{Fraction(2).power(100)}"
  expect tidied("((x + 1)/2)^100") == "(x + 1)^100/{Fraction(2).power(100)}"
  expect tidied("(x/1000000)^1000000") fails Problem.power_too_large
}

test "a fact about one power of a sum settles the sign of another" {
  expect tidied("|x*(1 + r/12)^361|", ["x*(1 + r/12) > 0"]) == "x*(r/12 + 1)^361"
  expect tidied("|x*(r + 12)|", ["x*(1 + r/12)^361 < 0"]) == "-x*(r + 12)"
  expect tidied("|1 + r/12|", ["(1 + r/12)^361 > 1"]) == "r/12 + 1"
  expect tidied("1/(x*y/2 + x/2)^100", ["(x*y/2 + x/2)^50 > 0"]) == "1/(x*y/2 + x/2)^100"
  expect tidied("1/(1 + r/12)^360", ["r > 0"]) == "1/(r/12 + 1)^360"
  expect tidied("1/(1 + r/12)^360", ["r == -12"]) fails Problem.division_by_zero
}

test "a large power takes in a small power of a multiple of its sum" {
  expect tidied("(1 + r/12)^360*(r + 12)") == "12*(r/12 + 1)^361"
  expect tidied("(x*(1 + r/12) + y*(1 + r/12))*(1 + r/12)^360") == "(x + y)*(r/12 + 1)^361"
  expect tidied("1/(1 + r/12)^9 + (r/12)/(1 + r/12)^9", ["r > 0"]) == "1/(r/12 + 1)^8"
  expect tidied("(1 + r/12)^9*(a/(1 + r/12)^9 + b/(1 + r/12)^2)", ["r > 0"]) == "a + b*(r/12 + 1)^7"
}

test "other multiples of one sum are judged apart" {
  expect tidied("(1 + r/12)^360/(r + 12)^360", ["r > 0"]) == "(r/12 + 1)^360/(r + 12)^360"
  expect tidied("(2*x + 2)^20/(x + 1)", ["x > 0"]) == "(2*x + 2)^20/(x + 1)"
  expect tidied("(1 + r/12)^6/(r + 12) + 11*(1 + r/12)^6/(r + 12)", ["r > 0"])
    == "(r + 12)^5/248832"
  expect tidied("(2*x + 2)^19*(x + 1)") == "524288*(x + 1)^20"
}

fn has_long_number(text: Str) -> Bool {
  var digits = 0
  for byte in text.bytes {
    digits = if byte.is_digit() { digits + 1 } else { 0 }
    if digits > 6 { return true }
  }

  false
}

test "a loan's payment has no long number, however many months it runs" {
  months = each(6, 7, 12, 24, 60, 360)
  payment = each(
    "P*(r/12)*(1 + r/12)^{months}/((1 + r/12)^{months} - 1)",
    "P*(r/12)/(1 - (1 + r/12)^-{months})",
  )
  expect not has_long_number(tidied(payment))
}

test "a large power is only multiplied out if that leaves no long number" {
  expect tidied("((1 + r/12)^6 - 1)/r") == "((r/12 + 1)^6 - 1)/r if r != 0"
  expect tidied("(1 + r/12)^7 - (1 + r/12)^6 - r/12*(1 + r/12)^6") == "0"
  expect tidied("(x + 0.001)^2 - (x - 0.001)^2") == "x/250"
  savings = List.filled_by(24, n => "(1 + r/12)^{n}").join(" + ")
  expect not has_long_number(tidied(each(savings, "c*({savings})")))
}

test "small powers that come out of a sum combine with the others" {
  expect tidied("(x*(1 + r/12)^3 + y*(1 + r/12)^3)*(1 + r/12)^3") == "(x + y)*(r/12 + 1)^6"
  expect tidied("((1 + r/12)^360 + (1 + r/12)^2)/(1 + r/12)^2")
    == "(r/12 + 1)^358 + 1 if r + 12 != 0"
  expect tidied("2*((1 + r/12)^3 + 1/(1 + r/12)^3)", ["r > 0"])
    == "(r + 12)^3/864 + 3456/(r + 12)^3"
  expect tidied("(1 - 1/(1 + r/12))^360") == "r^360/(r + 12)^360 if r + 12 != 0"
}

test "payments that are discounted one month at a time get no long number" {
  months = List.filled_by(16, n => " + c{n})/(1 + r/12)")
  expect not has_long_number(tidied("{"(".repeat(16)}0{months.join("")}"))
}

test "a power that's above and below the lines of a sum's terms combines with itself" {
  expect tidied("w*(x*(1 + r/1200) + y/(1 + r/1200))", ["r > 0"])
    == "1200*w*(x*(r/1200 + 1)^2 + y)/(r + 1200)"
}

test "a sum that becomes one fraction keeps its number in that fraction's parentheses" {
  expect tidied("(a/(1 + r/12) + b/(1 + r/12))^360", ["r > 0"]) == "(a + b)^360/(r/12 + 1)^360"
  expect tidied("(2 - 2/(x + 1))^1000000", ["x > 0"]) == "x^1000000/(x/2 + 1/2)^1000000"
  expect tidied("(2 - 2/(x + 1))^3", ["x > 0"]) == "8*x^3/(x + 1)^3"
  expect tidied("(x + x)^100") == tidied("(2*x)^100")
}

test "a large power that's written partly in bars doesn't change a second time" {
  text = each(
    "y*|1 + x/12|/(y*|1 + x/12| + (x/6 + 2)*(y*|1 + x/12|)^7)",
    "(1000*y + 1000)/(y + 1)/((1000*y + 1000)/(y + 1)*|1000*y + 1000| - x)",
    "(x/1000 + 1/1000)^2/|x + 1|*|x/1000 + 1/1000|/(x/1000 + 1/1000)",
  )
  once = simplify(parse(text)).expression
  expect simplify(once).expression == once
}

test "squares and cubes are multiplied out where that's shorter, even into long numbers" {
  expect tidied("(x - 0.123)^2 - (x - 0.124)^2") == "x/500 - 247/1000000"
  expect tidied("((x + 0.001)^3 - (x - 0.001)^3)/0.002") == "3*x^2 + 1/1000000"
  expect tidied("(x + 0.001)^2 - x^2") == "x/500 + 1/1000000"
  expect tidied("(x + 0.001)^2 - 0.002*x") == "x^2 + 1/1000000"
  expect tidied("(x + 0.001)^2") == "(x + 1/1000)^2"
  expect tidied("(x + 0.001)^4 - (x - 0.001)^4") == "(x + 1/1000)^4 - (x - 1/1000)^4"
}

test "a higher power doesn't hold back the squares beside it" {
  squares = "(x - 0.123)^2 - (x - 0.124)^2"
  expect tidied("{squares} + (1 + x/12)^360") == "x/500 + (x/12 + 1)^360 - 247/1000000"
  expect tidied("{squares} + (1 + x/12)^9 + (1 + x/13)^9")
    == "x/500 + (x/13 + 1)^9 + (x/12 + 1)^9 - 247/1000000"
  expect tidied("(x - 0.123)^2/(1 + r/12)^9 - (x - 0.124)^2/(1 + r/12)^9", ["r > 0"])
    == "(2000*x - 247)/(1000000*(r/12 + 1)^9)"
}

test "squares and cubes are canceled, even into long numbers" {
  expect tidied("(x^2 + 0.002*x + 0.000001)/(x + 0.001)^2") == "1 if 1000*x + 1 != 0"
  expect tidied("(x + 0.001)^3/(x^2 - 0.000001)", ["x > 1"])
    == "(1000*x + 1)^2/(1000*(1000*x - 1)) if 1000000*x^2 - 1 != 0"
  expect tidied("(x^2 - 1)/(2000*x + 2000)^2", ["x > 0"]) == "(x - 1)/(4000000*(x + 1))"
  expect tidied("(2000*x + 2000)^2/(x + 1)", ["x > 0"]) == "4000000*x + 4000000"
  expect tidied("(x + 0.001)^3/(2*x + 0.002)^3", ["x > 0"]) == "1/8"
  expect tidied("n^2*(1 + r/(1000*n))^2", ["n > 0"]) == "(1000*n + r)^2/1000000"
}

test "a square that doesn't cancel keeps its numbers, and so does a higher power" {
  expect tidied("(y + 0.001)^2*(x^2 + 0.002*x + 0.000001)/(x + 0.001)^2", ["x > 0"])
    == "(y + 1/1000)^2"
  expect tidied("(x + 0.001)^2/(x + 1)", ["x > 0"]) == "(x + 1/1000)^2/(x + 1)"
  expect tidied("(x^7 - 1)/(2000*x - 2000)^2", ["x > 1"]) == "(x^7 - 1)/(2000*x - 2000)^2"
  expect tidied("(x^2 - 1)/(2000*x + 2000)^4", ["x > 0"]) == "(x^2 - 1)/(2000*x + 2000)^4"
  expect tidied("(y*(2000*x + 2000)^2/(x + 1) + 0)^1000000", ["x > 0"])
    == "y^1000000*(2000*x + 2000)^2000000/(x + 1)^1000000"
}

test "a limit on powers holds back the canceling of a long number, and never refuses it" {
  low = Limits { max_power_bits: 40 }
  short = parse("(2000*x + 2000)^3/(x + 1)^3")
  expect "{simplify(short, [], Limits { max_power_bits: 0 }).expression}" == "8000000000"
  long = "(2000000*x + 2000000)^3/(x + 1)^3"
  expect "{simplify(parse(long), [], low).expression}" == long
  expect "{simplify(parse(long)).expression}" == "8000000000000000000"
}

test "calls with the same arguments gather, and each is listed" {
  expect tidied("f(x + x, 0*y + 1) + 2*f(2*x, 1)") == "3*f(2*x, 1) if defined(f(2*x, 1))"
  expect tidied("f(x, y) - f(y, x)") == "f(x, y) - f(y, x) if defined(f(x, y)) and defined(f(y, x))"
  expect tidied("f*f(f)*f(f)") == "f*f(f)^2 if defined(f(f))"
  expect tidied("sqrt(4) + sqrt(x)^2")
    == "sqrt(x)^2 + sqrt(4) if defined(sqrt(x)) and defined(sqrt(4))"
}

test "a call that's dropped is still listed" {
  expect tidied(each("log(x) - log(x)", "0*log(x)")) == "0 if defined(log(x))"
  expect tidied("log(x)^0") == "1 if defined(log(x))"
  expect tidied("0*f(g(x))") == "0 if defined(f(g(x))) and defined(g(x))"
}

test "the conditions of an argument are listed" {
  expect tidied("f(x/x)") == "f(1) if x != 0 and defined(f(1))"
  expect tidied("f((x - 1)/(x^2 - 1))")
    == "f(1/(x + 1)) if x - 1 != 0 and x + 1 != 0 and defined(f(1/(x + 1)))"
  expect tidied("f(1/0)") fails Problem.division_by_zero
}

test "a call cancels as a variable does" {
  expect tidied("(f(1/x)^2 - 1)/(f(1/x) - 1)", ["x > 0"])
    == "f(1/x) + 1 if f(1/x) - 1 != 0 and defined(f(1/x))"
  expect tidied("(f(x, y) + 1)^2 - (f(x, y) - 1)^2") == "4*f(x, y) if defined(f(x, y))"
}

test "a call that's built in code has to have the right number of arguments" {
  x = Expr.variable("x")
  expect "{simplify(Expr.call("abs", [x.negated()]))}" == "|x|"
  expect simplify(Expr.call("abs", [x, x])) fails Problem.wrong_arguments("abs")
  name = each("f", "max", "abs")
  expect simplify(Expr.call(name, []).pow(0)) fails Problem.wrong_arguments(name)
  expect Expr.call(name, []).evaluate(Map()) fails Problem.wrong_arguments(name)
}

fn root(arguments: [Fraction]) -> Fraction? {
  [square] = arguments else return none
  top = square.numerator.magnitude.sqrt().to_integer()
  found = Fraction.ratio(top, square.denominator.magnitude.sqrt().to_integer())
  if found.times(found) == square { found } else { none }
}

fn only_root() -> Map<Text, Function> {
  var functions = Map<Text, Function>()
  functions["root"] = root
  functions
}

fn where_x_is(number: Fraction) -> Map<Text, Fraction> { Map.of_pairs([("x", number)]) }

test "a function that's supplied gives a call its value" {
  values = where_x_is(Fraction(9, 4))
  expect parse("max(root(x), 1) + 1").evaluate_with(values, only_root()) == Fraction(5, 2)
  expect parse_fact("defined(root(x))").holds_with(values, only_root())
}

test "a call that has no value leaves its formula with none, and makes a fact false" {
  values = where_x_is(Fraction(-1))
  formula = parse(each("0*root(x)", "root(x)^0", "root(root(x))", "max(1, root(x))"))
  expect formula.evaluate_with(values, only_root()) fails Problem.undefined_call("root")
  given = parse_fact(each("defined(root(x))", "root(x) != 5"))
  expect not given.holds_with(values, only_root())
}

test "a function that isn't supplied is reported by name" {
  values = where_x_is(Fraction(-1))
  expect parse("0*root(x)").evaluate(values) fails Problem.no_function("root")
  given = parse_fact("defined(log(root(x)))")
  expect given.holds_with(values, only_root()) fails Problem.no_function("log")
}

test "a call that a fact contains needs no condition" {
  given = each("defined(log(x))", "log(x) > 1", "1 > 0*log(x + 0)", "f(log(x)) != y")
  expect tidied(each("log(x) - log(x)", "0*log(x)"), [given]) == "0"
  expect tidied("log(y) + log(x, x)", [given])
    == "log(y) + log(x, x) if defined(log(y)) and defined(log(x, x))"
  expect tidied("log(1/x)", ["defined(log(1/x))"]) == "log(1/x)"
}

test "a call in a fact is matched once all the facts have simplified its arguments" {
  facts = ["defined(log(|x|))", "x > 0"].map(parse_fact)
  expect "{simplify(parse("log(|x|)"), facts, Limits { max_rereadings: each(0, 10) })}" == "log(x)"
}

test "a fact about a call settles its sign" {
  derivative = "(exp(x)*(1 + exp(x)) - exp(x)*exp(x))/(1 + exp(x))^2"
  expect tidied(derivative, ["exp(x) > 0"]) == "exp(x)/(exp(x) + 1)^2"
  expect tidied("|exp(x)|", ["exp(x) > 0"]) == "exp(x)"
  expect tidied("|y|", ["y > exp(x)", "exp(x) > 0"]) == "y"
  expect tidied("|exp(y)|", ["exp(x) > 0", "y > 0"]) == "|exp(y)| if defined(exp(y))"
}

test "a function that's defined everywhere needs only the conditions of its arguments" {
  given = ["defined_everywhere(sin)"]
  expect tidied("sin(x)^3/sin(x)", given) == "sin(x)^2 if sin(x) != 0"
  expect tidied("0*sin(1/x)", given) == "0 if x != 0"
  expect tidied("0*sin(log(x))", given) == "0 if defined(log(x))"
}

test "min and max are flattened, sorted and rid of repeats" {
  expect tidied("max(y, max(x, 2), 1/2, x + 0)") == "max(x, y, 2)"
  expect tidied("min(z, 1*min(y, x) + 0, max(y, x))") == "min(x, y, z, max(x, y))"
  expect tidied("max(x, y) - max(y, x)") == "0"
  expect tidied("max(x, 0)/max(0, x)") == "1 if max(x, 0) != 0"
  expect tidied("max(x + x)") == "2*x"
  expect simplify(Expr.call("max", [parse("x"), :call("max", [])])) fails Problem.wrong_arguments(
    "max"
  )
}

test "an argument goes if another is known to cover it, and its conditions stay" {
  expect tidied("min(x, x + 1)") == "x"
  expect tidied("min(1/x^2, 0)") == "0 if x != 0"
  expect tidied("max(0, -log(x)^2)") == "0 if defined(log(x))"
  expect tidied("max((x - 1)^2 + (x - 2)^2, 0)") == "2*x^2 - 6*x + 5"
  expect tidied("max(x*y*z, 0)", ["x/y > 0", "z < 0"]) == "0"
  expect tidied("max(1/a, 1/b)", ["b > a", "a > 0"]) == "1/a"
  expect tidied("max(x, y)", ["x > 0", "y > 0"]) == "max(x, y)"
}

test "an argument that goes still makes others go, and one of several equal ones stays" {
  (a, b, c) = each(
    ("x", "y", "z"),
    ("x", "z", "y"),
    ("y", "x", "z"),
    ("y", "z", "x"),
    ("z", "x", "y"),
    ("z", "y", "x"),
  )
  expect tidied("max({a}, {b})", ["{a} == {b}"]) == min(a, b)
  expect tidied("max(x, y, z)", ["{a} >= {b}", "{b} >= {c}"]) == a
  expect tidied("min(x, y, z)", ["{a} <= {b}", "{b} == {c}"]) == a
  expect tidied("max(x, y, z)", ["{a} >= {b}", "{b} >= {c}", "{c} >= {a}"]) == "x"
}

test "a min or a max inside another goes or stays as a whole" {
  expect tidied("max(max(x, y), max(x, y) + 1)") == "max(x, y) + 1"
  expect tidied("max(max(x, y), max(x, y) - 1)") == "max(x, y)"
  expect tidied("min(min(a, b), min(a, b) - fee)", ["fee > 0"]) == "min(a, b) - fee"
  expect tidied("max(max(1/x, y), max(1/x, y) + 1)") == "max(1/x, y) + 1 if x != 0"
  expect tidied("max(max(a, b), c)", ["max(a, b) <= c"]) == "c"
  expect tidied("max(max(a, b), c)", ["max(a, b) >= c"]) == "max(a, b)"
  expect tidied("max(max(a, b), c)") == "max(a, b, c)"
}

test "an inner max is compared however it's written, and however deep it is" {
  expect tidied("max(1*max(y, x) + 0, max(x, y) + 1)") == "max(x, y) + 1"
  expect tidied("max(max(x, max(y, x - 1)), max(x, y) + 1)") == "max(x, y) + 1"
  expect tidied("max(z, max(w, max(max(x, y), max(x, y) + 1)))") == "max(w, z, max(x, y) + 1)"
  expect tidied("max(max(a, b), max(c, d))", ["max(a, b) < max(c, d)"]) == "max(c, d)"
  expect tidied("max(max(a, b), c)", ["max(a, b) >= c", "c >= a"]) == "max(a, b)"
}

test "an inner max is compared by its sign" {
  expect tidied("max(max(x - y, w), -z^2)", ["x > y"]) == "max(w, x - y)"
  expect tidied("max(max(y - x, y - x - h^2, -w^2), z^2)", ["x > y"]) == "z^2"
}

test "the arguments of an inner max still make others go" {
  expect tidied("max(max(a, b), c)", ["a >= b", "b >= c"]) == "a"
  expect tidied("max(max(a, z), b, c)", ["c >= b", "b >= a", "max(a, z) > 0"]) == "max(c, z)"
  expect tidied("max(a, b, c)", ["max(a, b) <= c"]) == "max(a, b, c)"
}

test "a tax is worked out for each band" {
  tax = "0.2*max(0, min(pay, 50000) - 12000) + 0.4*max(0, pay - 50000)"
  expect tidied(tax, ["pay >= 50000"]) == "2*pay/5 - 12400"
  expect tidied(tax, ["pay >= 12000", "pay <= 50000"]) == "pay/5 - 2400"
  expect tidied(tax, ["pay <= 12000"]) == "0"
}

test "the argument that's left can be part of a large power" {
  expect tidied("max((1 + r/12)^3, 0)^120", ["r > 0"]) == "(r/12 + 1)^360"
}

test "the signs of its arguments resolve the bars around a min or a max" {
  expect tidied("|max(x, 0)|") == "max(x, 0)"
  expect tidied("|min(x, -1)|") == "-min(x, -1)"
  expect tidied("|max(x, y)| + |min(x, y)|", ["x <= 0", "y < 0"]) == "-max(x, y) - min(x, y)"
  expect tidied("|max(x, y)| + |min(x, y)|", ["x < 0"]) == "|max(x, y)| - min(x, y)"
  expect tidied("|max(x*y + x, z)|", ["x > 0", "y > -1"]) == "max(z, x*y + x)"
  expect tidied("|min(2*max(x, 0), y^2)|") == "min(y^2, 2*max(x, 0))"
  expect tidied("|z|", ["z > max(x, y)", "y > w", "w > 0"]) == "z"
  expect tidied("|max(x, y)|", ["max(y, x) < -1"]) == "-max(x, y)"
}

test "the signs of its arguments spare a min or a max its condition" {
  expect tidied("y/max(x, 1)") == "y/max(x, 1)"
  expect tidied("1/max(x, y)", ["x < 0", "y < 0"]) == "1/max(x, y)"
  expect tidied("1/max(x, y)", ["x < 0", "y <= 0"]) == "1/max(x, y) if max(x, y) != 0"
  expect tidied("1/min(x, y)", ["x > 0"]) == "1/min(x, y) if min(x, y) != 0"
}

test "a value that a fact gives is put in" {
  expect tidied("x*y + x^2 + y", [each("x == 3", "3 == x")]) == "4*y + 9"
  expect tidied("x*y + x^2 + y", ["x == 3", "y == 0.25"]) == "10"
  expect tidied("a*x^2 + |x|", ["x == -1/2"]) == "a/4 + 1/2"
  expect tidied("P*(1 + r)^2", ["r == 0.06/12"]) == "40401*P/40000"
  expect tidied("3*x - 2^70", ["x == (2^70 + 1)/3"]) == "1"
  expect "{simplify(parse("x + y"), [Fact { left: :variable("x"), relation: :equal }])}" == "y"
}

test "a tax is worked out from its rates and thresholds" {
  tax = "lo*max(0, min(pay, top) - free) + hi*max(0, pay - top)"
  band = each("pay >= 60000", "pay >= top")
  expect tidied(tax, ["lo == 0.2", "hi == 0.4", "free == 12000", "top == 50000", band])
    == "2*pay/5 - 12400"
}

test "a value goes into calls and conditions, and leaves a function of the same name alone" {
  expect tidied("sqrt(x) + x", ["x == 4"]) == "sqrt(4) + 4 if defined(sqrt(4))"
  expect tidied("x(x) + x", ["x == 3"]) == "x(3) + 3 if defined(x(3))"
  expect tidied("x(x) + x", ["x == 3", "defined_everywhere(x)"]) == "x(3) + 3"
  expect tidied("(y - x)/(y - x)", ["x == 3"]) == "1 if y - 3 != 0"
}

test "a value may be given twice, but two values conflict" {
  expect tidied("x + y", ["x == 1/2", "x == 0.5"]) == "y + 1/2"
  formula = each("x + y", "y", "1/(x - 3)", "1/(x - 4)")
  expect tidied(formula, ["x == 3", "x == 4"]) fails Problem.contradictory_facts
}

test "nothing is solved for" {
  expect tidied("a - b", ["a == b"]) == "a - b"
  expect tidied("x + 1", ["2*x == 6"]) == "x + 1"
  expect tidied("f(x) + 1", ["f(x) == 2"]) == "f(x) + 1"
  expect tidied("a + b", [each("a == b", "a == b + 1"), "b == 3"]) == "a + 3"
}

test "the other facts still count once the values are in" {
  expect tidied("|y - x|", ["y > x", "x == 3"]) == "y - 3"
  expect tidied("1/(y - x)", ["y != x", "x == 3"]) == "1/(y - 3)"
  expect tidied("sqrt(x)", ["defined(sqrt(x))", "x == 4"]) == "sqrt(4)"
  expect tidied("|f(x)|", ["f(x) > 0", "x == 4"]) == "f(4)"
  expect tidied("|y|", ["y > (z - a)^2 + (z - b)^2", "a == 1", "b == 2"]) == "y"
  facts = ["y > x", "x == 3"].map(parse_fact)
  expect "{simplify(parse("|y - x|"), facts, Limits { max_rereadings: 0 })}" == "y - 3"
}

test "a fact that the values make false is a conflict" {
  given = each("x > 5", "x^2 == 4", "1/(x - 3) > 0", "defined(1/(x^2 - 9))")
  expect tidied("y", ["x == 3", given]) fails Problem.contradictory_facts
}

test "values go into a fact about cash flows" {
  expect tidied("|x|", ["x > 0", "r == 0.0437", "r > 1"]) fails Problem.contradictory_facts
  flows = "c1/(1 + r) + c2/(1 + r)^2"
  expect tidied("|{flows}|", ["r == 0.25", "{flows} > 0"]) == "4*c1/5 + 16*c2/25"
}

// The bars go just if the value went into the fact that says that the subject is positive.
fn takes_value(subject: Str, limits: Limits = Limits {}) -> Bool {
  facts = ["r == 0.0437", "f({subject}) > 0"].map(parse_fact)
  simplify(parse("|f({subject})|"), facts, limits).expression is :call(_, _)
}

test "values stop going into a fact where their numbers would get too long" {
  expect takes_value("P*(1 + r/365)^1000 - T")
  expect takes_value("(P + r/365)^1000000000 - T")
  expect takes_value("P*(1 + r/365)^100", Limits { max_fact_bits: 5_000 })
  expect not takes_value("P*(1 + r/365)^100", Limits { max_fact_bits: 4_800 })
  expect not takes_value("P{"*(1 + r/365)".repeat(100)}", Limits { max_fact_bits: 5_000 })
}

test "a fact that's too long for values still counts as it's written" {
  given: List<Str> = ["r == 0.0437", "x > (1 + r/365)^40000"]
  expect tidied("|x|", given) == "x"
}

test "a value never hides a division by zero" {
  expect tidied(each("(x^2 - 9)/(x - 3)", "0*f(1/(x - 3))"), [
    "x == 3",
  ]) fails Problem.division_by_zero
  expect tidied("x/y + x*log(y)", ["x == 0"]) == "0 if y != 0 and defined(log(y))"
  expect tidied("x", ["x == 1/0"]) fails Problem.division_by_zero
}

test "a power that a value makes too large is refused in the formula, but not in a fact" {
  expect tidied("x^99999999998", ["x == 3"]) fails Problem.power_too_large
  expect tidied("x*|f(y)|", ["x == 3", "f(y) > x^99999999998"]) == "3*f(y)"
  limits = Limits { max_power_bits: 4 }
  expect "{simplify(parse("x"), [parse_fact("x == (3*3)^2")], limits)}" == "81"
}
