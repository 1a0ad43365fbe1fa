import ./parser { parse, parse_fact }

test "a variable that equals arithmetic on numbers has that value" {
  side = each("3", "-1/2", "0.06/12", "(1 + 2)^-2*4", "max(1, |-2|)")
  given = parse_fact(each("x == {side}", "{side} == x", "(x) == {side}"))
  expect assignment_in(given) == Assignment { name: "x", arithmetic: parse(side) }
}

test "no other fact gives a value" {
  text = each(
    "a == b",
    "2*x == 6",
    "-x == 3",
    "|x| == 0",
    "f(x) == 2",
    "3 == 3",
    "x == 0*y",
    "x == y - y",
    "x == sqrt(4)",
    "x == max(1, f(2))",
    "x >= 3",
    "x != 3",
    "defined(x)",
    "defined_everywhere(x)",
  )
  expect assignment_in(parse_fact(text)) == none
}

test "a value takes each place of its variable, and none of a function's" {
  values: Map<Text, Fraction> = Map.of_pairs([("x", Fraction(-1, 3))])
  formula = parse("x^2 - y*|x| + x(max(x, y))")
  filled = with_values(formula, values)
  expect "{filled}" == "(-1/3)^2 - y*|-1/3| + x(max(-1/3, y))"
  expect uses_any(formula, values) and not uses_any(filled, values)
}
