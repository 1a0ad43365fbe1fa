import scan { ParseError }
import ./parser { parse_fact }

test "a fact reads and prints with each relation" {
  comparison = each(Relation.all.filter(relation => relation.is_comparison))
  text = each(
    "x + 1 {comparison.symbol} |y|",
    "defined(1/x)",
    "defined(x) > 0",
    "defined_everywhere('a+b')",
    "defined_everywhere(x) > 0",
    "defined(defined(x, y))",
  )
  expect "{parse_fact(text)}" == text
}

test "a fact has exactly one relation" {
  expect parse_fact(each("x", "x >", "0 < x < 1", "x => 0")) fails ParseError { .. }
  expect parse_fact(each("x defined 0", "defined()", "defined(x) y")) fails ParseError { .. }
}

test "a fact holds only where both sides have values" {
  values: Map<Text, Fraction> = Map.of_pairs([("x", Fraction(1, 3))])
  expect parse_fact("x > 0.333").holds(values)
  expect not parse_fact("3*x != 1").holds(values)
  expect not parse_fact("1/(3*x - 1) != 0").holds(values)
  expect parse_fact("defined(1/x)").holds(values)
  expect not parse_fact("defined(1/(3*x - 1))").holds(values)
  expect parse_fact("y > 0").holds(values) fails Problem.no_value("y")
}

test "defined_everywhere takes just a name, and can't be tested" {
  expect parse_fact("defined_everywhere({each("sin(x)", "2", "f, g", "")})") fails ParseError { .. }
  given = parse_fact("defined_everywhere(sin)")
  expect given.holds(Map()) fails Problem.untestable("sin")
  expect given.holds_with(Map(), Map()) fails Problem.untestable("sin")
}
