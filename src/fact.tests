import scan { ParseError }
import ./parser { parse_fact }

test "a fact reads and prints with each relation" {
  text = "x + 1 {each(Relation.all).symbol} |y|"
  expect "{parse_fact(text)}" == text
}

test "a fact has exactly one relation" {
  expect parse_fact(each("x", "x >", "0 < x < 1", "x => 0")) fails ParseError { .. }
}

test "a fact holds only where both sides have values" {
  values: Map<Text, Fraction> = Map.of_pairs([("x", Fraction(1, 3))])
  expect parse_fact("x > 0.333").holds(values)
  expect not parse_fact("3*x != 1").holds(values)
  expect not parse_fact("1/(3*x - 1) != 0").holds(values)
  expect parse_fact("y > 0").holds(values) fails Problem.no_value("y")
}
