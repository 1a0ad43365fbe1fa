fn power_of(name: Str, exponent: Exponent = 1, is_absolute: Bool = false) -> Term {
  Term { factors: [Factor { base: :variable(name), is_absolute, exponent }] }
}

test "like terms are added, and come out in order" {
  x = power_of("x")
  y = power_of("y")
  terms = [Term {}, y, x, power_of("x", 2), y.scaled(Fraction(-1)), x.scaled(Fraction(-5, 2))]
  expect "{render(gather(terms))}" == "x^2 - 3*x/2 + 1"
}

test "a multiple of a group loses its parentheses" {
  group = Term.of(Base.in_parentheses([power_of("x"), Term { coefficient: Fraction(-1) }]))
  expect "{render(gather([group.scaled(Fraction(-2))]))}" == "2 - 2*x"
  expect "{render(gather([multiply([group, group])]))}" == "(x - 1)^2"
}

test "powers of x and |x| merge without changing their value" {
  plain = each(-4..=4)
  absolute = each(-4..=4)
  merged = multiply([power_of("x", plain), power_of("x", absolute, true)])
  expected = Limits {}.power(Fraction(-2), plain).times(Limits {}.power(Fraction(2), absolute))
  expect render([merged]).evaluate(Map.of_pairs([("x", Fraction(-2))])) == expected
  expect multiply([merged]) == merged
}

test "an exponent never wraps around" {
  largest = power_of("x", Int.max_value())
  expect multiply([largest, power_of("x")]) fails :exponent_too_large
  expect largest.power(2, Limits {}) fails :exponent_too_large
  expect multiply([largest, power_of("x"), power_of("x", -1)]) == largest
}

expect length([power_of("x", 2).scaled(Fraction(3)), power_of("y", -1)]) == 3

// Terms that differ in each thing that the order looks at, even deep inside a group.
fn assorted_terms() -> List<Term> {
  x = power_of("x")
  sums: List<List<Term>> = [
    [x, Term {}],
    [x, Term {}.negated()],
    [x.scaled(Fraction(1, 2)), Term {}],
    [x, power_of("y")],
    [x, power_of("y"), Term {}],
  ]

  groups = sums.map(sum => Term.of(Base.in_parentheses(sum)))
  nested = groups.first_items(2)
    .map(group => Term.of(Base.in_parentheses([multiply([copy x, group]), Term {}])))
  singles = [
    Term {},
    x,
    power_of("x", 2),
    power_of("x", -1),
    power_of("x", 1, true),
    power_of("x1"),
    power_of("y"),
  ]
    + groups
    + nested
  singles + singles.map(term => multiply([term, power_of("x")]))
}

// Otherwise a sort could depend on the order that it was given, and keep like terms apart.
test "the order of terms is a consistent one" {
  lists = assorted_terms().map(term => term.factors)
  for a in lists {
    for b in lists {
      expect compare_factors(a, b).sign() == -compare_factors(b, a).sign()
      if compare_factors(a, b) >= 0 { continue }
      expect lists.all(c => compare_factors(b, c) >= 0 or compare_factors(a, c) < 0)
    }
  }
}
