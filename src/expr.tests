fn x() -> Expr { :variable("x") }
fn whole(n: Int) -> Expr { :number(Fraction(n)) }
fn where_x_is(n: Int) -> Map<Text, Fraction> { Map.of_pairs([("x", Fraction(n))]) }

test "an expression has an exact value" {
  formula = x().minus(whole(5)).abs().over(x().pow(2)).plus(x().negated())
  expect formula.evaluate(where_x_is(3)) == Fraction(-25, 9)
  expect Expr.sum([]).evaluate(Map()) == Fraction(0)
  expect Expr.product([]).evaluate(Map()) == Fraction(1)
}

test "nothing hides a division by zero" {
  expect whole(0).over(x()).evaluate(where_x_is(0)) fails Problem.division_by_zero
  expect x().pow(-1).pow(0).evaluate(where_x_is(0)) fails Problem.division_by_zero
}

expect x().evaluate(Map()) fails Problem.no_value("x")

test "a long sum is fine, and a tree that's too deep is refused" {
  var long = x(), deep = x()
  for _ in 0..5_000 {
    long = long.plus(x())
    deep = deep.negated()
  }

  expect long.evaluate(where_x_is(1)) == Fraction(5_001)
  expect deep.evaluate(where_x_is(1)) fails TooDeep {}
}

test "text has the parentheses that it needs" {
  next = x().plus(whole(1))
  expect "{x().times(x()).minus(next)}" == "x*x - (x + 1)"
  expect "{next.over(whole(2).times(x()))}" == "(x + 1)/(2*x)"
  expect "{x().over(:number(Fraction(1, 2)))}" == "x/(1/2)"
  expect "{x().over(x().pow(-1))}" == "x/(1/x)"
  expect "{whole(-2).pow(2).pow(-3)}" == "((-2)^2)^-3"
  expect "{next.abs().pow(2).negated()}" == "-|x + 1|^2"
}

test "a name that could be misread is quoted" {
  names = ["θ_1", "a+b", "2", "f'", ""].map(name => Expr.variable(name))
  expect "{Expr.sum(names)}" == "θ_1 + 'a+b' + '2' + 'f''' + ''"
}
