import random
import ./limits { Problem }
import ./model
import ./samples { Range }

fn value_of(text: Str) -> Text { "{parse(text).evaluate(Map())}" }

test "operators bind as they do on paper" {
  expect value_of("1 + 2*3^2") == "19"
  expect value_of("1 - 2 - 3") == "-4"
  expect value_of("1/2/3*5") == "5/6"
  expect value_of("-2^2") == "-4"
  expect value_of("2*-3 - -1 + +1") == "-4"
  expect value_of("2^-1 + 2^( -2 )") == "3/4"
  expect value_of("2^+3") == "8"
}

test "absolute values nest" {
  expect value_of("||1 - 3| - |-7||*|2|") == "10"
  expect parse("abs(x)") == parse("|x|")
  expect parse("abs") == :variable("abs")
}

test "numbers are exact, however long" {
  expect value_of("0.1 + .2") == "3/10"
  expect value_of("9".repeat(6_000)) == "9".repeat(6_000)
}

type Digit = Int where 0 <= it <= 9

test "a decimal is worth just what its digits say" (whole: [Digit], decimals: [Digit]) {
  var wanted = Fraction(0), place = Fraction(1)
  for digit in whole { wanted = wanted.times(Fraction(10)).plus(Fraction(digit)) }
  for digit in decimals {
    place = place.times(Fraction(1, 10))
    wanted = wanted.plus(place.times(Fraction(digit)))
  }

  text = "0{whole.map(digit => "{digit}").join("")}.{decimals.map(digit => "{digit}").join("")}"
  expect parse(text) == :number(wanted)
  expect parse("{wanted}").evaluate(Map()) == wanted
}

test "text that isn't an expression is refused" {
  text = each("", "x +", "2x", "1e3", "(x", "|x", "'x", ".", "x²", "a−b")
  expect parse(text) fails ParseError { .. }
}

test "a name with arguments is a call" {
  (x, f) = (Expr.variable("x"), Expr.variable("f"))
  expect parse("f (x, f)^2") == Expr.call("f", [x, f]).pow(2)
  expect parse("'abs'(x)") == x.abs()
  text = each("f(g(x), -1, |f(|x|)|)/f(x + 1)", "'a+b'(x)", "''(x)")
  expect "{parse(text)}" == text
}

test "a call has at least one argument, and abs has just one" {
  text = each("f()", "max()", "abs()", "abs(x, y)", "f(x,)", "f(x", "f(x)(y)", "(x, y)", "2(x)")
  expect parse(text) fails ParseError { .. }
}

test "an exponent is one whole number" {
  text = each("x^y", "x^0.5", "x^(1/2)", "x^2^3", "x^9223372036854775808")
  expect parse(text) fails ParseError { .. }
}

expect parse("x +\n  * y") fails ParseError { line: 2, column: 3, .. }

test "text that's nested too deeply is refused" {
  expect parse(each("(", "-", "|", "f(").repeat(100_000)) fails TooDeep {}
}

test "any name reads back" (name: Text) { expect parse("{Expr.variable(name)}") == :variable(name) }

test "no text causes a panic" (text: Text) {
  _ = parse(text) catch _ { return }
}

test "printed text reads back, and has the model's value" (seed: Int, range: Range) {
  var rng = random.new(seed)
  original = samples.expression(edit rng, range, 8)
  point = samples.point(edit rng, range)
  reread = parse("{original}")
  var functions = Map<Text, expr.Function>()
  for name in samples.function_names { functions[name] = model.answer(name, _, point) }
  match model.value(original, point) {
    some(value) => expect reread.evaluate_with(point, functions) == value
    none if range == :with_calls => expect not Fact.defined(reread).holds_with(point, functions)
    none => expect reread.evaluate(point) fails Problem.division_by_zero
  }
}
