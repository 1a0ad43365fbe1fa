# algebra

A Stet package that tidies formulas. It folds constants as exact fractions, gathers like terms, combines whole-number powers, cancels factors, flattens fractions inside fractions, and resolves absolute values whose signs are known. It returns every condition that it relied on.

Add it with `stet add PATH/TO/THIS/FOLDER careful/algebra`, and then:

```stet
import careful/algebra

fn main() {
  formula = algebra.parse("(x^2 - 1)/(x - 1) + |y| + 0*z")
  tidy = algebra.simplify(formula, [algebra.parse_fact("y < 0")])
  Console.print("{tidy.expression}")  // x - y + 1
  for condition in tidy.conditions { Console.print("{condition}") }  // x - 1 != 0
}
```

| Expression | Facts | Result |
|-|-|-|
| `0.1*x + x/5 + 0*y` | | `3*x/10` |
| `x/x` | | `1 if x != 0` |
| `x/x` | `x > 0` | `1` |
| `(x + 1)^2 - (x - 1)^2` | | `4*x` |
| `(x + 1)*(2 + 2*x)^2` | | `4*(x + 1)^3` |
| `1/(1/a + 1/b)` | `a > 0`, `b > a` | `a*b/(a + b)` |
| `((x + h)^3 - x^3)/h` | | `h^2 + 3*h*x + 3*x^2 if h != 0` |
| `abs(a - b)` | `a <= b` | `b - a` |

demo/main.stet builds a formula in code, and also takes one of your own, with any facts after it:

    stet build demo/main.stet -o tmp/demo
    tmp/demo
    tmp/demo '|x|/x + (a^2 - b^2)/(a + b)' 'x > 0'

## Calls

| Call | What it does |
|-|-|
| `simplify(expression, facts, limits)` | Returns an `expression` and its `conditions`. The last two arguments are optional. |
| `parse(text)` | Reads numbers, decimals, names, `+ - * /`, `^` with a whole number, parentheses, and `abs(x)` or bars. Quote any unusual name, as in `'rate[1]'`. |
| `parse_fact(text)` | Reads two expressions with `<`, `<=`, `>`, `>=`, `==` or `!=` between them. |
| `Expr.variable("x")`, `Expr.number(Fraction(1, 2))` | Start an expression. Go on with `plus`, `minus`, `times`, `over`, `pow`, `negated` and `abs`. `Expr` is a variant, so you can `match` on a result. |
| `Fact { left, relation: :greater, right }` | A fact. `right` is 0 if you leave it out. |
| `expression.evaluate(values)`, `fact.holds(values)` | Work out an exact value, or test a fact or a condition, from a `Map<Text, Fraction>`. |

Each condition is a `Fact` that something isn't zero. Together they rule out exactly the points where your facts hold and the original divides by zero, whether or not that divisor was canceled.

`simplify` fails with a `Problem` if it finds a divisor that's always zero, facts that conflict, or a power that's too large. It fails with `TooDeep` for a tree of more than 4,000 levels, or if the result or a condition would have more than that. So whatever it returns can be passed back in, even as text. A sum or a product can be any length.

## What it leaves alone

- Parentheses are only multiplied out, and fractions only added, where that's shorter. So two equal formulas don't always give the same result.
- A hidden factor isn't canceled if that would more than double the fraction's length, as in `(x^99 - 1)/(x - 1)`, or if it's inside bars, as in `|x^2 - 1|/|x - 1|`.
- Facts only settle signs, so `x == 3` doesn't put 3 in place of `x`. Some signs are missed, such as that of `x^2 - 1` when `x > 1`. Then the bars stay, or a condition is listed that wasn't needed.
- Rewrites that could take exponential time or space are skipped past `Limits.max_effort` and `Limits.max_growth`, which you can raise (src/limits.stet).

## What's proved, and what's tested

Proved, for all inputs:
- Sums, differences, products, quotients and comparisons of fractions are exact, as are their powers with an exponent of 0 or more. Reducing a fraction checks on every call that the common divisor leaves no remainder.
- The rules for the sign of a sum or a product of two values, or of an absolute value, never leave out a sign that can occur. Applying them to facts and formulas is only tested.

Only tested, on thousands of random formulas and facts, against a separate plain evaluator:
- Where the facts and the conditions hold, the result has exactly the original's value.
- Where the facts hold, the conditions are false exactly where the original divides by zero.
- Reordering or regrouping terms, or reordering factors or facts, gives the same result and conditions.
- Simplifying again gives the same expression, and no new condition.

Parsing, printing, evaluating, keeping fractions in lowest terms, and that every call ends, are only tested too. test/large.stet runs formulas of up to 100,000 terms or nearly 4,000 levels.
