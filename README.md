# algebra

This Stet package tidies formulas. It's for programs that generate them, and end up with clutter such as zero terms, repeated factors and fractions inside fractions.

You give it a formula and any facts that you know, such as `y < 0`. It works out constants as exact fractions, gathers like terms, combines powers, cancels factors, and resolves absolute values whose signs are known. It returns a tidy formula with the conditions that it relied on, such as a divisor not being zero. Wherever your facts and those conditions hold, the result has exactly the original's value.

## Simplifying a formula

In your own project, add the package with `stet add PATH/TO/THIS/FOLDER careful/algebra`. Then save this as tidy.stet, and run it with `stet run tidy.stet`.

```stet
import careful/algebra { Fraction }

fn main() {
  formula = algebra.parse("(x^2 - 1)/(x - 1) + |y| + 0*z")
  facts = [algebra.parse_fact("y < 0")]
  tidy = algebra.simplify(formula, facts)
  Console.print("result: {tidy.expression}")
  for condition in tidy.conditions { Console.print("provided that {condition}") }

  // The result only stands for the formula where the facts and the conditions hold.
  values: Map<Text, Fraction> = Map.of_pairs([("x", Fraction(1, 2)), ("y", Fraction(-3))])
  if (facts + tidy.conditions).all(fact => fact.holds(values)) {
    Console.print("value: {tidy.expression.evaluate(values)}")
  }
}
```

It prints:

```text
result: x - y + 1
provided that x - 1 != 0
value: 9/2
```

Here are some more formulas, each with its result and conditions.

| Formula | Facts | Result |
|-|-|-|
| `0.1*x + x/5 + 0*y` | | `3*x/10` |
| `x/x` | | `1 if x != 0` |
| `x/x` | `x > 0` | `1` |
| `(x + 1)^2 - (x - 1)^2` | | `4*x` |
| `(x + 1)*(2 + 2*x)^2` | | `4*(x + 1)^3` |
| `P*(1 + r/12)^360` | | `P*(r/12 + 1)^360` |
| `1/(1/a + 1/b)` | `a > 0`, `b > a` | `a*b/(a + b)` |
| `((x + h)^3 - x^3)/h` | | `h^2 + 3*h*x + 3*x^2 if h != 0` |
| `abs(a - b)` | `a <= b` | `b - a` |
| `P*(1 + r)^2` | `r == 0.06/12` | `40401*P/40000` |
| `log(x) - log(x)` | | `0 if defined(log(x))` |
| `max(y, max(x, 2), 1/2)` | | `max(x, y, 2)` |

To try a formula of your own, run the demo from this folder, with any facts after the formula. With no arguments, it builds a formula in code.

    stet build demo/main.stet -o tmp/demo
    tmp/demo '|x|/x + (a^2 - b^2)/(a + b)' 'x > 0'

## Using the package

### Formulas and facts

`parse` reads numbers, decimals, names, `+ - * /`, `^` with a whole number, parentheses, `abs(x)` or the bars in `|x|`, and calls such as `f(x, y)`. Put any unusual name in quotes, as in `'rate[1]'`.

**Write numbers without commas.** A comma in a call always separates arguments, so `min(pay, 50,000)` gives `min(pay, 0)`. Outside a call, `50,000` doesn't parse.

`parse_fact` reads two formulas with `<`, `<=`, `>`, `>=`, `==` or `!=` between them. It also reads `defined(log(x))`, which says that a formula has a value, and `defined_everywhere(sin)`, which says that a function always has one.

You can build both in code too. Start a formula with `Expr.variable("x")`, `Expr.number(Fraction(1, 2))` or `Expr.call("max", [a, b])`, and go on with `plus`, `minus`, `times`, `over`, `pow`, `negated` and `abs`. A fact is `Fact { left, relation: :greater, right }`, where `right` is 0 if you leave it out, or `Fact.defined(formula)`, or `Fact.defined_everywhere("sin")`. `Expr` is a variant, so you can `match` on a result.

### Results and failures

`simplify(expression, facts, limits)` returns an `expression` and its `conditions`. You can leave out the facts and the limits, which src/limits.stet describes.

Each condition is a `Fact` that something isn't zero, or that a call is `defined`. Together they rule out exactly the points where your facts hold and the original has no value, whether or not the divisor or the call was canceled.

`simplify` fails with a `Problem` if it finds a divisor that's always zero, facts that conflict, a power that's too large, or a call that was built with the wrong number of arguments. It fails with `TooDeep` if the formula, the result or a condition has more than 4,000 levels. So whatever it returns can be passed back in, even as text. A sum or a product can be any length.

### Values that you know

A fact such as `x == 3`, `3 == x` or `r == 0.06/12` gives a variable its value. It needs the variable alone on one side, and arithmetic on numbers alone on the other. Nothing is solved for, so `2*x == 6` and `a == b` put nothing in.

The value takes the variable's place throughout the formula, and in your other facts too, unless a fact's numbers would get very long. So given `top == 50000` and `pay >= top`, `|pay - top|` gives `pay - 50000`. You can give the same value twice, but two different ones are refused as conflicting facts.

### Functions

`min` and `max` take one or more arguments, and have a value where all of those do. An argument of `max` goes if another is known to be at least as large, so `max(x, x + 1)` gives `x + 1`. `min` mirrors this.

Any name but `abs`, `min` and `max` is a function of yours. All that's known of it is that the same arguments, in the same order, give the same answer, which may be that there's no value. So `sqrt(4)` and `sqrt(x)^2` stay as they are. Each distinct call is listed as a `defined` condition, unless its function is `defined_everywhere` or one of your facts contains the call.

`evaluate` and `holds` don't know your functions, so use `evaluate_with(values, functions)` and `holds_with(values, functions)`. There `functions` is a `Map<Text, algebra.Function>`. Each is a named `fn([Fraction]) -> Fraction?`, which returns none where it has no value.

## What's proved, and what's tested

### Proved

These hold for every formula, list of facts and limits, with any fractions for the variables, and whatever your functions are. They're the claims of `simplify` in algebra.stet.

- **The value is kept.** Wherever the facts and the returned conditions hold, the original has a value, and the result has exactly the same one. So a value that you give is never rounded.
- **No divisor or call is dropped silently.** Where the facts hold and the original divides by zero, or has a call with no value, a returned condition is false.
- **The conditions rule out nothing else.** Where the facts hold and the original has a value, they all hold.
- **A refusal is deserved, unless it's for a limit.** `division_by_zero` and `wrong_arguments` mean that the original has no value wherever the facts hold, and `contradictory_facts` means that the facts never all hold.

A formula's value is what `Expr.at` in src/expr.stet says, in the arithmetic of src/value.stet and src/extreme.stet. These are proved too:

- A number from `evaluate` is exactly that value, `evaluate` only reports a division by zero if there is one, and an answer from `holds` is right. So a program that checks the facts and the conditions, as the example does, never gets a different number from the result than from its formula (proved.stet). This doesn't cover formulas that call your own functions.
- Only the facts under "Values that you know" put a value in, and it replaces its variable throughout your formula before that's tidied.
- Sums, differences, products, quotients, powers and comparisons of fractions are exact, and an exponent never changes a value by wrapping around.
- The test of whether a number's power has more than six digits is exact. Applying it to each power of a sum, with the right number, is only tested.
- A power of a number is only refused if it really has more bits than the limit, and a power of 0, 1 or -1 never is. That the limit used is your `Limits.max_power_bits` is only tested.

The proofs stop at `Expr` trees, so they don't cover reading or printing text. They say nothing of irrational values, of how tidy a result is, of how long a call takes, or of whether it can panic. They assume the claims of the `big` library.

It isn't proved that conflicting facts are refused, and some aren't noticed, such as `x > y`, `y > z` and `z > x`. You then get a result, but no point meets the facts, so the proofs say nothing about it.

### Checked on every call

- A result or a condition that's too deep to be passed back in is refused with `TooDeep`.
- A variable whose value you gave is in neither the result nor its conditions. The call would panic if tidying brought one back, or if arithmetic on numbers didn't come to one number.
- Each common factor that a search finds is checked, by dividing or by multiplying back. If a check failed, the call would panic, and not return a wrong answer.

### Only tested

- Reordering or regrouping terms, or reordering factors, facts or the arguments of `min` and `max`, gives the same result and conditions.
- Simplifying again gives the same expression and no new condition, even by way of the printed text. Passing the conditions back as facts leaves none, if they can all hold.
- Where a fact says that a formula is positive, the bars around that formula go, within `Limits.max_rereadings` and `max_fact_bits`.
- Your other facts still count once the values are in, and two different values for one variable are refused.
- Powers of sums keep their numbers, and squares and cubes are multiplied out and canceled, just where NOTES.md says. Taking a number out of a sum never gets a formula refused.
- The right calls are spared their conditions, and the right arguments of `min` and `max` go.
- `evaluate_with` and `holds_with` use the functions that you supply, and report those that you don't.
- Text is parsed and printed rightly, decimals are read exactly, and fractions are in lowest terms.
- The clutter in the examples is removed, every call ends without a panic, and formulas are refused for a limit (`power_too_large`, `exponent_too_large` or `TooDeep`) where they should be. A step along the way can pass a limit that the formula doesn't.

The first three are tried on thousands of random formulas, whose values are also compared with those of a separate, plain evaluator. Scripts run formulas of up to 100,000 terms, results on both sides of the 4,000 levels, and numbers of half a million bits.

## What it leaves alone

- Parentheses are only multiplied out, and fractions only added, where that's shorter. So two equal formulas don't always give the same result.
- A power of a sum keeps its numbers if taking them out would make one of more than six digits. So `(1 + r/12)^5` gives `(r + 12)^5/248832`, but `(1 + r/12)^6` gives `(r/12 + 1)^6`. NOTES.md has the fine points.
- A hidden factor isn't canceled if that would more than double the fraction's length, as in `(x^99 - 1)/(x - 1)`, or if it's inside bars, as in `|x^2 - 1|/|x - 1|`.
- Some signs are missed, such as that of `x^2 - 1` when `x > 1`. Then the bars stay, or a condition is listed that wasn't needed.
- Multiplying out, adding fractions, canceling and rereading the facts are cut short by `Limits.max_effort`, `max_growth` and `max_rereadings`, which you can raise.

## What can get large or slow

The times vary with the machine.

- **Powers of numbers and of products are always worked out,** as in `1.05^30` and `(x/2)^100`. One that's past `Limits.max_power_bits` is refused.
- **A known value can make very long numbers.** Given `r == 0.06`, `(1 + r/12)^360` has over 800 digits on each side of its line. Ten years of daily cash flows at a known rate took 23 to 43 s and gave up to 87 MB of text, and they took 127 s inside `max(0, ...)`. `evaluate` took 36 s on such flows.
- **Nested discounting can give a long result.** With a rate for each period, as in `((0 + c2)/(1 + r2/12) + c1)/(1 + r1/12)`, up to fifty periods are put over one divisor. The result is 15 times as long as the formula for 360 months, and 17 times for 730 days, and each takes a few seconds at most. With `Limits.max_growth` at 0, it stays nested, and about as long as the formula.
- **Nested discounting is slower if the periods share a variable.** With the rate `r*k/12` for month k, 360 months took 16 s. With one rate, 730 days took 5 s, and 15 s as a fact.
- **Time grows with the square of the nesting,** and of the number of divisors or facts that share a variable. A few thousand of any of these can take from seconds to minutes. Each call in a nest of calls is a condition, so those grow with the square of its depth too.
- **A `min` or a `max` of a thousand arguments usually takes under a second,** even if they're nested. It takes about 20 s, or minutes for long arguments, if they're in order but that can't be shown, or if a fact such as `x == y` ties their variables together. A nest can also take many seconds if most levels add an argument whose sign is known.
- **Printing has no limit of depth,** so a tree of a million levels runs out of stack and panics.

## Working on the package

SPEC.md is the owner's brief, and NOTES.md has the rules that must always hold and the finer ones. `stet prove` proves the claims, and `stet test --scripts` runs the tests.

| To see | Read |
|-|-|
| What callers can use, and what's claimed of it | algebra.stet |
| How a formula is walked, and how its conditions are found | src/simplifier.stet, which lists its parts |
| The sums of terms that it works in | src/form.stet |
| How those are tidied, and the words for each step | src/rewriting.stet |
| What facts say about signs, and how bars go | src/knowledge.stet and src/bars.stet |
| Which arguments of `min` and `max` go | src/choosing.stet |
| The lemmas behind the claims | src/proofs/ |
| Worked examples, by topic | algebra.tests and test/topics/ |
| The random tests, and their plain evaluator | src/simplifier.tests, src/powers.tests and src/model.tests |
| The large and the timed runs | The scripts in test/ |
