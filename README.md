# algebra

A Stet package that tidies formulas. It folds constants as exact fractions, gathers like terms, combines whole-number powers, cancels factors, flattens fractions inside fractions, resolves absolute values whose signs are known, and puts in the values that you give. Formulas can call `min`, `max` and your own functions. It returns every condition that it relied on.

Add it with `stet add PATH/TO/THIS/FOLDER careful/algebra`, and then:

```stet
import careful/algebra

fn main() {
  formula = algebra.parse("(x^2 - 1)/(x - 1) + |y| + 0*z")
  tidy = algebra.simplify(formula, [algebra.parse_fact("y < 0")])
  Console.print("{tidy.expression}")  // x - y + 1
  for condition in tidy.conditions { Console.print("{condition}") }  // x - 1 != 0
}
```

| Expression | Facts | Result |
|-|-|-|
| `0.1*x + x/5 + 0*y` | | `3*x/10` |
| `x/x` | | `1 if x != 0` |
| `x/x` | `x > 0` | `1` |
| `(x + 1)^2 - (x - 1)^2` | | `4*x` |
| `(x + 1)*(2 + 2*x)^2` | | `4*(x + 1)^3` |
| `P*(1 + r/12)^360` | | `P*(r/12 + 1)^360` |
| `1/(1/a + 1/b)` | `a > 0`, `b > a` | `a*b/(a + b)` |
| `((x + h)^3 - x^3)/h` | | `h^2 + 3*h*x + 3*x^2 if h != 0` |
| `abs(a - b)` | `a <= b` | `b - a` |
| `P*(1 + r)^2` | `r == 0.06/12` | `40401*P/40000` |
| `log(x) - log(x)` | | `0 if defined(log(x))` |
| `max(y, max(x, 2), 1/2)` | | `max(x, y, 2)` |

demo/main.stet builds a formula in code, and also takes one of your own, with any facts after it:

    stet build demo/main.stet -o tmp/demo
    tmp/demo
    tmp/demo '|x|/x + (a^2 - b^2)/(a + b)' 'x > 0'

## Calls

| Call | What it does |
|-|-|
| `simplify(expression, facts, limits)` | Returns an `expression` and its `conditions`. The last two arguments are optional. |
| `parse(text)` | Reads numbers, decimals, names, `+ - * /`, `^` with a whole number, parentheses, `abs(x)` or bars, and calls such as `f(x, y)`. Quote any unusual name, as in `'rate[1]'`. |
| `parse_fact(text)` | Reads two expressions with `<`, `<=`, `>`, `>=`, `==` or `!=` between them, or `defined(log(x))`, or `defined_everywhere(sin)`. |
| `Expr.variable("x")`, `Expr.number(Fraction(1, 2))`, `Expr.call("max", [a, b])` | Start an expression. Go on with `plus`, `minus`, `times`, `over`, `pow`, `negated` and `abs`. `Expr` is a variant, so you can `match` on a result. |
| `Fact { left, relation: :greater, right }` | A fact. `right` is 0 if you leave it out. |
| `Fact.defined(expression)`, `Fact.defined_everywhere("sin")` | The other two kinds of fact. Their relations have the same names, and `left` is the expression, or the function's name as a variable. |
| `expression.evaluate(values)`, `fact.holds(values)` | Work out an exact value, or test a fact or a condition, from a `Map<Text, Fraction>`. |
| `expression.evaluate_with(values, functions)`, `fact.holds_with(values, functions)` | The same, with your own functions. |

Each condition is a `Fact` that something isn't zero, or that a call is `defined`. Together they rule out exactly the points where your facts hold and the original has no value, whether or not the divisor or the call was canceled.

`simplify` fails with a `Problem` if it finds a divisor that's always zero, facts that conflict, a power that's too large, or a call that was built with the wrong number of arguments. It fails with `TooDeep` for a tree of more than 4,000 levels, or if the result or a condition would have more than that. So whatever it returns can be passed back in, even as text. A sum or a product can be any length.

## Values that you know

A fact puts a value in if it's an `==` with a variable alone on either side, and on the other a number, or arithmetic on numbers alone. That arithmetic can use powers, bars, `min` and `max`, but no variable and no function of yours. The fact can be read from text or built in code.

| Facts | What's put in |
|-|-|
| `x == 3`, or `3 == x` | 3 for `x` |
| `r == 0.06/12` | Exactly 1/200 for `r` |
| `a == b`, `2*x == 6`, `f(x) == 2` or `x == sqrt(4)` | Nothing, since nothing is solved for |
| Both `a == b` and `b == 3` | 3 for `b`, and nothing for `a` |

The value takes the variable's place throughout the formula, even inside bars and calls, so the variable is in neither the result nor its conditions. A function with the same name is left alone. You can give the same value twice, but two different ones are refused as conflicting facts.

The values go into your other facts too. So given `top == 50000` and `pay >= top`, `|pay - top|` gives `pay - 50000`, and given `x == 4` and `defined(sqrt(x))`, `sqrt(x)` gives `sqrt(4)` with no condition.

There's one limit to that, so that a fact can't take minutes. Values don't go into a fact if they could make a number with more bits than `Limits.max_fact_bits`, which is 500,000, divided by the square root of the fact's size. The size counts each name and number once for each sum that it's in. The number is judged as if the terms were put over one divisor, with nothing canceled. At a rate such as 0.0437, that allows a sum of 40 years of monthly cash flows, or of 400 daily ones, or one power for 25 years of daily interest. A fact past the limit only counts as you wrote it, so bars may stay, a condition may be listed, or a conflict may go unnoticed. Values always go into the formula itself.

## Your own functions

Any name but `abs`, `min` and `max` is a function of yours. All that's known of it is that the same arguments, in the same order, give the same answer, which may be that there's no value. So `sqrt(4)` and `sqrt(x)^2` stay as they are.

Each distinct call is listed as a `defined` condition, unless its function is `defined_everywhere` or one of your facts contains the call. To work out a value, or to test a fact, supply each function by name. It's a named `fn([Fraction]) -> Fraction?`, which returns none where it has no value:

```stet
var functions = Map<Text, algebra.Function>()
functions["root"] = root
value = formula.evaluate_with(values, functions)
```

If a call has no value, `evaluate_with` fails with `undefined_call`, and a fact is false. A function that you didn't supply fails with `no_function`, and testing `defined_everywhere` fails with `untestable`. Each has the function's name.

## min and max

These take one or more arguments, and have a value where all of those do. An argument goes if another is known to be at least as large, which is wherever the bars around their difference would go. A `max` inside a `max` counts as an argument like any other, so `max(max(x, y), max(x, y) + 1)` gives `max(x, y) + 1`, and what's left is flattened. A `max` is positive if any argument is, and negative if all are, so `|max(x, 0)|` gives `max(x, 0)`. `min` mirrors this.

## Numbers in a power of a sum

A number comes out of a power of a sum, unless it would have more than six digits above or below its line. Then the sum is written as it would be alone, apart from a minus sign. So `(1 + r/12)^5` gives `(r + 12)^5/248832`, and `(1 + r/12)^6` gives `(r/12 + 1)^6`. That goes for conditions too, and for bars, whatever else is in them and whatever the facts are. Each power is judged alone, once its repeated factors are combined, and an exponent of 1 or -1 always gives up its number.

A power with an exponent from -3 to 3 is still multiplied out or canceled where that's shorter, even into a long number. So `(x + 0.001)^2 - x^2` gives `x/500 + 1/1000000`, while `(x + 0.001)^2` alone gives `(x + 1/1000)^2`. Canceling that only lowers a power counts as shorter. If the sum's own number has more than six digits, and its square or cube would pass `Limits.max_power_bits`, the sum stays whole. It's never refused for that.

Two sums that differ only by a multiple, such as `1 + r/12` and `r + 12`, are always matched if neither keeps its numbers. If one does, and it isn't a square or a cube that cancels:

| The other one | What's done | Example |
|-|-|-|
| Has a small power, in the same product | It's taken into the large power, unless that makes a number longer than six digits | `(1 + r/12)^360*(r + 12)` gives `12*(r/12 + 1)^361`, while `(2*x + 2)^20/(x + 1)` stays |
| Has a large power too | They stay apart | `(1 + r/12)^360/(r + 12)^360` stays |
| Is in another term | They're only gathered if both can be multiplied out | `(2*x + 2)^20 - 1048576*(x + 1)^20` gives `0` |

## What it leaves alone

- Parentheses are only multiplied out, and fractions only added, where that's shorter. So two equal formulas don't always give the same result.
- A hidden factor isn't canceled if that would more than double the fraction's length, as in `(x^99 - 1)/(x - 1)`, or if it's inside bars, as in `|x^2 - 1|/|x - 1|`.
- Past a cube, no hidden factor is canceled out of a sum that keeps its numbers, as in `(x^2 - 1)/(2*x + 2)^20`. Nor is its power multiplied out where that would leave a long number, as in `((1 + r/12)^6 - 1)/r`. A square or a cube isn't canceled either if its sum has both a factor or a divisor to give up and another such sum inside it.
- A call counts as long as its arguments, so one with long arguments is copied into fewer places than a variable would be.
- Only the sign of a `min` or a `max` is worked out, so the bars stay in `|max(x, 5) - 3|`. An argument that has another `min` or `max` in it isn't factored to find its sign, and a fact about `max(x, y)` says nothing of `x` or of `max(x, y, z)`.
- A comparison that doesn't give a value only settles signs, so `2*x == 6` doesn't put 3 in place of `x`. Some signs are missed, such as that of `x^2 - 1` when `x > 1`. Then the bars stay, or a condition is listed that wasn't needed.
- Multiplying out, adding fractions, canceling and rereading the facts are cut short by `Limits.max_effort`, `max_growth` and `max_rereadings`, which you can raise (src/limits.stet).

## What can get large or slow

- Powers of numbers and of products are always worked out, as in `1.05^30`, `(x/2)^100` and `((12 + r)/12)^360`. So are those of a sum that's really a product, such as `(x + x)^100`, and of bars in which all the sums cancel, such as `|y*(2*x^2 - 2)/((x + 1)*(x - 1))|^100`.
- A value can turn a power of a sum into a power of a number. Given `r == 0.06`, `(1 + r/12)^360` is a fraction with over 800 digits on each side, and a power past `Limits.max_power_bits` is refused. Ten years of daily cash flows at a known rate take 10 to 20 s, and can come to 50 MB of text.
- The six digits are for each power, and the numbers from several still multiply. `(1 + r/12)^5/12` has a divisor of seven digits, and a sum of small powers can get longer ones when it's multiplied out or put over one divisor. A balance that's built up as `((P*(1 + r/12) + c)*(1 + r/12) + c)*...` has no power in it, so its numbers grow with each month.
- Discounting a period at a time, with a rate for each period, gives a result that's much longer than the formula, since up to fifty periods are put over one divisor. For `((0 + c2)/(1 + r2/12) + c1)/(1 + r1/12)`, carried on for 360 months, it's 15 times as long, and for 730 days 17 times. Those take a few seconds at most. With `Limits.max_growth` at 0, the result stays nested, and about as long as the formula.
- Time grows with the square of the nesting, and of the number of divisors or facts that share a variable. A few thousand of any of these can take from seconds to minutes.
- A `min` or a `max` of a thousand arguments usually takes under a second, since most pairs are ruled out by trying numbers. Every pair is compared in full if the arguments are in order but that can't be shown, or if a fact such as `x == y` ties their variables together. That takes about 20 s for a thousand short arguments, and can take minutes for long ones.
- A `max` in a `max` is only simplified by itself where that could matter, so a nest of a thousand usually takes under a second too. It can take many seconds if it could matter at most levels, as where each adds an argument that's known to be positive or negative.
- Each call in a nest of calls is a condition, so the conditions grow with the square of its depth.
- Printing has no limit of depth, so a tree of a million levels runs out of stack and panics.

## What's proved, and what's tested

### Proved

These hold for every expression, list of facts and limits, with any fractions for the variables, and whatever your functions are. They're the claims of `simplify` in algebra.stet. They don't say how long a call takes, or that it can't panic.

- **The value is kept.** Wherever the facts and the returned conditions hold, the original has a value, and the result has exactly the same one.
- **A value that you give is never rounded.** The result is exactly what your formula comes to with that value.
- **No divisor or call is dropped silently.** Where the facts hold and the original divides by zero, or has a call with no value, a returned condition is false.
- **The conditions rule out nothing else.** Where the facts hold and the original has a value, they all hold.
- **A refusal is deserved.** `division_by_zero` and `wrong_arguments` mean that the original has no value wherever the facts hold, and `contradictory_facts` that the facts never all hold. This doesn't cover refusals for a limit (`power_too_large`, `exponent_too_large` or `TooDeep`). Those are only tested, and a step along the way can pass a limit that the formula doesn't.

It isn't proved that conflicting facts are refused, and some aren't noticed. You then get a result that these rules say nothing about.

A formula's value is what `Expr.at` in src/expr.stet says, in the arithmetic of src/value.stet and src/extreme.stet. Also proved:

- A number from `evaluate` is exactly that value, `evaluate` only reports a division by zero if there is one, and an answer from `Fact.holds` is right. So a program that checks the facts and the conditions with `holds` never gets a different number from the result than from its formula (proved.stet). This doesn't cover formulas that call your own functions, which need `evaluate_with`.
- Only the facts under "Values that you know" put a value in, and it replaces its variable throughout your formula before that's tidied.
- Sums, differences, products, quotients, powers and comparisons of fractions are exact, and an exponent never changes a value by wrapping around.
- The test for six digits is exact, for any number and exponent. That it's applied to each power of a sum, with the right number, is only tested.
- A power of a number is only refused if it really has more bits than the limit, and a power of 0, 1 or -1 never is. That the limit used is your `Limits.max_power_bits` is only tested.

The proofs stop at `Expr` trees, so they don't cover reading or printing text, such as the `0.06` in a fact. They say nothing of irrational values, or of how tidy a result is. They assume the claims of the `big` library.

### Checked on every call

- A result or a condition that's too deep to be passed back in is refused with `TooDeep`.
- A variable whose value you gave is in neither the result nor its conditions. It isn't proved that tidying never brings one back, or that arithmetic on numbers always tidies to one number, so the call would panic if either went wrong.
- The searches for common factors aren't proved. A common divisor of two integers has to leave no remainder, a common factor of two polynomials is multiplied back, and a factor that's taken out of a sum has to be in each term. If one of these checks failed, the call would panic, and not return a wrong answer.

### Only tested

- Reordering or regrouping terms, or reordering factors, facts or the arguments of `min` and `max`, gives the same result and conditions.
- Simplifying again gives the same expression and no new condition, even by way of the printed text. Passing the conditions back as facts leaves none, if they can all hold.
- Where a fact says that a formula is positive, the bars around that formula go, whatever the other facts are, within `Limits.max_rereadings` and `max_fact_bits`.
- Your other facts still settle signs and spare conditions once the values are in, up to `Limits.max_fact_bits`, and two different values for one variable are refused.
- A power of a sum keeps its numbers just where the rule says, and isn't refused for them, however it's split into factors, nested or reordered. No number comes out of a huge power, whatever bars and facts about signs there are.
- Squares and cubes are multiplied out and canceled where the rule says.
- Which calls are spared their conditions, which arguments of `min` and `max` go, even if they're such calls themselves, and that trying numbers never keeps one that would go.
- That `evaluate_with` and `holds_with` use the functions that you supply rightly, and report those that you don't.
- Parsing and printing, including that decimals are read exactly.
- That fractions are kept in lowest terms, that the clutter in the examples is removed, and that every call ends without a panic.

The first three are tried on thousands of random formulas, with up to eight variables, numbers past 64 bits, calls, known values, and powers on both sides of the six digits. Reordering and simplifying again are also tried, without facts, on long sums, on exponents near 2^63, and on every sum of three terms from a list of awkward ones. Simplifying again is also tried on sums that hide a factor, inside and outside bars. The random tests also compare values with a separate plain evaluator. test/large.stet runs formulas of up to 100,000 terms, as many known values, ten years of daily cash flows, a `max` of a thousand arguments, and results on both sides of the 4,000-level limit. test/waits.stet times nested discounting and long facts, and test/huge_numbers.stet runs squares and cubes whose numbers have half a million bits.
