# Reviews

## 2027-01-07, at 6185dd6

I found two bugs. Neither gives a wrong value.

### Bugs, worst first

**1. A known value makes a long fact take minutes, though the answer doesn't need it.**
- Input: `|x|`, given `x > 0`, `r == 0.0437` and `c1/(1 + r/365)^1 + c2/(1 + r/365)^2 + ... + c3650/(1 + r/365)^3650 > 0`. That's "ten years of daily cash flows are worth something", in a list of facts that a program passes with each of its formulas.
- Right answer: `x`, in seconds at most. The formula has no `r` and no `c`. It takes 0.5 s without the fact about `r`, and took 0.5 s with it before the ticket (0531c2d).
- What it did: gave `x` after 135 s. Five years of flows took 25 s, and 360 months 0.4 s. README.md warns of 10 to 20 s for such flows in the formula, and of nothing for a fact.

**2. A square or a cube of a sum is refused for its number, even with a higher `max_power_bits`.**
- Input: `w*(P*(1 + r/365)^18250 - T)^3` given `r == 0.0437`, or just `y*(x/2^400000 + 1)^3`. The square `w*(P*(1 + r/365)^25550 - T)^2` does the same.
- Right answer: the product, with the sum keeping its numbers, as it does with the exponent 4, or without the `w*` or `y*`. Nothing cancels here. Rule 7 in NOTES.md says that clearing never gets a formula refused, and its last line says that the limit doesn't apply to a number that comes out of a sum.
- What it did: failed with "a power of a number is larger than Limits.max_power_bits allows". It fails the same way with `Limits { max_power_bits: 100_000_000 }`, though no power in it could reach two million bits, so the caller has no way round. Before the ticket, the first input was answered and the second was already refused.

### Known gaps, for the owner to decide

- **A known rate can be much slower than README.md's "10 to 20 s".** Given `r == 0.0437`, ten years of equal daily flows took 35 s, and `max(0, ...)` around the flows of bug 1 took 180 s and gave 87 MB.
- **A value can get a formula refused that used to be answered.** `P*(1 + r/365)^50000` given `r == 0.0437` passes the default `max_power_bits`. So can a fact that the formula doesn't need: `z` is refused given `x == 3`, `y < 0` and `max(x, y)^99999999999 > z`.
- **Conflicting facts can give a plain answer, with no warning.** Given `a == b`, `b == c`, `c == d`, `d == 3` and `a == 4`, `a + d` gives `7`. With one link fewer, it's refused. Given `x > y`, `y > z` and `z > x`, `|x - y|` gives `x - y`.
- **Printing a tree of a million levels panics.** It has to be built in code.

### What I tried

- About 60 cases by hand on known values: both sides of `==`, values that divide by zero or conflict, names shared with functions, facts built in code, and limits of 0.
- 220,000 generated formulas with facts and values, 60,000 of them with hidden factors. They were checked for reordering, simplifying the printed result again, passing the conditions back, bars around a formula that's said to be positive, and calls spared by `defined`. None broke a rule. About 190 were refused as conflicts when their conditions were passed back, which NOTES.md allows.
- 120,000 generated pairs, to see that an argument of `max` goes where the bars around the difference do, and that a long `max` keeps no more than a nested one. None failed.
- About 30 large inputs, such as cash flows, balances, tax brackets, budgets and a `max` of a thousand arguments, most with known values.

## 2027-01-07, a second look, at 99af2a6

I found three more bugs. None gives a wrong value.

### Bugs, worst first

**1. Bars and a fact bring back the 389-digit number, or get the formula refused.**
- Input: `|P*(1 + r/(12*n))|^360`, given `r/n > 0` or `1 + r/(12*n) > 0`.
- Right answer: `P^360*(r/(12*n) + 1)^360`, which it gives with no facts, and given `r > 0` and `n > 0`. Rule 7 in NOTES.md says that clearing never makes a number of more than six digits, and never gets a formula refused.
- What it did: gave `P^360*(12*n + r)^360/(N*n^360)`, where N has 389 digits. With the exponent 1000000, it failed with "a power of a number is larger than Limits.max_power_bits allows", though that's answered without the fact.
- Given `r/n > 0`, `|1/(1 + r/(12*n))|^361` and `|(1 + r/(12*n))^3|^120` get such numbers too. Given `y^2 - y > 1`, `|w*(2*y^2 - 2*y)|^20` gets 1048576. With no fact at all, `|w*(1366 + 1/(y^2 + y/1000 + 3))^2|^20` gets 108 digits, and without its bars it keeps its numbers.

**2. Discounting a period at a time, with a rate for each period, takes minutes.**
- Input: `(((0 + c3)/(1 + r3/365) + c2)/(1 + r2/365) + c1)/(1 + r1/365)`, carried on to 730 days, which is 17 KB. There are no facts.
- Right answer: a tidy formula in seconds. The same flows written as a flat sum, `c1/(1 + r1/365) + c2/((1 + r1/365)*(1 + r2/365)) + ...`, are 3.9 MB and take 8 s. README.md only warns of minutes for "a few thousand" levels or divisors.
- What it did: took 119 s, and gave 295 KB without its conditions, 17 times the formula. Thirty years of months, with `/12`, took 53 s and grew 15 times. With one rate for all the months, they take 3 s.

**3. A `max` inside a `max` stays, though another argument is known to be larger.**
- Input: `max(max(x, y), max(x, y) + 1)`, or `min(min(a, b), min(a, b) - fee)` given `fee > 0`.
- Right answer: `max(x, y) + 1`, and `min(a, b) - fee`. README.md and NOTES.md say that an argument goes wherever the bars around its difference from another would, and those bars do go, leaving `1` and `fee`. `max(min(a, b), min(a, b) + 1)` rightly gives `min(a, b) + 1`.
- What it did: gave `max(x, y, max(x, y) + 1)` and `min(a, b, min(a, b) - fee)`. Likewise, `max(max(a, b), c)` given `max(a, b) <= c` gave `max(a, b, c)`, and not `c`.

### Known gaps, for the owner to decide

- **A comma in a number silently splits it inside a call.** `min(pay, 50,000)` gives `min(pay, 0)`, and `max(0, pay - 12,500)` gives `max(pay - 12, 500)`. That's what the grammar says, but outside a call `50,000` is refused.
- **`evaluate` is slow on long sums of powers, and README.md doesn't say so.** The sum of `c/(1 + r/365)^n` for ten years of days took 44 s at `r` = 0.0437, and five years took 7 s.

### What I tried

- About 170 cases by hand, on odd text, names, facts about calls, and signs.
- 100,000 generated formulas that repeat a sum and its multiples, and 12,000 built by nesting or adding up a pattern. Simplifying the printed result changed none. Nor did reordering, or passing the conditions back, which were tried on the 100,000.
- 100,000 formulas with a known answer, such as `E - E`, `E^7/E^6` and `max(E + 1, E)`. Those found bug 3.
- 220,000 sums under an exponent of ten million, in bars, products and calls, with and without facts. Those found bug 1.
- 235,000 trees built in code, with empty sums and negative fractions. Each had the same value, or the same failure, once it was printed and read back, and once it was simplified. I also tried `evaluate_with` and `holds_with` on a few calls that fail.
- About 90 shapes of long or deep formula, such as ladders, yield curves, durations, clamps and least squares, most at two sizes. None panicked.
