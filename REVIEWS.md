# Reviews

## 2027-01-07, at 6185dd6

I found two bugs. Neither gives a wrong value.

### Bugs, worst first

**1. A known value makes a long fact take minutes, though the answer doesn't need it.**
- Input: `|x|`, given `x > 0`, `r == 0.0437` and `c1/(1 + r/365)^1 + c2/(1 + r/365)^2 + ... + c3650/(1 + r/365)^3650 > 0`. That's "ten years of daily cash flows are worth something", in a list of facts that a program passes with each of its formulas.
- Right answer: `x`, in seconds at most. The formula has no `r` and no `c`. It takes 0.5 s without the fact about `r`, and took 0.5 s with it before the ticket (0531c2d).
- What it did: gave `x` after 135 s. Five years of flows took 25 s, and 360 months 0.4 s. README.md warns of 10 to 20 s for such flows in the formula, and of nothing for a fact.

**2. A square or a cube of a sum is refused for its number, even with a higher `max_power_bits`.**
- Input: `w*(P*(1 + r/365)^18250 - T)^3` given `r == 0.0437`, or just `y*(x/2^400000 + 1)^3`. The square `w*(P*(1 + r/365)^25550 - T)^2` does the same.
- Right answer: the product, with the sum keeping its numbers, as it does with the exponent 4, or without the `w*` or `y*`. Nothing cancels here. Rule 7 in NOTES.md says that clearing never gets a formula refused, and its last line says that the limit doesn't apply to a number that comes out of a sum.
- What it did: failed with "a power of a number is larger than Limits.max_power_bits allows". It fails the same way with `Limits { max_power_bits: 100_000_000 }`, though no power in it could reach two million bits, so the caller has no way round. Before the ticket, the first input was answered and the second was already refused.

### Known gaps, for the owner to decide

- **A known rate can be much slower than README.md's "10 to 20 s".** Given `r == 0.0437`, ten years of equal daily flows took 35 s, and `max(0, ...)` around the flows of bug 1 took 180 s and gave 87 MB.
- **A value can get a formula refused that used to be answered.** `P*(1 + r/365)^50000` given `r == 0.0437` passes the default `max_power_bits`. So can a fact that the formula doesn't need: `z` is refused given `x == 3`, `y < 0` and `max(x, y)^99999999999 > z`.
- **Conflicting facts can give a plain answer, with no warning.** Given `a == b`, `b == c`, `c == d`, `d == 3` and `a == 4`, `a + d` gives `7`. With one link fewer, it's refused. Given `x > y`, `y > z` and `z > x`, `|x - y|` gives `x - y`.
- **Printing a tree of a million levels panics.** It has to be built in code.

### What I tried

- About 60 cases by hand on known values: both sides of `==`, values that divide by zero or conflict, names shared with functions, facts built in code, and limits of 0.
- 220,000 generated formulas with facts and values, 60,000 of them with hidden factors. They were checked for reordering, simplifying the printed result again, passing the conditions back, bars around a formula that's said to be positive, and calls spared by `defined`. None broke a rule. About 190 were refused as conflicts when their conditions were passed back, which NOTES.md allows.
- 120,000 generated pairs, to see that an argument of `max` goes where the bars around the difference do, and that a long `max` keeps no more than a nested one. None failed.
- About 30 large inputs, such as cash flows, balances, tax brackets, budgets and a `max` of a thousand arguments, most with known values.
