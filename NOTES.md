# Notes

## Rules that must always hold
1. **The value is kept.** Wherever my facts and the returned conditions hold, the result has exactly the value of my expression.
2. **The conditions are exact.** Whatever my functions are, where my facts hold, the conditions hold just where my expression has a value. So a divisor that might be zero, or a call that might have no value, is never dropped silently, and no other point is ruled out.
3. **Order doesn't matter.** Reordering the terms of a sum, or the arguments of `min` or `max`, gives the same result, with the same conditions.
4. **Once is enough.** Simplifying the result again, directly or from its printed text, gives the same expression, and no new condition.
5. **Numbers are exact.** No number is rounded or wraps around, and that includes a value that I gave.
6. **A value replaces its variable.** A variable whose value I gave appears in neither the result nor its conditions.
7. **Clearing makes no long number.** Clearing, which takes the numbers out of a power of a sum, never makes a number of more than six digits, and never gets my formula refused, whatever bars and facts there are. Multiplying out or canceling a power with an exponent from -3 to 3 doesn't count as clearing. Nor does canceling all the sums inside bars, so `|y*(2*x^2 - 2)/((x + 1)*(x - 1))|^100` is `|2*y|^100`, whose number is worked out.
8. **`min` and `max` know what bars know.** Of two arguments of `max` or `min`, one goes wherever the bars around their difference would, even if either is such a call itself.

## Other rules

### Results
- Variables are sorted by the bytes of their names, higher powers go first, and the constant goes last. A sum of two terms starts with a positive one if it has one, as in `1 - x`.
- The arguments of `min` and `max` are sorted, with a number last. Conditions on divisors come before those on calls.
- A number is multiplied into a sum, so `(x + 1)/2` gives `x/2 + 1/2`.
- `0^0` is 1, so `x^0` becomes 1 with no condition. Negative powers are allowed, and `x^-2` divides by `x`.
- A second pass may list fewer conditions than the first. `x/x` gives `1` if `x != 0`, and `1` alone needs none.

### Numbers in a power of a sum
- The six digits apply above and below the line, to a sum in parentheses or in bars, in the result or in a condition. An exponent of 1 or -1 always gives up its number.
- A sum that keeps its numbers is written as it would be alone, except that a minus sign may be taken out, and it goes after a product's other factors. If it's a divisor, its conditions are those of its factors, so `1/(1 + r/12)^360` needs `r + 12 != 0`.
- Each power is judged alone, by the exponent that it has once repeated factors are combined, and `b^5*|b|` counts as one power with the exponent 6. Powers of the same sum combine, cancel and gather whatever their exponents, and facts settle their signs.
- The numbers from several powers still multiply, so `(1 + r/12)^5/12` has a divisor of seven digits. A sum of small powers can get longer numbers when it's multiplied out or put over one divisor. A balance that's built up as `((P*(1 + r/12) + c)*(1 + r/12) + c)*...` has no power in it, so its numbers grow with each month.
- `((12 + r)/12)^6` is a power of a product, and so is a power of a sum that simplifies to one term, such as `(x + x)^100`. But if that term has parentheses with an exponent of 1 or -1, its number stays in the last of those, so `(2 - 2/(x + 1))^100` gives `x^100/(x/2 + 1/2)^100`.
- If the facts settle the sign of just one factor of a sum in bars, that factor comes out and the rest keeps the numbers, whatever else the bars hold. Given `n > 0`, `|1 + r/(12*n)|^361` gives `|n + r/12|^361/n^361`.
- Where a sum's number can't stay in the whole sum, because a factor of it cancels or has its own sign, it stays in the last parentheses that are left in the bars. So given `x > 0`, `|y*(x^2 - 1)/(2*x + 2)|^20` gives `y^20*(x/2 - 1/2)^20`.
- Two sums that differ only by a multiple, such as `1 + r/12` and `r + 12`, are always matched if neither keeps its numbers. If one does, and it isn't a square or a cube that cancels, it depends on the other:
  - A small power in the same product is taken into the large one, unless that makes a number of more than six digits. So `(1 + r/12)^360*(r + 12)` gives `12*(r/12 + 1)^361`, while `(2*x + 2)^20/(x + 1)` stays.
  - A large power stays apart, as in `(1 + r/12)^360/(r + 12)^360`.
  - One in another term is only gathered if both can be multiplied out, as in `(2*x + 2)^20 - 1048576*(x + 1)^20`, which gives `0`.
- Past a cube, no hidden factor is canceled out of a sum that keeps its numbers, as in `(x^2 - 1)/(2*x + 2)^20`. Nor is its power multiplied out where that would leave a long number, as in `((1 + r/12)^6 - 1)/r`.

### Squares and cubes
- A power with an exponent from -3 to 3 is multiplied out or canceled where that's shorter, even if that leaves a long number. So `(x + 0.001)^2 - x^2` gives `x/500 + 1/1000000`, while `(x + 0.001)^2` alone gives `(x + 1/1000)^2`.
- Canceling that only lowers a power counts as shorter, so `(x^2 - 1)/(2000*x + 2000)^2` gives `(x - 1)/(4000000*(x + 1))`.
- A square or a cube that keeps its numbers stays whole, and isn't refused, in three cases:
  - Canceling would both add names or numbers and leave a long number.
  - Its sum has both a factor or a divisor to give up and another sum that keeps its numbers inside it.
  - Its sum's number has more than six digits, and that number's power would pass `Limits.max_power_bits`.

### Calls
- A name followed by one or more arguments in parentheses is a call, and the same name may also be a variable. A call with no arguments is an error, and so is `abs` with more than one.
- Arguments are simplified like any formula, and their conditions are listed, even if the argument goes. Calls with the same name and the same simplified arguments gather, combine and cancel as a variable does, and facts about a call settle its sign.
- A call counts as long as its arguments, so one with long arguments is copied into fewer places than a variable would be.
- A formula has no value if any call in it has none, and then `evaluate_with` fails with `undefined_call`. A function that I didn't supply fails with `no_function`, and testing `defined_everywhere` fails with `untestable`. Each has the function's name.

### min and max
- `min` mirrors all that's said here of `max`.
- Of equal arguments, the first in sorted order stays. With one argument left, the call goes.
- A `max` directly inside a `max` first counts as one argument, which can go or make another go, and what's left is flattened. So `max(max(x, y), max(x, y) + 1)` gives `max(x, y) + 1`. Arguments that I write flat aren't compared as a group.
- A `max` is positive if any argument is, and negative if all are, and the same goes for "not negative" and "not positive". Only that sign is worked out, so the bars go in `|max(x, 0)|` and stay in `|max(x, 5) - 3|`.
- An argument that has another `min` or `max` in it isn't factored to find its sign, and a fact about `max(x, y)` says nothing of `x` or of `max(x, y, z)`.

### Facts
- A fact holds only where both its sides have values, so `1/x <= 0` also says that `x` isn't zero. The divisors in a fact that has a call need no condition either.
- `defined(...)` can hold any formula. In a `Fact`, its relation is `:defined` and `left` is that formula. For `:defined_everywhere`, `left` is the function's name as a variable.
- The bars in a fact are resolved by all the facts, so `|x| > y` and `x > 0` also say that `x > y`. That's repeated at most `Limits.max_rereadings` times, which is ten by default.
- A fact that can't be factored within the limits is still accepted, and only settles fewer signs.
- Passing the conditions back as facts, with the result, gives the same expression and no conditions. If no point meets them all, it may be refused.

### Known values
- Powers, bars, `min` and `max` of numbers count as arithmetic on numbers alone, so `x == max(1, |-2|)` puts 2 in. My own functions don't, so `x == sqrt(4)` puts nothing in.
- Each fact is judged as I wrote it, so `1*x == 3` and `x == 0*y` put nothing in, and `a == b` with `b == 3` only replaces `b`. A comparison that gives no value only settles signs.
- A value goes inside bars and calls too, but a function with the variable's name is left alone.
- My other facts count both as I wrote them and with the values in, so given `x == 4` and `defined(sqrt(x))`, `sqrt(x)` gives `sqrt(4)` with no condition. A fact that the values plainly make false, or make divide by zero, is a conflict.
- Values don't go into a fact if they could make a number with more bits than `Limits.max_fact_bits`, which is 500,000 by default, divided by the square root of the fact's size. The size counts each name and number once for each sum that it's in. The number is judged as if the terms were put over one divisor, with nothing canceled. At a rate such as 0.0437, that allows a sum of 40 years of monthly cash flows, or of 400 daily ones, or one power for 25 years of daily interest.
- A fact past that limit only counts as I wrote it, so bars may stay, a condition may be listed, or a conflict may go unnoticed. So does one in which the values would make a power too large, unless it takes other facts to show that, and then the power is refused. Values always go into the formula itself.

### Refusals
- A divisor that's always zero is refused where that's noticed. Otherwise a result comes back, and no point meets both the facts and its conditions.
- If an expression has several faults, such as `1/0 + 9^99999999999`, the first one met is reported, so that can depend on the order of its terms.
- An exponent's absolute value has to stay below 2^63. A power of a number is refused if it's sure to pass `Limits.max_power_bits`, which is a million bits by default.
