# Notes

## Rules that must always hold
1. **The value is kept.** Wherever my facts and the returned conditions hold, the result has exactly the value of my expression.
2. **The conditions are exact.** Whatever my functions are, where my facts hold, the conditions hold just where my expression has a value. So a divisor that might be zero, or a call that might have no value, is never dropped silently, and no other point is ruled out.
3. **Order doesn't matter.** Reordering the terms of a sum, or the arguments of `min` or `max`, gives the same result, with the same conditions.
4. **Once is enough.** Simplifying the result again, directly or from its printed text, gives the same expression, and no new condition.
5. **Numbers are exact.** No number is rounded or wraps around, and that includes a value that I gave.
6. **A value replaces its variable.** A variable whose value I gave appears in neither the result nor its conditions.
7. **Clearing makes no long number.** Clearing, which takes the numbers out of a power of a sum, never makes a number of more than six digits, and never gets my formula refused, whatever bars and facts there are. Multiplying out or canceling a power with an exponent from -3 to 3 doesn't count as clearing. Nor does canceling all the sums inside bars, so `|y*(2*x^2 - 2)/((x + 1)*(x - 1))|^100` is `|2*y|^100`, whose number is worked out.
8. **`min` and `max` know what bars know.** Of two arguments of `max` or `min`, one goes wherever the bars around their difference would, even if either is such a call itself.

## Other rules
- A sum, in parentheses or in bars, with an exponent of 2 or more, or of -2 or less, keeps its numbers if the number that would come out of that power has more than six digits above or below its line. It's then written as it would be alone, except that a minus sign may be taken out. This holds in the conditions too.
- Each power is judged alone, by the exponent that it has once repeated factors are combined. Powers of the same sum combine, cancel and gather whatever their exponents, and facts settle their signs.
- A sum that simplifies to one term counts as a product, so `(x + x)^100` is `(2*x)^100`. But if that term has parentheses with an exponent of 1 or -1, its number stays in the last of those, so `(2 - 2/(x + 1))^100` gives `x^100/(x/2 + 1/2)^100`.
- If the facts settle the sign of just one factor of a sum in bars, that factor comes out and the rest keeps the numbers. Given `n > 0`, `|1 + r/(12*n)|^361` gives `|n + r/12|^361/n^361`.
- Bars that also hold other factors make no difference to that. Where a sum's number can't stay in the whole sum, because a factor of it cancels or has its own sign, it stays in the last parentheses that are left. So given `x > 0`, `|y*(x^2 - 1)/(2*x + 2)|^20` gives `y^20*(x/2 - 1/2)^20`. If canceling leaves no parentheses, what's left counts as a product.
- `b^5*|b|` counts as one power of `b`, with the exponent 6.
- A sum that keeps its numbers goes after a product's other factors. If it's a divisor, its conditions are those of its factors, so `1/(1 + r/12)^360` needs `r + 12 != 0`.
- A power with an exponent from -3 to 3 is multiplied out or canceled where that's shorter, even if that leaves a long number. Otherwise it keeps its numbers like any other, so `(x + 0.001)^2` gives `(x + 1/1000)^2`.
- Canceling that only lowers a power counts as shorter, so `(x^2 - 1)/(2000*x + 2000)^2` gives `(x - 1)/(4000000*(x + 1))`. Canceling a square or a cube is only held back where it would both add names or numbers and leave a long number.
- A name followed by one or more arguments in parentheses is a call, and the same name may also be a variable. A call with no arguments is an error, and so is `abs` with more than one.
- Arguments are simplified like any formula, and their conditions are listed. Calls with the same name and the same simplified arguments gather, combine and cancel as a variable does, and facts about a call settle its sign.
- Any name but `abs`, `min` and `max` is my function. Each distinct call of one is listed as a `defined` condition, whether or not it stays in the result, unless its function is `defined_everywhere` or one of my facts contains the call.
- A formula has no value if any call in it has none, and a fact is then false. A function that I didn't supply is reported by name, and testing `defined_everywhere` is an error.
- `min` and `max` have a value where all their arguments do. A `max` directly inside a `max` first counts as one argument, which can go or make another go, and what's left is flattened. Arguments that I write flat aren't compared as a group. With one argument left, the call goes.
- An argument of `max` goes if another is known to be at least as large, which is at least wherever the bars around their difference would go. Of equal arguments, one stays. An argument that goes still has its conditions listed.
- A `max` is positive if any argument is, and negative if all are, and the same goes for "not negative" and "not positive". `min` mirrors all that's said of `max`.
- The arguments of `min` and `max` are sorted, with a number last, and of equal ones the first stays. Conditions on divisors come before those on calls.
- `defined(...)` can hold any formula. The divisors in a fact that has a call need no condition either.
- A divisor that stays in the result is listed as a condition, so `1/x` gives `1/x` if `x != 0`.
- `0^0` is 1, so `x^0` becomes 1 with no condition.
- Negative powers are allowed, and `x^-2` divides by `x`.
- A second pass may list fewer conditions than the first. `x/x` gives `1` if `x != 0`, and `1` alone needs none.
- A fact gives a variable its value if it's an `==` with just that variable on either side, and arithmetic on numbers alone on the other. The value takes the variable's place throughout my formula, but a function with the same name is left alone. Two different values for one variable are refused as conflicting facts.
- Bars, `min` and `max` of numbers count as arithmetic on numbers alone, so `x == max(1, |-2|)` puts 2 in. My own functions don't, so `x == sqrt(4)` puts nothing in.
- Nothing is solved for. Each fact is judged as I wrote it, so `1*x == 3` and `x == 0*y` put nothing in, and `a == b` with `b == 3` only replaces `b`.
- My other facts count both as I wrote them and with the values in. One that the values plainly make false, or make divide by zero, is a conflict. One in which they'd pass `Limits.max_fact_bits` only counts as I wrote it. So does one in which they'd make a power too large, unless it takes other facts to show that, and then the power is refused.
- A fact holds only where both its sides have values, so `1/x <= 0` also says that `x` isn't zero.
- Passing the conditions back as facts, with the result, gives the same expression and no conditions. If no point meets them all, it may be refused.
- The bars in a fact are resolved by all the facts, so `|x| > y` and `x > 0` also say that `x > y`. That's repeated at most `Limits.max_rereadings` times, which is ten unless the caller changes it.
- A fact that can't be factored within the limits is still accepted, and only settles fewer signs.
- Conflicting facts and divisors that are always zero are refused where they're noticed. Otherwise a result comes back, and no point meets both the facts and its conditions.
- If an expression has several faults, such as `1/0 + 9^99999999999`, the first one met is reported, so that can depend on the order of its terms.
- Variables are sorted by the bytes of their names, higher powers go first, and the constant goes last. A sum of two terms starts with a positive one if it has one, as in `1 - x`.
- A number is multiplied into a sum, so `(x + 1)/2` gives `x/2 + 1/2`.
- An exponent's absolute value has to stay below 2^63. A power of a number is refused if it's sure to pass `Limits.max_power_bits`, which is a million bits unless the caller changes it. That limit never refuses a number that comes out of a sum. But a square or a cube isn't canceled if its sum's number has more than six digits, and that number's power would pass the limit.
