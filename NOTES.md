# Notes

## Open questions about the spec
- Is a divisor that stays in the result a condition "relied on"? Here it is: `1/x` gives `1/x` if `x != 0`. So wherever the conditions hold, both sides really have a value.
- What is `0^0`? Here it is 1, so `x^0` becomes 1 with no condition.
- Do "whole-number powers" include negative ones? Here they do, and `x^-2` divides by `x`.
- Does "simplifying again changes nothing" cover the conditions? `x/x` gives `1` if `x != 0`, and `1` alone needs none. Here it means the same expression, and no condition that the first answer didn't list.

## Rules that must always hold
1. Wherever my facts and the returned conditions hold, the result has exactly the value of my expression.
2. A divisor that might be zero is never canceled silently: where my facts hold and my expression divides by zero, a returned condition is false.
3. The conditions never rule out a point where my facts hold and my expression has a value.
4. Reordering the terms of a sum gives the same result, with the same conditions.
5. Simplifying the result again gives the same expression, and no new condition.
6. A number is never rounded, and never wraps around.
