// Rewrites that keep a value the same wherever it has one. They may drop a divisor, so the caller
// has to have noted those.

part canceling, shortening

import ./form { Base, Factor, Term, gather, length, multiply }
import ./fraction { Fraction, common_measure }
import ./limits { Limits, Problem }

// Writes a shortened sum as a single term, so that it can be multiplied, raised to a power or
// canceled. For example, 2*x + 2/y becomes 2*(x*y + 1)/y.
//
// Every group is made here, and has nothing left to take out. So two sums that differ only by a
// factor give the same group, and a group's own terms give that group again.
pub fn as_term(take sum: List<Term>, limits: Limits) -> Term fails Problem {
  var outside = Term {}
  while sum.size > 1 {
    common = common_factor(sum, limits)
    if common.is_one() { return multiply([outside, Term.of(:group(Frozen.of(sum)))]) }
    inverse = common.power(-1, limits)
    outside = multiply([outside, common])
    sum = shorten(gather(sum.map(term => cancel(multiply([term, copy inverse]), limits))), limits)
  }

  if sum is [only] { multiply([outside, only]) } else { Term { coefficient: Fraction(0) } }
}

// Dividing by this leaves whole coefficients, of which the first is positive.
fn common_factor(sum: [Term], limits: Limits) -> Term {
  var measure = Fraction(0)
  for term in sum { measure = common_measure(measure, term.coefficient) }
  coefficient = if sum[0].coefficient.is_negative() { measure.negated() } else { measure }
  shared = Term { coefficient, factors: shared_numerator(sum) }
  denominator = common_denominator(sum, limits) else return shared
  multiply([shared, denominator.power(-1, limits)])
}

// Returns the factors that every term has above the line.
fn shared_numerator(sum: [Term]) -> List<Factor> {
  runs = by_unknown(sum.flat_map(term => term.numerator()))
  runs.filter(powers => powers.size == sum.size).map(lowest_power)
}

// Returns none if putting the terms over it would add more clutter than the limits allow.
fn common_denominator(sum: [Term], limits: Limits) -> Term? {
  divisors = by_unknown(sum.flat_map(term => term.divisors())).map(lowest_power)
  if divisors.is_empty() { return Term {} }
  denominator = Term { factors: divisors }.power(-1, limits)
  var growth = denominator.length() - length(sum)
  for term in sum {
    growth += multiply([term, copy denominator]).length()
    if growth > limits.max_growth { return none }
  }

  denominator
}

// Puts the powers of each unknown in a list of their own.
fn by_unknown(take factors: List<Factor>) -> List<List<Factor>> {
  factors.sort_with((a, b) => form.compare_unknowns(a, b) < 0)
  factors.chunks_by(factor => factor.unknown()).map(powers => copy powers)
}

fn lowest_power(powers: List<Factor>) -> Factor {
  powers.min_by(power => power.exponent) else panic("each unknown has a power")
}
