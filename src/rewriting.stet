// Rewrites that keep a value the same wherever it has one. They may drop a divisor, so the caller
// has to have noted those.

part canceling, shortening

import ./form { Base, Factor, Term, gather, length, multiply }
import ./fraction { Fraction, common_measure }
import ./limits { Limits, Problem }

// Writes a shortened sum as a single term, so that it can be multiplied, raised to a power or
// canceled. For example, 2*x + 2/y becomes 2*(x*y + 1)/y.
//
// Every group is made here, and has nothing left to take out. So two sums that differ only by a
// factor give the same group, and a group's own terms give that group again.
pub fn as_term(take sum: List<Term>, limits: Limits) -> Term fails Problem {
  var outside = Term {}
  while sum.size > 1 {
    scale = common_scale(sum, limits)
    shared = Term { factors: shared_numerator(sum) }
    if scale.is_one() and shared.is_one() {
      return multiply([outside, Term.of(:group(Frozen.of(sum)))])
    }

    outside = multiply([outside, copy scale, copy shared])
    sum = shorten(gather(divided(sum, scale, shared.factors, limits)), limits)
  }

  if sum is [only] { multiply([outside, only]) } else { Term { coefficient: Fraction(0) } }
}

// Dividing by this leaves whole coefficients, of which the first is positive, and no divisors
// unless the limits keep them.
fn common_scale(sum: [Term], limits: Limits) -> Term {
  var measure = Fraction(0)
  for term in sum { measure = common_measure(measure, term.coefficient) }
  if measure.is_zero() { panic("a sum has no zero terms") }
  number = Term {
    coefficient: if sum[0].coefficient.is_negative() { measure.negated() } else { measure },
  }

  denominator = common_denominator(sum, limits) else return number
  multiply([number, denominator.power(-1, limits)])
}

// Divides each term by the scale and by the shared factors.
fn divided(sum: [Term], scale: Term, shared: [Factor], limits: Limits) -> List<Term> {
  inverse = scale.power(-1, limits)
  sum.map(term => cancel(multiply([without_factors(term, shared), copy inverse]), limits))
}

// A shared factor may be zero, so it's taken out by lowering an exponent, and never by dividing.
// Both lists are in order.
fn without_factors(take term: Term, shared: [Factor]) -> Term {
  var at: Size = 0
  for factor in shared {
    while form.compare_unknowns(term.factors[at], factor) != 0 { at += 1 }
    if not (0 < factor.exponent <= term.factors[at].exponent) { panic("each term has the factor") }
    term.factors[at].exponent -= factor.exponent
  }

  term
}

// Returns the factors that every term has above the line.
fn shared_numerator(sum: [Term]) -> List<Factor> {
  runs = by_unknown(sum.flat_map(term => term.numerator()))
  runs.filter(powers => powers.size == sum.size).map(lowest_power)
}

// Returns none if putting the terms over it would add more clutter than the limits allow.
fn common_denominator(sum: [Term], limits: Limits) -> Term? {
  divisors = by_unknown(sum.flat_map(term => term.divisors())).map(lowest_power)
  if divisors.is_empty() { return Term {} }
  denominator = Term { factors: divisors }.power(-1, limits)
  var growth = denominator.length() - length(sum)
  for term in sum {
    growth += multiply([term, copy denominator]).length()
    if growth > limits.max_growth { return none }
  }

  denominator
}

// Puts the powers of each unknown in a list of their own.
fn by_unknown(take factors: List<Factor>) -> List<List<Factor>> {
  factors.sort_with((a, b) => form.compare_unknowns(a, b) < 0)
  factors.chunks_by(factor => factor.unknown()).map(powers => copy powers)
}

fn lowest_power(powers: List<Factor>) -> Factor {
  powers.min_by(power => power.exponent) else panic("each unknown has a power")
}
