// Rewrites that keep a value the same wherever it has one. They may drop a divisor, so the caller
// has to have noted those.
//
// A sum that's a factor of a term has one of two forms:
//
// - A "group", such as r + 12, has nothing left to take out.
// - A "kept" sum, such as r/12 + 1, still has its number inside. Only its sign has come out.
//
// A kept sum is "cleared" by taking out all that it can give up, which turns r/12 + 1 into the
// number 1/12 and the group r + 12. That's only allowed under a small exponent, and the exponent
// isn't known until repeated factors are combined. So the steps come in this order:
//
// 1. Each sum that has a number to give up is kept (`as_kept_term`). The others become groups.
// 2. The factors are multiplied, which combines their exponents.
// 3. Once nothing more will multiply a term, it's "settled": each kept sum whose power is small
//    enough is cleared, and the rest stay kept (clearing.stet).
// 4. The term is "finished" by canceling in it (canceling.stet). Canceling would settle it, so a
//    term with a kept sum has waited until now.
// 5. A sum is settled once its terms are finished and gathered, and it's "tidy" once it's been
//    shortened too (shortening.stet). `tidy_sum` takes steps 3 to 5.
// 6. A tidy sum of one term may be multiplied again, as b^3 + 0 is in (b^3 + 0)*b^3. Then it's
//    "unsettled", which puts its numbers back for step 2 (restoring.stet).
//
// The terms inside parentheses, and those of a result, are always settled.

part canceling, clearing, comparing, restoring, shortening, proofs/clearing, proofs/rewriting

import ./point { Point }
import ./form {
  Base, Content, Factor, Term, factors_at, gather, keeps_value, length, multiply, product_at,
  sum_at,
}
import ./fraction { Fraction, common_measure }
import ./limits { Exponent, Limits, Problem }
import ./value { Value }

// Settles and shortens a sum that's been gathered.
pub fn tidy_sum(take sum: List<Term>, limits: Limits) -> List<Term> fails Problem {
  claim if succeeds { keeps_value(sum, result) }
  claim if fails problem { problem.is_a_limit() }

  shorten(settled_sum(sum, limits), limits)
}

// Writes a tidy sum as a single term, so that it can be multiplied, raised to a power or
// canceled. For example, 2*x + 2/y becomes 2*(x*y + 1)/y.
//
// The group that this makes has nothing left to take out. So two sums that differ only by a factor
// give the same group, and a group's own terms give that group again. `cleared` and `multiples_in`
// make that same group by a shortcut, where only a number has to come out. The result isn't
// settled.
pub fn as_term(take sum: List<Term>, limits: Limits) -> Term fails Problem {
  claim if succeeds { keeps_value(sum, [result]) }
  claim if fails problem { problem.is_a_limit() }

  var outside = Term {}
  while sum.size > 1 {
    invariant every point: Point {
      sum_at(old sum, point).is_kept_by(outside.at(point).times(sum_at(sum, point)))
    }

    scale = common_scale(sum, limits)
    shared = Term { factors: shared_numerator(sum) }
    if scale.is_one() and shared.is_one() {
      return multiply([outside, Term.of(Base.in_parentheses(sum))])
    }

    common = multiply([copy scale, copy shared])
    sum = tidy_sum(gather(divided(sum, scale, shared.factors, limits)), limits)
    proof moved_outside(outside, common, sum)
    outside = multiply([outside, common])
  }

  if sum is [only] { multiply([outside, only]) } else { Term { coefficient: Fraction(0) } }
}

// The bases of the factors and the divisors that as_term would take out first.
pub fn bases_taken_out(sum: [Term], limits: Limits) -> Set<Base> fails Problem {
  Set.of((shared_numerator(sum) + common_scale(sum, limits).factors).map(factor => factor.base))
}

// The term has a value other than zero wherever the sum has a value.
spec fn is_safe_divisor(term: Term, sum: [Term]) -> Bool {
  term.coefficient.top() != 0 and every point: Point {
    if sum_at(sum, point).is_defined() { term.at(point).is_nonzero() }
  }
}

// Dividing by this leaves whole coefficients, of which the first is positive, and no divisors
// unless the limits keep them.
fn common_scale(sum: [Term], limits: Limits) -> Term {
  claim if succeeds { is_safe_divisor(result, sum) }
  claim if fails problem { problem.is_a_limit() }

  var measure = Fraction(0)
  for term in sum { measure = common_measure(measure, term.coefficient) }
  if measure.is_zero() { panic("a sum has no zero terms") }
  number = Term {
    coefficient: if sum[0].coefficient.is_negative() { measure.negated() } else { measure },
  }

  denominator = common_denominator(sum, limits) else return number
  multiply([number, denominator.power(-1, limits)])
}

// Divides each term by the scale and by the shared factors.
fn divided(sum: [Term], scale: Term, shared: [Factor], limits: Limits) -> List<Term> {
  proved require sum.size > 0, is_safe_divisor(scale, sum)
  claim if succeeds {
    every point: Point {
      sum_at(sum, point)
        .is_kept_by(scale.at(point).times(factors_at(shared, point)).times(sum_at(result, point)))
    }
  }

  claim if fails problem { problem.is_a_limit() }

  inverse = scale.power(-1, limits)
  parts = sum.map(term => divided_term(term, inverse, shared, limits))
  proof terms_divided(sum, parts, scale, inverse, shared)
  parts
}

fn divided_term(term: Term, inverse: Term, shared: [Factor], limits: Limits) -> Term {
  claim if succeeds { is_divided(term, inverse, shared, result) }
  claim if fails problem { problem.is_a_limit() }

  lowered = without_factors(term, shared)
  proof scaled_first(lowered, inverse, shared)
  cancel(multiply([lowered, inverse]), limits)
}

// A shared factor may be zero, so it's taken out by lowering an exponent, and never by dividing.
// Both lists are in order.
fn without_factors(take term: Term, shared: [Factor]) -> Term {
  claim every point: Point {
    term.at(point).is_kept_by(result.at(point).times(factors_at(shared, point)))
  }

  var at: Size = 0
  for done, factor in shared {
    invariant every point: Point {
      (old term).at(point).is_kept_by(term.at(point).times(factors_at(shared[..done], point)))
    }

    while form.compare_unknowns(term.factors[at], factor) != 0 { at += 1 }
    if not (0 < factor.exponent <= term.factors[at].exponent) { panic("each term has the factor") }
    proof shared_factor_taken(term, at, shared, done)
    term.factors[at].exponent -= factor.exponent
  }

  term
}

// Returns the factors that every term has above the line.
fn shared_numerator(sum: [Term]) -> List<Factor> {
  runs = by_unknown(sum.flat_map(term => term.numerator()))
  runs.filter(powers => powers.size == sum.size).map(lowest_power)
}

// Returns none if putting the terms over it would add more clutter than the limits allow.
fn common_denominator(sum: [Term], limits: Limits) -> Term? {
  claim if succeeds and result is some(found) { is_safe_divisor(found, sum) }
  claim if fails problem { problem.is_a_limit() }

  lowest = by_unknown(sum.flat_map(term => term.divisors())).map(lowest_power)

  // (r/12 + 1)^9 will take in (r + 12)^2, so it will do for both.
  covered = for_small_powers(Term { factors: lowest }, multiples_in(lowest))
  divisors = lowest.filter(factor => not covered.has(factor.base))
  prove every factor in divisors {
    factor.exponent < 0 and any term in sum { term.factors.has(factor) }
  }

  prove is_safe_divisor(Term { factors: divisors }, sum)
  if divisors.is_empty() { return Term {} }
  denominator = Term { factors: divisors }.power(-1, limits)
  var growth = denominator.length() - length(sum)
  for term in sum {
    growth += multiply([term, copy denominator]).length()
    if growth > limits.max_growth { return none }
  }

  denominator
}

// Puts the powers of each unknown in a list of their own.
fn by_unknown(take factors: List<Factor>) -> List<List<Factor>> {
  claim every powers in result {
    every power in powers { factors.has(power) }
  }

  factors.sort_with((a, b) => form.compare_unknowns(a, b) < 0)
  factors.chunks_by(factor => factor.unknown()).map(powers => copy powers)
}

fn lowest_power(powers: List<Factor>) -> Factor {
  claim powers.has(result)

  powers.min_by(power => power.exponent) else panic("each unknown has a power")
}
