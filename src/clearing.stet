// Decides whether the number comes out of a power of a sum, as 1/144 does out of (r/12 + 1)^2.
// It does unless it would have more than six digits. The top of rewriting.stet explains the words
// that are used here, and the order of the steps.

part of rewriting

import big

// The most that may come out of a power, above or below its line.
const largest_short_number = 999_999

// Squares and cubes are multiplied out or canceled where that's shorter, whatever numbers it
// leaves.
pub fn is_past_cube(exponent: i128) -> Bool { exponent < -3 or exponent > 3 }

// Whether a power is too large for this number to be taken out of it.
pub fn stays_inside(number: Fraction, exponent: i128) -> Bool {
  // It's just where the exponent is 2 or more, or -2 or less, and the number's power has more than
  // six digits above or below its line.
  spec size = max(exponent, -exponent)
  claim result
    == (size >= 2
      and (is_long(big.power(number.top(), size)) or is_long(big.power(number.bottom(), size))))

  count = max(exponent, -exponent)
  if count < 2 { return false }
  proof long_by_twentieth(number.top(), count)
  proof long_by_twentieth(number.bottom(), count)
  if not is_short(number) { return true }

  // Even 2 is long by its 20th power.
  not is_short(number.power(Size(min(count, 20))))
}

fn is_short(number: Fraction) -> Bool {
  claim result == not (is_long(number.top()) or is_long(number.bottom()))

  top = number.numerator.magnitude.to_u64() else return false
  bottom = number.denominator.magnitude.to_u64() else return false
  max(top, bottom) <= largest_short_number
}

// Like as_term, but a sum that would give up a number is kept whole, apart from its sign.
pub fn as_kept_term(take sum: List<Term>, limits: Limits) -> Term fails Problem {
  claim if succeeds { keeps_value(sum, [result]) }
  claim if fails problem { problem.is_a_limit() }

  if sum.size < 2 { as_term(sum, limits) } else { kept_whole(sum, as_term(sum, limits)) }
}

// The same, for a caller that has called as_term already.
pub fn kept_whole(sum: [Term], take factored: Term) -> Term {
  proved require keeps_value(sum, [factored])
  claim keeps_value(sum, [result])

  number = factored.coefficient.abs()
  if sum.size < 2 or number.is_one() or factored.factors.is_empty() { return factored }
  is_multiple = factored.factors is [Factor { base: :group(_, _), is_absolute: false, exponent: 1 }]
    and gather([factored]) == sum
  content = Frozen.of(Content { number, is_multiple })
  if sum[0].coefficient.is_negative() {
    prove every point: Point { sum_at(sum, point).negated().negated() == sum_at(sum, point) } by {
      value.negation_cancels(sum_at(sum, point))
    }

    Term.of(:kept(Frozen.of(form.negated(sum)), content)).negated()
  } else {
    Term.of(:kept(Frozen.of(copy sum), content))
  }
}

// Takes out of a kept sum all that as_term would have.
pub fn cleared(base: Base, limits: Limits) -> Term fails Problem {
  claim if succeeds { stands_for(result, base) }
  claim if fails problem { problem.is_a_limit() }

  :kept(terms, content) = base else return Term.of(base)
  if not content.is_multiple {
    factored = as_term(terms.value, limits)
    if factored.coefficient.is_zero() { panic("a kept sum had a number to give up") }
    return factored
  }

  inverse = reciprocal(content.number)
  proof scaled_back(inverse.value(), content.number.value())
  Term.of(Base.in_parentheses(form.scaled(terms, inverse))).scaled(content.number)
}

// A term to put in the place of each of some bases.
pub type Substitutes = Map<Base, Term>

// Clears each kept sum whose power is small enough. Those that stay take in the small powers of
// their groups, so (r/12 + 1)^9*(r + 12) becomes 12*(r/12 + 1)^10, unless that makes a long number.
// allow(may-not-terminate): each call has a group fewer, or has cleared a kept sum.
pub fn settled(take term: Term, limits: Limits) -> Term fails Problem {
  claim if succeeds { keeps_value([term], [result]) }
  claim if fails problem { problem.is_a_limit() }

  if not term.has_kept_sum() { return term }
  small = each_cleared(small_kept_sums(term), limits)
  if not small.is_empty() { return settled(substituted(term, small), limits) }
  groups = for_small_powers(term, multiples_in(term.factors))
  if groups.is_empty() { return term }
  joined = settled(substituted(term, groups), limits)
  if larger_part(joined.coefficient).compare(larger_part(term.coefficient)) > 0 {
    term
  } else {
    joined
  }
}

// b^5*|b| counts as one power of b.
fn exponents_in(term: Term) -> List<(Base, i128)> {
  runs = term.factors.chunks_by(factor => factor.base)
  runs.map(powers => (powers[0].base, powers.sum(power => i128(power.exponent))))
}

pub fn small_kept_sums(term: Term) -> List<Base> {
  if not term.has_kept_sum() { return [] }
  exponents_in(term)
    .filter(
      ((base, exponent)) => base is :kept(_, content) and not stays_inside(content.number, exponent)
    )
    .map(((base, _)) => base)
}

fn each_cleared(bases: [Base], limits: Limits) -> Substitutes {
  claim if succeeds { are_equivalent(result) }
  claim if fails problem { problem.is_a_limit() }

  var substitutes = Substitutes()
  for base in bases { substitutes[base] = cleared(base, limits) }
  substitutes
}

// Says how to write a group by a kept sum among these factors, as r + 12 is 12*(r/12 + 1).
pub fn multiples_in(factors: [Factor]) -> Substitutes {
  claim are_equivalent(result)

  var substitutes = Substitutes()
  for factor in factors {
    :kept(terms, content) = factor.base else continue
    if not content.is_multiple { continue }
    inverse = reciprocal(content.number)
    group = Base.in_parentheses(form.scaled(terms, inverse))
    multiple = Term.of(factor.base).scaled(inverse)
    prove stands_for(multiple, group)
    if not substitutes.has(group) { substitutes[group] = multiple }
  }

  substitutes
}

// Returns the substitutes that the term can use without getting a long number.
pub fn for_small_powers(term: Term, substitutes: Substitutes) -> Substitutes {
  proved require are_equivalent(substitutes)
  claim are_equivalent(result)

  var usable = Substitutes()
  for (base, exponent) in exponents_in(term) {
    substitute = substitutes.get(base) else continue
    if not stays_inside(substitute.coefficient, exponent) { usable[base] = substitute }
  }

  usable
}

pub fn substituted(term: Term, substitutes: Substitutes) -> Term fails Problem {
  proved require are_equivalent(substitutes)
  claim if succeeds { keeps_value([term], [result]) }
  claim if fails problem { problem.is_a_limit() }

  parts = term.factors.map(factor => if substitutes.get(factor.base) is some(base) {
    with_base(factor, base)
  } else {
    Term { factors: [factor] }
  })

  prove every point: Point {
    term.at(point).is_kept_by(term.coefficient.value().times(product_at(parts, point)))
  } by {
    factors_replaced(term, parts, point)
  }

  rebuilt(term, parts)
}

// Puts a term in the place of each factor.
pub fn rebuilt(take term: Term, parts: [Term]) -> Term fails Problem {
  claim if succeeds {
    every point: Point {
      term.coefficient.value().times(product_at(parts, point)).is_kept_by(result.at(point))
    }
  }

  claim if fails problem { problem.is_a_limit() }

  multiply(parts + [Term { coefficient: term.coefficient }])
}

// Returns the same power of another base.
pub fn with_base(factor: Factor, base: Term) -> Term fails Problem {
  proved require factor.exponent >= 0 or base.coefficient.top() != 0
  claim if succeeds {
    every point: Point {
      power_of(base.at(point), factor).is_kept_by(result.at(point))
    }
  }

  claim if fails problem { problem.is_a_limit() }

  allowed_power(if factor.is_absolute { base.abs() } else { base }, factor.exponent)
}

// 2^56 is the largest Size, and far more bits than would fit in memory.
const no_limit_on_powers = Limits { max_power_bits: 1 << 56 }

// For a term whose number has been allowed to come out, so no limit on powers may refuse it.
fn allowed_power(term: Term, exponent: Int) -> Term { term.power(exponent, no_limit_on_powers) }

// Settles a gathered sum's terms, and cancels in those that waited for that. Gathering them again
// changes their numbers, and so may let more be settled.
pub fn settled_sum(take sum: List<Term>, limits: Limits) -> List<Term> fails Problem {
  claim if succeeds { keeps_value(sum, result) }
  claim if fails problem { problem.is_a_limit() }

  while sum.any(term => term.has_kept_sum()) {
    invariant keeps_value(old sum, sum)

    terms = sum.map(term => finished(term, limits))
    if terms == sum { break }
    proof each_term_kept(sum, terms)
    sum = gather(terms)
  }

  sum
}

// A term without a kept sum was canceled when it was multiplied.
fn finished(term: Term, limits: Limits) -> Term {
  claim if succeeds { keeps_value([term], [result]) }
  claim if fails problem { problem.is_a_limit() }

  if term.has_kept_sum() { cancel(term, limits) } else { term }
}

fn reciprocal(number: Fraction) -> Fraction {
  claim result.value().times(number.value()) == value.one() by {
    value.inverse_cancels(number.value())
  }

  Fraction(1).over(number) else panic("a sum has no zero terms")
}
