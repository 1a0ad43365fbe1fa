// Decides whether the number comes out of a power of a sum, as 1/144 does out of (r/12 + 1)^2.
//
// That depends on the exponent once repeated factors are combined. So every sum that has a number
// to give up is kept whole at first, and its term is settled when nothing more will multiply it.
// The terms inside parentheses, and those of a result, are always settled.

part of rewriting

import big { Nat }

// The most that may come out of a power, above or below its line.
const largest_short_number = 999_999

// Squares and cubes are multiplied out or canceled where that's shorter, whatever numbers it
// leaves.
fn is_past_cube(exponent: i128) -> Bool { exponent < -3 or exponent > 3 }

// Whether a power is too large for this number to be taken out of it.
fn stays_inside(number: Fraction, exponent: i128) -> Bool {
  // It's just where the exponent is 2 or more, or -2 or less, and the number's power has more than
  // six digits above or below its line.
  spec size = max(exponent, -exponent)
  claim result
    == (size >= 2
      and (is_long(big.power(number.top(), size)) or is_long(big.power(number.bottom(), size))))

  count = max(exponent, -exponent)
  if count < 2 { return false }
  proof long_by_twentieth(number.top(), count)
  proof long_by_twentieth(number.bottom(), count)
  if not is_short(number) { return true }

  // Even 2 is long by its 20th power.
  not is_short(number.power(Size(min(count, 20))))
}

fn is_short(number: Fraction) -> Bool {
  claim result == not (is_long(number.top()) or is_long(number.bottom()))

  top = number.numerator.magnitude.to_u64() else return false
  bottom = number.denominator.magnitude.to_u64() else return false
  max(top, bottom) <= largest_short_number
}

// Like as_term, but a sum that would give up a number is kept whole, apart from its sign.
pub fn as_kept_term(take sum: List<Term>, limits: Limits) -> Term fails Problem {
  claim if succeeds { keeps_value(sum, [result]) }
  claim if fails problem { problem.is_a_limit() }

  if sum.size < 2 { as_term(sum, limits) } else { kept_whole(sum, as_term(sum, limits)) }
}

// The same, for a caller that has called as_term already.
pub fn kept_whole(sum: [Term], take factored: Term) -> Term {
  proved require keeps_value(sum, [factored])
  claim keeps_value(sum, [result])

  number = factored.coefficient.abs()
  if sum.size < 2 or number.is_one() or factored.factors.is_empty() { return factored }
  is_multiple = factored.factors is [Factor { base: :group(_, _), is_absolute: false, exponent: 1 }]
    and gather([factored]) == sum
  content = Frozen.of(Content { number, is_multiple })
  if sum[0].coefficient.is_negative() {
    prove every point: Point { sum_at(sum, point).negated().negated() == sum_at(sum, point) } by {
      value.negation_cancels(sum_at(sum, point))
    }

    Term.of(:kept(Frozen.of(form.negated(sum)), content)).negated()
  } else {
    Term.of(:kept(Frozen.of(copy sum), content))
  }
}

// Takes out of a kept sum all that as_term would have.
pub fn cleared(base: Base, limits: Limits) -> Term fails Problem {
  claim if succeeds { stands_for(result, base) }
  claim if fails problem { problem.is_a_limit() }

  :kept(terms, content) = base else return Term.of(base)
  if not content.is_multiple {
    factored = as_term(terms.value, limits)
    if factored.coefficient.is_zero() { panic("a kept sum had a number to give up") }
    return factored
  }

  inverse = reciprocal(content.number)
  proof scaled_back(inverse.value(), content.number.value())
  Term.of(Base.in_parentheses(form.scaled(terms, inverse))).scaled(content.number)
}

// A term to put in the place of each of some bases.
type Substitutes = Map<Base, Term>

// Clears each kept sum whose power is small enough. Those that stay take in the small powers of
// their groups, so (r/12 + 1)^9*(r + 12) becomes 12*(r/12 + 1)^10, unless that makes a long number.
// allow(may-not-terminate): each call has a group fewer, or has cleared a kept sum.
pub fn settled(take term: Term, limits: Limits) -> Term fails Problem {
  claim if succeeds { keeps_value([term], [result]) }
  claim if fails problem { problem.is_a_limit() }

  if not term.has_kept_sum() { return term }
  small = each_cleared(small_kept_sums(term), limits)
  if not small.is_empty() { return settled(substituted(term, small), limits) }
  groups = for_small_powers(term, multiples_in(term.factors))
  if groups.is_empty() { return term }
  joined = settled(substituted(term, groups), limits)
  if larger_part(joined.coefficient).compare(larger_part(term.coefficient)) > 0 {
    term
  } else {
    joined
  }
}

// b^5*|b| counts as one power of b.
fn exponents_in(term: Term) -> List<(Base, i128)> {
  runs = term.factors.chunks_by(factor => factor.base)
  runs.map(powers => (powers[0].base, powers.sum(power => i128(power.exponent))))
}

pub fn small_kept_sums(term: Term) -> List<Base> {
  if not term.has_kept_sum() { return [] }
  exponents_in(term)
    .filter(
      ((base, exponent)) => base is :kept(_, content) and not stays_inside(content.number, exponent)
    )
    .map(((base, _)) => base)
}

fn each_cleared(bases: [Base], limits: Limits) -> Substitutes {
  claim if succeeds { are_equivalent(result) }
  claim if fails problem { problem.is_a_limit() }

  var substitutes = Substitutes()
  for base in bases { substitutes[base] = cleared(base, limits) }
  substitutes
}

// Says how to write a group by a kept sum among these factors, as r + 12 is 12*(r/12 + 1).
fn multiples_in(factors: [Factor]) -> Substitutes {
  claim are_equivalent(result)

  var substitutes = Substitutes()
  for factor in factors {
    :kept(terms, content) = factor.base else continue
    if not content.is_multiple { continue }
    inverse = reciprocal(content.number)
    group = Base.in_parentheses(form.scaled(terms, inverse))
    multiple = Term.of(factor.base).scaled(inverse)
    prove stands_for(multiple, group)
    if not substitutes.has(group) { substitutes[group] = multiple }
  }

  substitutes
}

// Returns the substitutes that the term can use without getting a long number.
fn for_small_powers(term: Term, substitutes: Substitutes) -> Substitutes {
  proved require are_equivalent(substitutes)
  claim are_equivalent(result)

  var usable = Substitutes()
  for (base, exponent) in exponents_in(term) {
    substitute = substitutes.get(base) else continue
    if not stays_inside(substitute.coefficient, exponent) { usable[base] = substitute }
  }

  usable
}

fn substituted(term: Term, substitutes: Substitutes) -> Term fails Problem {
  proved require are_equivalent(substitutes)
  claim if succeeds { keeps_value([term], [result]) }
  claim if fails problem { problem.is_a_limit() }

  parts = term.factors.map(factor => if substitutes.get(factor.base) is some(base) {
    with_base(factor, base)
  } else {
    Term { factors: [factor] }
  })

  prove every point: Point {
    term.at(point).is_kept_by(term.coefficient.value().times(product_at(parts, point)))
  } by {
    factors_replaced(term, parts, point)
  }

  rebuilt(term, parts)
}

// Puts a term in the place of each factor.
pub fn rebuilt(take term: Term, parts: [Term]) -> Term fails Problem {
  claim if succeeds {
    every point: Point {
      term.coefficient.value().times(product_at(parts, point)).is_kept_by(result.at(point))
    }
  }

  claim if fails problem { problem.is_a_limit() }

  multiply(parts + [Term { coefficient: term.coefficient }])
}

// Returns the same power of another base.
pub fn with_base(factor: Factor, base: Term) -> Term fails Problem {
  proved require factor.exponent >= 0 or base.coefficient.top() != 0
  claim if succeeds {
    every point: Point {
      power_of(base.at(point), factor).is_kept_by(result.at(point))
    }
  }

  claim if fails problem { problem.is_a_limit() }

  allowed_power(if factor.is_absolute { base.abs() } else { base }, factor.exponent)
}

// For a term whose number has been allowed to come out, so no limit on powers may refuse it.
fn allowed_power(term: Term, exponent: Int) -> Term {
  term.power(exponent, Limits { max_power_bits: 1 << 56 })
}

// Settles a gathered sum's terms, and cancels in those that waited for that. Gathering them again
// changes their numbers, and so may let more be settled.
pub fn settled_sum(take sum: List<Term>, limits: Limits) -> List<Term> fails Problem {
  claim if succeeds { keeps_value(sum, result) }
  claim if fails problem { problem.is_a_limit() }

  while sum.any(term => term.has_kept_sum()) {
    invariant keeps_value(old sum, sum)

    terms = sum.map(term => finished(term, limits))
    if terms == sum { break }
    proof each_term_kept(sum, terms)
    sum = gather(terms)
  }

  sum
}

fn finished(term: Term, limits: Limits) -> Term {
  claim if succeeds { keeps_value([term], [result]) }
  claim if fails problem { problem.is_a_limit() }

  if term.has_kept_sum() { cancel(term, limits) } else { term }
}

// Takes a sum as it was written and as it's been tidied. If that's one term, its numbers are put
// back inside its parentheses, since it may yet be multiplied or raised to a power.
pub fn unsettled(written: [Term], take sum: List<Term>, limits: Limits) -> List<Term>
    fails Problem {
  proved require keeps_value(written, sum)
  claim if succeeds { keeps_value(written, result) }
  claim if fails problem { problem.is_a_limit() }

  [only] = sum else return sum
  var term = if written is [first] { first } else { with_sum_kept(only, limits) }
  if not term.has_kept_sum() { return sum }
  while cancel_round(term, limits) is some(lower) { term = lower }

  // A kept sum may have canceled once it was cleared, and then only its number can go back. But a
  // square or a cube waits to be canceled, since it may yet be part of a higher power.
  tidy = settled(term, limits)
  if tidy == only or (cancel_round(tidy, limits) is none and cancel(tidy, limits) == only) {
    [term]
  } else {
    [with_new_number_inside(only, term, limits) else only]
  }
}

// A sum that has become one term is a product, unless it has a group that isn't a higher power.
fn with_sum_kept(take term: Term, limits: Limits) -> Term {
  claim if succeeds { keeps_value([term], [result]) }
  claim if fails problem { problem.is_a_limit() }

  if not term.factors.any(is_plain_group) { return term }
  with_number_inside(term, term.coefficient, limits)
}

fn is_plain_group(factor: Factor) -> Bool {
  factor.base is :group(_, _) and factor.exponent.abs() == 1
}

// Moves into a group the number that the term has gained since an earlier form of it. Returns none
// if no group takes it, or if that makes a long number.
pub fn with_new_number_inside(term: Term, earlier: Term, limits: Limits) -> Term? fails Problem {
  claim if succeeds and result is some(moved) { keeps_value([term], [moved]) }
  claim if fails problem { problem.is_a_limit() }

  moved = with_number_inside(term, try term.coefficient.over(earlier.coefficient), limits)
  if moved.coefficient.abs() != earlier.coefficient.abs() { return none }
  if has_longer_number([moved], [earlier]) { none } else { moved }
}

// Moves this part of a term's number into its last group that isn't a higher power, or else into
// one power of its last group. For example, x*|y + 1|/2 becomes x*|y/2 + 1/2|.
pub fn with_number_inside(take term: Term, part: Fraction, limits: Limits) -> Term fails Problem {
  claim if succeeds { keeps_value([term], [result]) }
  claim if fails problem { problem.is_a_limit() }

  size = part.abs()
  if size.is_one() or size.is_zero() { return term }
  at = term.factors.find_last_where(is_plain_group)
    else term.factors.find_last_where(factor => factor.base is :group(_, _))
    else return term
  last = Factor { ..term.factors[at], exponent: term.factors[at].exponent.sign() }
  number = if last.exponent > 0 { size } else { reciprocal(size) }
  sum = shorten(settled_sum(form.scaled(last.base.terms(), number), limits), limits)
  inverse = reciprocal(number)
  proof scaled_back(inverse.value(), number.value())
  multiple = as_kept_term(sum, limits).scaled(inverse)
  if multiple.coefficient.is_zero() { return term }
  prove stands_for(multiple, last.base)
  piece = with_base(last, multiple)
  prove every point: Point { last.at(point).is_kept_by(piece.at(point)) }
  term.factors[at].exponent -= last.exponent
  prove every point: Point {
    (old term).at(point).is_kept_by(term.at(point).times(last.at(point)))
  } by {
    power_split_off(old term, at, last, point)
  }

  multiply([term, piece])
}

fn reciprocal(number: Fraction) -> Fraction {
  claim result.value().times(number.value()) == value.one() by {
    value.inverse_cancels(number.value())
  }

  Fraction(1).over(number) else panic("a sum has no zero terms")
}

// Returns the powers of kept sums that settling a sum of several terms would clear.
pub fn small_powers_in(sum: [Term]) -> List<Factor> {
  if sum.size < 2 { return [] }
  sum.flat_map(term => small_kept_sums(term).map(base => Factor { base }))
}

// Whether the sum has no kept sum, and has each of these powers' groups at most once, with the
// exponent 1 or -1.
pub fn are_lone_in(powers: [Factor], sum: [Term]) -> Bool {
  if sum.any(term => term.has_kept_sum()) { return false }
  groups = multiples_in(powers).keys()
  factors = sum.flat_map(term => term.factors)
  groups.all(
    group => factors.filter(factor => factor.base == group) is []
      | [Factor { exponent: 1 | -1, .. }]
  )
}

// Like as_term, but these powers get their numbers back before they come out of the sum. Returns
// none if none of them comes out, or if the term's own number is too long for the exponent.
pub fn as_term_keeping(sum: [Term], powers: [Factor], exponent: Int, limits: Limits) -> Term?
    fails Problem {
  claim if succeeds and result is some(term) { keeps_value(sum, [term]) }

  if powers.is_empty() or sum.size < 2 { return none }
  multiples = multiples_in(powers)
  restored = sum.map(term => substituted(term, for_small_powers(term, multiples)))
  proof each_term_kept(sum, restored)
  outside = Set.of(
    (shared_numerator(restored) + common_scale(restored, limits).factors).map(factor => factor.base)
  )
  if not powers.any(power => outside.has(power.base)) { return none }
  term = as_term(restored, limits)
  if stays_inside(term.coefficient, exponent) { none } else { term }
}

// Compares two ways to write a product. They only differ by choice if one has a large power, and
// then the shorter numbers win. Failing that, a whole sum that's kept stays, or the shorter one
// wins, or the one that keeps more numbers inside.
pub fn is_tidier(a: Term, b: Term) -> Bool {
  if not hides_kept_sum(a) and not hides_kept_sum(b) { return false }
  by_numbers = longest_number([a]).compare(longest_number([b]))
  if by_numbers != 0 { return by_numbers < 0 }
  if b.factors.any(factor => factor.base is :kept(_, content) and not content.is_multiple) {
    return false
  }

  if a.length() != b.length() {
    a.length() < b.length()
  } else {
    a.has_kept_sum() and not b.has_kept_sum()
  }
}

// Whether a rewrite made a long number from a kept sum, as multiplying out (r/12 + 1)^9 would. A
// square or a cube only counts if the rewrite is longer too.
fn spills_numbers(before: [Term], after: [Term]) -> Bool {
  before.any(hides_kept_sum)
    and has_longer_number(after, before)
    and (before.any(hides_high_power) or length(after) > length(before))
}

fn has_longer_number(a: [Term], b: [Term]) -> Bool {
  longest_number(a).compare(longest_number(b)) > 0
}

// Whether there's a kept sum anywhere under an exponent that's past a cube.
// allow(may-not-terminate): it only goes into the term's own sums.
fn hides_high_power(term: Term) -> Bool {
  exponents_in(term).any(((base, exponent)) => match base {
    :variable(_) | :call(_) => false
    :group(terms, _) if is_past_cube(exponent) => terms.any(hides_kept_sum)
    :group(terms, _) => terms.any(hides_high_power)
    :kept(terms, _) => is_past_cube(exponent) or terms.any(hides_high_power)
  })
}

fn hides_kept_sum(term: Term) -> Bool {
  term.factors.any(factor => match factor.base {
    :variable(_) | :call(_) => false
    :group(terms, _) => terms.any(hides_kept_sum)
    :kept(_, _) => true
  })
}

// The largest numerator or denominator anywhere in the sum.
fn longest_number(sum: [Term]) -> Nat {
  var longest = Nat.from_u64(largest_short_number)
  for term in sum {
    longest = larger(longest, larger_part(term.coefficient))
    for factor in term.factors {
      if factor.base is :group(terms, _) | :kept(terms, _) {
        longest = larger(longest, longest_number(terms))
      }
    }
  }

  longest
}

// The larger of a number's two parts. Short ones all count as the same.
fn larger_part(number: Fraction) -> Nat {
  larger(
    larger(Nat.from_u64(largest_short_number), number.numerator.magnitude),
    number.denominator.magnitude,
  )
}

fn larger(take a: Nat, b: Nat) -> Nat {
  if a.compare(b) < 0 { b } else { a }
}
