// Cancels the factors that a numerator and a divisor share without showing it, as x^2 - 1 and
// x - 1 do.

part of rewriting

import ./variable_index { VariableIndex, unknowns_in_sum }

// A term's factor, with its position there and its base multiplied out.
type Candidate { at: Size, factor: Factor, expansion: List<Term> }
  claim every point: Point {
    @factor.at(point).is_kept_by(sum_at(@expansion, point).power(@factor.exponent))
  }

// Settles the term too. Each round lowers the term's degree, and the last one finds nothing to
// cancel.
// allow(may-not-terminate): the pieces of a canceled pair have no divisors, so canceling in them
// stops at once, and adding fractions only goes on into divisors that are nested more deeply.
pub fn cancel(take term: Term, limits: Limits) -> Term fails Problem {
  claim if succeeds { keeps_value([term], [result]) }
  claim if fails problem { problem.is_a_limit() }

  loop {
    term = settled(term, limits)
    lower = cancel_round(term, limits) else low_powers_canceled(term, limits) else return term
    term = lower
  }
}

// Takes the numbers out of each kept square or cube that then cancels with something. The others
// stay whole. Returns none if nothing cancels.
fn low_powers_canceled(term: Term, limits: Limits) -> Term? {
  claim if succeeds and result is some(lower) { keeps_value([term], [lower]) }
  claim if fails problem { problem.is_a_limit() }

  if not term.has_kept_sum() or term.factors.size < 2 { return none }
  low = exponents_in(term).filter(
    ((base, exponent)) => base is :kept(_, content)
      and may_come_out(content.number, exponent, limits)
      and is_quick_to_clear(base)
  )
  if low.is_empty() { return none }
  tried = cleared_and_canceled(term, low.map(((base, _)) => base), limits)
  left = Map.of_pairs(exponents_in(tried))
  lowered = low.filter(((base, exponent)) => not is_left(cleared(base, limits), exponent, left))
  if lowered.is_empty() { return none }
  lower = cleared_and_canceled(term, lowered.map(((base, _)) => base), limits)
  if length([lower]) > length([term]) and has_longer_number([lower], [term]) { none } else { lower }
}

// Taking a factor or a divisor out of a sum cancels in its terms. If that tried the kept sums
// inside it too, nested ones would take exponential time.
fn is_quick_to_clear(base: Base) -> Bool {
  base is :kept(terms, content) and (content.is_multiple or not terms.any(hides_kept_sum))
}

fn cleared_and_canceled(term: Term, bases: [Base], limits: Limits) -> Term {
  claim if succeeds { keeps_value([term], [result]) }
  claim if fails problem { problem.is_a_limit() }

  var rest = substituted(term, each_cleared(bases, limits))
  while cancel_round(rest, limits) is some(lower) { rest = lower }
  rest
}

// Whether all of this power of a term is still among these powers.
fn is_left(term: Term, exponent: i128, powers: Map<Base, i128>) -> Bool {
  exponents_in(term).all(((base, own)) => {
    needed = own * exponent
    found = powers.get(base) else 0
    (needed <= 0 or found >= needed) and (needed >= 0 or found <= needed)
  })
}

// Pairs each factor with at most one other. Returns none if no pair cancels.
fn cancel_round(term: Term, limits: Limits) -> Term? {
  claim if succeeds and result is some(lower) { keeps_value([term], [lower]) }
  claim if fails problem { problem.is_a_limit() }

  if term.factors.all(factor => not factor.base.is_sum()) { return none }
  if term.numerator().is_empty() or term.divisors().is_empty() { return none }

  divisors = divisor_candidates(term, limits)
  index = VariableIndex(divisors.map(below => below.factor.base))

  // A factor that's gone into a piece is left in the rest with the exponent 0.
  var pieces = List<Term>(), rest = term
  for at, factor in term.factors {
    invariant is_left_of(rest, term, at)
    invariant every point: Point {
      term.at(point).is_kept_by(product_at(pieces, point).times(rest.at(point)))
    }

    if factor.exponent <= 0 { continue }
    above = candidate(at, factor, limits) else continue
    for related in index.related_to(factor.base) {
      below = divisors[related]
      if rest.factors[below.at].exponent == 0 { continue }
      piece = cancel_pair(above, below, limits) else continue
      proof pair_taken(pieces, piece, rest, above.at, below.at)
      pieces.push(piece)
      rest.factors[above.at].exponent = 0
      rest.factors[below.at].exponent = 0
      break
    }
  }

  if pieces.is_empty() { return none }
  pieces.push(rest)
  multiply(pieces)
}

fn divisor_candidates(term: Term, limits: Limits) -> List<Candidate> {
  claim every below in result {
    term.factors.get(below.at) == below.factor and below.factor.exponent < 0
  }

  var found = List<Candidate>()
  for at, factor in term.factors {
    if factor.exponent < 0 and candidate(at, factor, limits) is some(below) { found.push(below) }
  }

  found
}

// A kept sum stays whole here, since its factors couldn't be written without its number.
fn candidate(at: Size, factor: Factor, limits: Limits) -> Candidate? {
  if factor.base is :kept(_, _) { return none }
  if factor.is_absolute or not polynomial.has_no_divisor(factor.base) { return none }
  Candidate { at, factor, expansion: try polynomial.expanded(Term.of(factor.base), limits) }
}

fn is_linear(base: Base) -> Bool {
  :group(terms, _) = base else return true
  terms.all(
    term => term.factors is [] | [Factor { base: :variable(_) | :call(_), exponent: 1, .. }]
  )
}

fn cancel_pair(above: Candidate, below: Candidate, limits: Limits) -> Term? {
  proved require above.factor.exponent > 0
  claim if succeeds and result is some(piece) {
    every point: Point {
      above.factor.at(point).times(below.factor.at(point)).is_kept_by(piece.at(point))
    }
  }

  claim if fails problem { problem.is_a_limit() }

  // Two different linear bases share nothing, or they'd have been merged.
  if is_linear(above.factor.base) and is_linear(below.factor.base) { return none }
  found = try polynomial.factor_pair(above.expansion, below.expansion, limits)

  // Lowest terms are worth some length, but (x^99 - 1)/(x - 1) is tidier than its 99 terms.
  before = above.factor.base.length() + below.factor.base.length()
  if length(found.left) + length(found.right) > 2 * before { return none }

  common = polynomial_as_term(found.common, limits)
  numerator = multiply([common, polynomial_as_term(found.left, limits)])
  divisor = multiply([common, polynomial_as_term(found.right, limits)])
  if divisor.coefficient.is_zero() { return none }

  // Multiplying a group out can show a number that it hid.
  if not may_come_out(numerator.coefficient, above.factor.exponent, limits)
      or not may_come_out(divisor.coefficient, below.factor.exponent, limits) {
    return none
  }

  piece = multiply([
    allowed_power(numerator, above.factor.exponent),
    allowed_power(divisor, below.factor.exponent),
  ])
  pair = Term { factors: [above.factor, below.factor] }
  if spills_numbers([pair], [copy piece]) { none } else { piece }
}

// Whether canceling may take this number out of a power. A square or a cube may give up a long one,
// but no more than the user's limit on powers allows, or nested cubes could use up all memory.
fn may_come_out(number: Fraction, exponent: i128, limits: Limits) -> Bool {
  if is_past_cube(exponent) { return not stays_inside(number, exponent) }
  if is_short(number) { return true }
  _ = limits.power(number, Int(exponent)) catch _ { return false }
  true
}

fn polynomial_as_term(terms: [Term], limits: Limits) -> Term {
  claim if succeeds { keeps_value(terms, [result]) }
  claim if fails problem { problem.is_a_limit() }

  as_term(tidy_sum(gather(merged(terms)), limits), limits)
}

// Multiplying out treats x and |x| as unrelated, so their powers have to be merged afterward.
fn merged(terms: [Term]) -> List<Term> {
  claim if succeeds { keeps_value(terms, result) }
  claim if fails problem { problem.is_a_limit() }

  tidy = terms.map(term => multiply([term]))
  proof each_term_kept(terms, tidy)
  tidy
}
