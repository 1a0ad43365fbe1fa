// The greatest common divisor of two polynomials, in any number of unknowns. No exponent here is
// negative.

part of polynomial

import ./fraction { Fraction }

// Two polynomials, written as common*left and common*right.
pub data Factored { common: List<Term>, left: List<Term>, right: List<Term> }

// Returns none if the two share no factor, or if finding it is too much work.
pub fn factor_pair(a: [Term], b: [Term], limits: Limits) -> Factored? {
  claim if result is some(found) {
    is_factored(a, found.common, found.left) and is_factored(b, found.common, found.right)
  }

  var budget = Budget { left: limits.max_effort }
  found = try (divide_by_gcd(a, b, edit budget) catch GaveUp(_) { none })

  // The search isn't proved, so the proofs rest on multiplying its answer back.
  check_factors(a, found.common, found.left, limits) catch GaveUp(_) { return none }
  check_factors(b, found.common, found.right, limits) catch GaveUp(_) { return none }
  found
}

// Wherever the whole has a value, it's the product of the two parts.
pub spec fn is_factored(whole: [Term], a: [Term], b: [Term]) -> Bool {
  every point: Point {
    sum_at(whole, point).is_kept_by(sum_at(a, point).times(sum_at(b, point)))
  }
}

fn check_factors(whole: [Term], a: [Term], b: [Term], limits: Limits) {
  claim if succeeds { is_factored(whole, a, b) }

  var budget = Budget { left: limits.max_effort }
  if not is_part_of(a, whole) or not is_part_of(b, whole) or product(a, b, edit budget) != whole {
    panic("a common factor leaves no remainder")
  }
}

// Whether the part is a polynomial in the whole's own unknowns.
fn is_part_of(part: [Term], whole: [Term]) -> Bool {
  claim if result {
    every point: Point {
      if sum_at(whole, point).is_defined() { sum_at(part, point).is_defined() }
    }
  }

  bases = bases_in(whole)
  for term in part {
    if not is_monomial_in(term, bases) { return false }
  }

  true
}

fn bases_in(sum: [Term]) -> Set<Base> {
  claim every point: Point {
    if sum_at(sum, point).is_defined() {
      every base in result { base.at(point).is_defined() }
    }
  }

  var bases = Set<Base>()
  for factor in sum.flat_map(term => term.factors) {
    prove every point: Point {
      if sum_at(sum, point).is_defined() { factor.at(point).is_defined() }
    }

    bases.add(factor.base)
  }

  bases
}

fn is_monomial_in(term: Term, bases: Set<Base>) -> Bool {
  claim every point: Point {
    if result and (every base in bases { base.at(point).is_defined() }) {
      term.at(point).is_defined()
    }
  }

  term.factors.all(factor => factor.exponent > 0 and bases.has(factor.base))
}

fn divide_by_gcd(a: [Term], b: [Term], edit budget: Budget) -> Factored? {
  if is_constant(a) or is_constant(b) { return none }
  common = gcd(a, b, edit budget)
  if is_constant(common) { return none }
  Factored {
    common,
    left: quotient(a, common, edit budget),
    right: quotient(b, common, edit budget),
  }
}

// Euclid's algorithm on the first unknown, whose coefficients are polynomials in the others.
// allow(may-not-terminate): each level has one unknown fewer, and spends from the budget.
fn gcd(a: [Term], b: [Term], edit budget: Budget) -> List<Term> {
  if a.is_empty() { return b }
  if is_constant(a) or is_constant(b) { return [Term {}] }
  (in_a, in_b) = (a[0].factors[0].unknown(), b[0].factors[0].unknown())
  main = if form.compare_unknowns(in_a, in_b) < 0 { in_a } else { in_b }

  content_a = content(a, main, edit budget)
  content_b = content(b, main, edit budget)
  var dividend = quotient(a, content_a, edit budget), divisor = quotient(b, content_b, edit budget)
  while not is_constant(divisor) {
    rest = pseudo_remainder(dividend, divisor, main, edit budget)
    if rest.is_empty() { break }
    dividend = divisor
    divisor = monic(quotient(rest, content(rest, main, edit budget), edit budget))
  }

  monic(product(divisor, gcd(content_a, content_b, edit budget), edit budget))
}

// Returns the greatest factor that doesn't have the main unknown in it.
fn content(sum: [Term], main: Factor, edit budget: Budget) -> List<Term> {
  budget.spend(sum.size)
  var common = List<Term>()
  for run in sum.chunks_by(term => degree(term, main)) {
    common = gcd(common, leading_part(run, main, 0), edit budget)
  }

  common
}

// Returns the remainder, times whatever it takes to avoid dividing by the other unknowns.
fn pseudo_remainder(
  take rest: List<Term>,
  divisor: [Term],
  main: Factor,
  edit budget: Budget,
) -> List<Term> {
  lowest = degree(divisor[0], main)
  scale = leading_part(divisor, main, 0)
  while not rest.is_empty() and degree(rest[0], main) >= lowest {
    step = leading_part(rest, main, degree(rest[0], main) - lowest).map(term => term.negated())
    rest = add_like_terms(product(rest, scale, edit budget) + product(divisor, step, edit budget))
  }

  rest
}

// Long division, by a divisor that leaves no remainder.
fn quotient(take rest: List<Term>, divisor: [Term], edit budget: Budget) -> List<Term> {
  inverse = inverse_of(divisor[0])
  if divisor.size == 1 { return product(rest, [inverse], edit budget) }
  var steps = List<Term>()
  while not rest.is_empty() {
    step = term_product(rest[0], inverse, edit budget)
    budget.spend(rest.size)
    rest = add_like_terms(rest + product(divisor, [step.negated()], edit budget))
    steps.push(step)
  }

  steps
}

// Returns the terms that have the main unknown's highest power, with this power in its place.
fn leading_part(sum: [Term], main: Factor, exponent: Exponent) -> List<Term> {
  highest = degree(sum[0], main)
  power: List<Factor> = if exponent == 0 { [] } else { [Factor { ..main, exponent }] }
  others_from = if highest == 0 { 0 } else { 1 }
  sum
    .filter(term => degree(term, main) == highest)
    .map(term => Term { ..term, factors: power + term.factors[others_from..] })
}

// The main unknown sorts before the others, so it can only be a term's first factor.
fn degree(term: Term, main: Factor) -> Int {
  first = term.factors.first() else return 0
  if form.compare_unknowns(first, main) == 0 { first.exponent } else { 0 }
}

fn is_constant(sum: [Term]) -> Bool { sum.all(term => term.factors.is_empty()) }

fn monic(sum: [Term]) -> List<Term> {
  scale = inverse_of(sum[0]).coefficient
  sum.map(term => term.scaled(scale))
}

fn inverse_of(term: Term) -> Term {
  Term {
    coefficient: Fraction(1).over(term.coefficient) else panic("a sum has no zero terms"),
    factors: term.factors.map(factor => Factor { ..factor, exponent: -factor.exponent }),
  }
}
