// The form that the simplifier works in: a sum of terms, each a number times some powers.
//
// Terms and factors are always sorted and merged, so the order in which they were written leaves
// no trace. A sum is a list of terms, and the empty list is 0.

part meaning, order, rendering, proofs/form, proofs/products, proofs/rendering

import ./fraction { Fraction }
import ./limits { Exponent, Limits, Problem, to_exponent }

// A group is a sum in parentheses. It's shared, since expanding a product copies it many times,
// and it has its length with it, since that's asked for at each level of a nested formula.
// A group has nothing left to take out, while a kept sum still has its numbers (rewriting.stet).
pub type Base =
  | variable(Text)
  | call(Frozen<Call>)
  | group(Frozen<List<Term>>, Int)
  | kept(Frozen<List<Term>>, Frozen<Content>)

// Its arguments have been simplified, so no rewrite looks inside it.
pub data Call { name: Text, arguments: List<List<Term>> }

// The positive number that would come out of a kept sum, and whether nothing else would. If so, the
// sum is a multiple of a group, as r/12 + 1 is of r + 12.
pub data Content { number: Fraction, is_multiple: Bool }

pub fn Base.in_parentheses(take sum: List<Term>) -> Base {
  claim every point: Point { result.at(point) == sum_at(sum, point) }

  measured = length(sum)
  :group(Frozen.of(sum), measured)
}

pub fn Base.terms(self) -> List<Term> {
  claim every point: Point { sum_at(result, point) == @at(point) }

  match self {
    :variable(_) | :call(_) => [Term.of(self)]
    :group(terms, _) | :kept(terms, _) => terms.value
  }
}

pub fn Base.is_sum(self) -> Bool { self is :group(_, _) | :kept(_, _) }

// A power of the base, or of its absolute value.
pub data Factor { base: Base, is_absolute: Bool = false, exponent: Exponent = 1 }

// What this is a power of, such as x, |x| or (x + 1).
pub fn Factor.unknown(self) -> Factor { Factor { ..self, exponent: 1 } }

pub data Term { coefficient: Fraction = Fraction(1), factors: List<Factor> = [] }

pub fn Term.of(take base: Base) -> Term {
  claim every point: Point { result.at(point) == base.at(point) }

  Term { factors: [Factor { base }] }
}

pub fn Term.is_one(self) -> Bool { @coefficient.is_one() and @factors.is_empty() }

pub fn Term.has_kept_sum(self) -> Bool { @factors.any(factor => factor.base is :kept(_, _)) }

pub fn Term.numerator(self) -> List<Factor> { @factors.filter(factor => factor.exponent > 0) }
pub fn Term.divisors(self) -> List<Factor> { @factors.filter(factor => factor.exponent < 0) }

pub fn Term.scaled(self, scale: Fraction) -> Term {
  claim every point: Point { result.at(point) == scale.value().times(@at(point)) } by {
    value.times_associates(scale.value(), @coefficient.value(), factors_at(@factors, point))
  }

  Term { coefficient: @coefficient.times(scale), factors: @factors }
}

pub fn Term.negated(self) -> Term {
  claim every point: Point { result.at(point) == @at(point).negated() } by {
    value.times_associates(value.minus_one(), @coefficient.value(), factors_at(@factors, point))
  }

  Term { coefficient: @coefficient.negated(), factors: @factors }
}

pub fn Term.abs(self) -> Term fails Problem {
  claim if succeeds {
    every point: Point { @at(point).abs().is_kept_by(result.at(point)) }
  }

  claim if fails problem { problem.is_a_limit() }
  claim if succeeds and @coefficient.top() != 0 { result.coefficient.top() != 0 }

  factors = @factors.map(factor => Factor { ..factor, is_absolute: true })
  proof factors_made_absolute(self, factors)
  multiply([Term { coefficient: @coefficient.abs(), factors }])
}

pub fn scaled(sum: [Term], scale: Fraction) -> List<Term> {
  claim every point: Point {
    sum_at(result, point) == scale.value().times(sum_at(sum, point))
  } by {
    terms_scaled(sum, result, scale.value(), point)
  }

  sum.map(term => term.scaled(scale))
}

pub fn negated(sum: [Term]) -> List<Term> {
  claim every point: Point { sum_at(result, point) == sum_at(sum, point).negated() } by {
    terms_scaled(sum, result, value.minus_one(), point)
  }

  sum.map(term => term.negated())
}

// Adds terms up. A multiple of a group, such as 2*(x + 1), loses its parentheses.
pub fn gather(take terms: List<Term>) -> List<Term> {
  claim keeps_value(terms, result)

  var flat = List<Term>()
  for at, term in take terms {
    invariant every point: Point { sum_at(flat, point) == sum_at((old terms)[..at], point) }

    proof next_term(old terms, at)
    if term.factors is [Factor { base: :group(inner, _), is_absolute: false, exponent: 1 }] {
      flat.append(scaled(inner, term.coefficient))
    } else {
      flat.push(term)
    }
  }

  add_like_terms(flat)
}

// Sorts terms, adds those that have the same factors, and drops any that come to 0.
pub fn add_like_terms(take terms: List<Term>) -> List<Term> {
  claim keeps_value(terms, result)

  terms.sort_with((a, b) => compare_factors(a.factors, b.factors) < 0)
  spec sorted = terms
  proof terms_reordered(sorted, old terms)
  var sum = List<Term>()
  for at, term in take terms {
    invariant every point: Point { sum_at(sum, point) == sum_at(sorted[..at], point) }

    spec before = sum
    proof next_term(sorted, at)
    if edit sum.last() is some(last) and last.factors == term.factors {
      last.coefficient = last.coefficient.plus(term.coefficient)
      proof like_term_added(before, term, sum)
    } else {
      sum.push(term)
    }
  }

  proof zeros_dropped(sum)
  sum.retain(term => not term.coefficient.is_zero())
  sum
}

// Multiplies terms. This turns x/x into 1, so the caller has to have noted its divisors.
pub fn multiply(terms: [Term]) -> Term fails Problem {
  claim if succeeds {
    every point: Point { product_at(terms, point).is_kept_by(result.at(point)) }
  }

  claim if fails problem { problem.is_a_limit() }
  claim if succeeds and terms.all(term => term.coefficient.top() != 0) {
    result.coefficient.top() != 0
  }

  var coefficient = Fraction(1)
  for at, term in terms {
    invariant coefficient.value() == coefficient_of(terms[..at])

    coefficient = coefficient.times(term.coefficient)
  }

  proof product_by_parts(terms)
  if coefficient.is_zero() { return Term { coefficient } }
  Term { coefficient, factors: merge_factors(terms.flat_map(term => term.factors)) }
}

fn merge_factors(take unmerged: List<Factor>) -> List<Factor> {
  claim if succeeds { keeps_product(unmerged, result) }
  claim if fails problem { problem.is_a_limit() }

  unmerged.sort_with((a, b) => compare_bases(a.base, b.base) < 0)
  proof factors_reordered(unmerged, old unmerged)
  runs = unmerged.chunks_by(factor => factor.base)
  var factors = List<Factor>()
  for at, powers in runs {
    invariant keeps_product(runs[..at].flat_map(run => run), factors)

    factors.append(merge_powers(powers))
  }

  factors
}

// Merges powers of one base b. Since |b|^2 is b^2, all that matters is the total exponent, and
// whether an odd number of the b's are absolute.
fn merge_powers(powers: [Factor]) -> List<Factor> {
  proved require every power in powers { power.base == powers[0].base }
  claim if succeeds { keeps_product(powers, result) }
  claim if fails problem { problem.is_a_limit() }

  base = powers[0].base
  proof powers_merged(powers, base)
  total = to_exponent(powers.sum(power => i128(power.exponent)))
  is_absolute = powers.count(power => power.is_absolute and power.exponent % 2 != 0) % 2 == 1
  if not is_absolute and total == 0 { return [] }
  if not is_absolute or total % 2 != 0 { return [Factor { base, is_absolute, exponent: total }] }

  // What's left takes two factors to write, as b*|b|, b/|b| and 1/(b*|b|) do.
  exponent = if total > 0 { 1 } else { -1 }
  pair: List<Factor> = [
    Factor { base, exponent: total - exponent },
    Factor { base, is_absolute, exponent },
  ]
  proof pair_is_signed_power(pair, base, total)
  pair
}

pub fn Term.power(self, exponent: Int, limits: Limits) -> Term fails Problem {
  claim if succeeds {
    every point: Point { @at(point).power(exponent).is_kept_by(result.at(point)) }
  }

  claim if fails problem {
    problem.is_a_limit()
      or (problem is :division_by_zero and exponent < 0 and @coefficient.top() == 0)
  }

  claim if succeeds and @coefficient.top() != 0 { result.coefficient.top() != 0 }

  if exponent == 1 { return self }
  coefficient = limits.power(@coefficient, exponent)
  factors = @factors.map(factor => Factor {
    ..factor,
    exponent: to_exponent(i128(factor.exponent) * exponent),
  })

  proof factors_raised(self, exponent, factors)
  multiply([Term { coefficient, factors }])
}

// The calls in a sum, apart from those in another call's arguments.
pub fn calls_in(sum: [Term]) -> List<Frozen<Call>> {
  var calls = List<Frozen<Call>>()
  for term in sum {
    for factor in term.factors {
      match factor.base {
        :variable(_) => {}
        :call(call) => calls.push(call)
        :group(terms, _) | :kept(terms, _) => calls.append(calls_in(terms))
      }
    }
  }

  calls
}

// The measure of clutter. It counts each use of a variable, and each number that stands alone or
// is a whole numerator. Other coefficients and exponents are free, so 3*x^2 + 1/y has length 3.
pub fn length(sum: [Term]) -> Int { sum.sum(term => term.length()) }

pub fn Term.length(self) -> Int {
  lone_number = if @factors.any(factor => factor.exponent > 0) { 0 } else { 1 }
  lone_number + @factors.sum(factor => factor.base.length())
}

// A call is as long as its arguments, or copies of it could make a nested formula grow
// exponentially.
pub fn Base.length(self) -> Int {
  match self {
    :variable(_) => 1
    :call(call) => call.arguments.sum(argument => max(length(argument), 1))
    :group(_, measured) => measured
    :kept(terms, _) => length(terms)
  }
}
