// Arithmetic on sums that have been multiplied out. Here x and |x| are unrelated unknowns.
//
// This can take exponential time, and is only ever an attempt at something tidier. So each attempt
// has a budget, and gives up when that's spent.

part gcd, proofs/polynomial

import ./point { Point }
import ./form { Base, Factor, Term, add_like_terms, factors_at, keeps_product, keeps_value, sum_at }
import ./limits { Exponent, Limits }
import ./value
import ./variable_index { unknowns_in }

type Budget { left: Int }
type GaveUp {}

fn Budget.spend(edit self, cost: Int) {
  if cost > @left { fail GaveUp {} }
  @left -= cost
}

// Whether there's enough left for the 2^count terms of a product of that many sums.
fn Budget.covers(self, count: Int) -> Bool { count == 0 or (@left >> min(count, 62)) > 0 }

// Multiplies out the groups above a term's line, or returns none if that's too much work.
pub fn expanded(term: Term, limits: Limits) -> List<Term>? {
  claim if result is some(sum) { keeps_value([term], sum) }

  var budget = Budget { left: limits.max_effort }
  some(expand(term, edit budget)) catch GaveUp(_) { none }
}

// A call counts as an unknown, whatever its arguments are.
pub fn has_no_divisor(base: Base) -> Bool {
  match base {
    :variable(_) | :call(_) => true
    :group(terms, _) | :kept(terms, _) => terms.all(
      term => term.factors.all(factor => factor.exponent > 0 and has_no_divisor(factor.base))
    )
  }
}

pub fn is_expandable(factor: Factor) -> Bool {
  factor.base.is_sum() and not factor.is_absolute and factor.exponent > 0
}

// Counts the sums above the line that have an unknown which no other factor has. Each at least
// doubles the number of terms that the product multiplies out to.
pub fn doublings(term: Term) -> Int {
  var owners = Map<Base, Size?>()
  for at, factor in term.factors {
    for unknown in unknowns_in(factor.base) {
      edit owner = owners.get_or_insert(unknown, at)
      if owner != at { owner = none }
    }
  }

  Set.of(owners.filter_map((_, owner) => owner)).count(at => is_expandable(term.factors[at]))
}

// allow(may-not-terminate): it only goes into the term's own groups.
fn expand(term: Term, edit budget: Budget) -> List<Term> {
  claim if succeeds { keeps_value([term], result) }

  budget.spend(1)
  kept = term.factors.filter(factor => not is_expandable(factor))
  groups = term.factors.filter(is_expandable)

  // Don't start on a product that has more terms than the budget could pay for.
  if not budget.covers(groups.size) and not budget.covers(doublings(term)) { fail GaveUp {} }

  proof form.factors_shared_out(term, kept, groups)
  var result: List<Term> = [Term { coefficient: term.coefficient, factors: kept }]
  spec start = result
  for at, factor in groups {
    invariant every point: Point {
      sum_at(start, point).times(factors_at(groups[..at], point)).is_kept_by(sum_at(result, point))
    }

    proof form.next_factor(groups, at)
    spec before = result
    base = expand_sum(factor.base.terms(), edit budget)
    result = times_power(result, base, factor.exponent, edit budget)
    prove every point: Point {
      sum_at(start, point)
        .times(factors_at(groups[..at + 1], point))
        .is_kept_by(sum_at(result, point))
    } by {
      value.times_associates(
        sum_at(start, point),
        factors_at(groups[..at], point),
        factor.at(point),
      )
    }
  }

  result
}

fn expand_sum(sum: [Term], edit budget: Budget) -> List<Term> {
  claim if succeeds { keeps_value(sum, result) }

  var parts = List<Term>()
  for at, term in sum {
    proof form.next_term(sum, at)
    parts.append(expand(term, edit budget))
  }

  add_like_terms(parts)
}

fn times_power(
  take sum: List<Term>,
  base: [Term],
  exponent: Int,
  edit budget: Budget,
) -> List<Term> {
  require exponent > 0
  claim if succeeds {
    every point: Point {
      sum_at(sum, point)
        .times(sum_at(base, point).power(exponent))
        .is_kept_by(sum_at(result, point))
    }
  }

  // A sum's nth power costs about this much at least, so don't start on one that can't finish.
  if base.size > 1 and i128(exponent) * exponent > budget.left / (2 * base.size) { fail GaveUp {} }
  for count in 0..exponent {
    // The base has been multiplied in `count` times.
    invariant every point: Point {
      sum_at(old sum, point).times(sum_at(base, point).power(count)).is_kept_by(sum_at(sum, point))
    }

    proof one_power_more(old sum, base, count)
    sum = product(sum, base, edit budget)
  }

  sum
}

fn product(a: [Term], b: [Term], edit budget: Budget) -> List<Term> {
  claim if succeeds {
    every point: Point {
      sum_at(a, point).times(sum_at(b, point)).is_kept_by(sum_at(result, point))
    }
  }

  budget.spend(1)
  var terms = List<Term>()
  for row, left in a {
    invariant every point: Point {
      sum_at(a[..row], point).times(sum_at(b, point)).is_kept_by(sum_at(terms, point))
    }

    for column, right in b {
      invariant every point: Point {
        multiplied_up_to(a, b, row, column, point).is_kept_by(sum_at(terms, point))
      }

      proof next_pair(a, b, row, column)
      terms.push(term_product(left, right, edit budget))
    }

    proof next_row(a, b, row)
  }

  add_like_terms(terms)
}

fn term_product(a: Term, b: Term, edit budget: Budget) -> Term {
  claim if succeeds {
    every point: Point { a.at(point).times(b.at(point)).is_kept_by(result.at(point)) }
  }

  budget.spend(cost_of(a) + cost_of(b))
  var unmerged = a.factors + b.factors, factors = List<Factor>()
  unmerged.sort_with((x, y) => form.compare_unknowns(x, y) < 0)
  spec sorted = unmerged
  for at, factor in take unmerged {
    invariant keeps_product(sorted[..at], factors)

    spec before = factors
    proof form.next_factor(sorted, at)
    if edit factors.last() is some(last) and form.compare_unknowns(last, factor) == 0 {
      total = last.exponent.checked_add(factor.exponent) else fail GaveUp {}
      last.exponent = Exponent.of(total) else fail GaveUp {}
      proof form.exponent_changed(before, before.size - 1, factor, factors)
    } else {
      factors.push(factor)
    }
  }

  proof two_terms_multiplied(a, b, sorted)
  proof zero_powers_dropped(factors)
  factors.retain(factor => factor.exponent != 0)
  Term { coefficient: a.coefficient.times(b.coefficient), factors }
}

// Long coefficients count too, or they could grow without limit.
fn cost_of(term: Term) -> Int {
  number = term.coefficient
  term.factors.size
    + max(number.numerator.magnitude.limbs.size, number.denominator.magnitude.limbs.size)
}
