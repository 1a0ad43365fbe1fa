// Arithmetic on sums that have been multiplied out. Here x and |x| are unrelated unknowns.
//
// This can take exponential time, and is only ever an attempt at something tidier. So each attempt
// has a budget, and gives up when that's spent.

part gcd

import ./form { Factor, Term, add_like_terms }
import ./limits { Exponent, Limits }

type Budget { left: Int }
type GaveUp {}

fn Budget.spend(edit self, cost: Int) {
  if cost > @left { fail GaveUp {} }
  @left -= cost
}

// Multiplies out the groups above a term's line, or returns none if that's too much work.
pub fn expanded(term: Term, limits: Limits) -> List<Term>? {
  var budget = Budget { left: limits.max_effort }
  some(expand(term, edit budget)) catch GaveUp(_) { none }
}

pub fn is_expandable(factor: Factor) -> Bool {
  factor.base is :group(_) and not factor.is_absolute and factor.exponent > 0
}

// allow(may-not-terminate): it only goes into the term's own groups.
fn expand(term: Term, edit budget: Budget) -> List<Term> {
  budget.spend(1)
  kept = term.factors.filter(factor => not is_expandable(factor))
  var result: List<Term> = [Term { coefficient: term.coefficient, factors: kept }]
  for factor in term.factors.filter(is_expandable) {
    var parts = List<Term>()
    for part in factor.base.terms() { parts.append(expand(part, edit budget)) }
    base = add_like_terms(parts)

    // A sum's nth power costs about this much at least, so don't start on one that can't finish.
    exponent = i128(factor.exponent)
    if base.size > 1 and exponent * exponent > budget.left / (2 * base.size) { fail GaveUp {} }
    for _ in 0..factor.exponent { result = product(result, base, edit budget) }
  }

  result
}

fn product(a: [Term], b: [Term], edit budget: Budget) -> List<Term> {
  budget.spend(1)
  var terms = List<Term>()
  for left in a {
    for right in b { terms.push(term_product(left, right, edit budget)) }
  }

  add_like_terms(terms)
}

fn term_product(a: Term, b: Term, edit budget: Budget) -> Term {
  budget.spend(cost_of(a) + cost_of(b))
  var unmerged = a.factors + b.factors, factors = List<Factor>()
  unmerged.sort_with((x, y) => form.compare_unknowns(x, y) < 0)
  for factor in take unmerged {
    if edit factors.last() is some(last) and form.compare_unknowns(last, factor) == 0 {
      total = last.exponent.checked_add(factor.exponent) else fail GaveUp {}
      last.exponent = Exponent.of(total) else fail GaveUp {}
    } else {
      factors.push(factor)
    }
  }

  factors.retain(factor => factor.exponent != 0)
  Term { coefficient: a.coefficient.times(b.coefficient), factors }
}

// Long coefficients count too, or they could grow without limit.
fn cost_of(term: Term) -> Int {
  number = term.coefficient
  term.factors.size
    + max(number.numerator.magnitude.limbs.size, number.denominator.magnitude.limbs.size)
}
