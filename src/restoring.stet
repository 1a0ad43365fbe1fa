// Puts numbers back inside a term's parentheses. A sum has to be settled to be tidied, but if it
// comes to one term, that may yet be multiplied or raised to a power.

part of rewriting

// Takes a sum as it was written and as it's been tidied. If that's one term, its numbers are put
// back inside its parentheses, since it may yet be multiplied or raised to a power.
pub fn unsettled(written: [Term], take sum: List<Term>, limits: Limits) -> List<Term>
    fails Problem {
  proved require keeps_value(written, sum)
  claim if succeeds { keeps_value(written, result) }
  claim if fails problem { problem.is_a_limit() }

  [only] = sum else return sum
  var term = if written is [first] { first } else { with_sum_kept(only, limits) }
  if not term.has_kept_sum() { return sum }
  while cancel_round(term, limits) is some(lower) { term = lower }

  // A kept sum may have canceled once it was cleared, and then only its number can go back. But a
  // square or a cube waits to be canceled, since it may yet be part of a higher power.
  tidy = settled(term, limits)
  if tidy == only or (cancel_round(tidy, limits) is none and cancel(tidy, limits) == only) {
    [term]
  } else {
    [with_new_number_inside(only, term, limits) else only]
  }
}

// A sum that has become one term is a product, unless it has a group that isn't a higher power.
fn with_sum_kept(take term: Term, limits: Limits) -> Term {
  claim if succeeds { keeps_value([term], [result]) }
  claim if fails problem { problem.is_a_limit() }

  if not term.factors.any(is_plain_group) { return term }
  with_number_inside(term, term.coefficient, limits)
}

fn is_plain_group(factor: Factor) -> Bool {
  factor.base is :group(_, _) and factor.exponent.abs() == 1
}

// Moves into a group the number that the term has gained since an earlier form of it. Returns none
// if no group takes it, or if that makes a long number.
pub fn with_new_number_inside(term: Term, earlier: Term, limits: Limits) -> Term? fails Problem {
  claim if succeeds and result is some(moved) { keeps_value([term], [moved]) }
  claim if fails problem { problem.is_a_limit() }

  moved = with_number_inside(term, try term.coefficient.over(earlier.coefficient), limits)
  if moved.coefficient.abs() != earlier.coefficient.abs() { return none }
  if has_longer_number([moved], [earlier]) { none } else { moved }
}

// Moves this part of a term's number into its last group that isn't a higher power, or else into
// one power of its last group. For example, x*|y + 1|/2 becomes x*|y/2 + 1/2|.
pub fn with_number_inside(take term: Term, part: Fraction, limits: Limits) -> Term fails Problem {
  claim if succeeds { keeps_value([term], [result]) }
  claim if fails problem { problem.is_a_limit() }

  size = part.abs()
  if size.is_one() or size.is_zero() { return term }
  at = term.factors.find_last_where(is_plain_group)
    else term.factors.find_last_where(factor => factor.base is :group(_, _))
    else return term
  last = Factor { ..term.factors[at], exponent: term.factors[at].exponent.sign() }
  number = if last.exponent > 0 { size } else { reciprocal(size) }
  sum = tidy_sum(form.scaled(last.base.terms(), number), limits)
  inverse = reciprocal(number)
  proof scaled_back(inverse.value(), number.value())
  multiple = as_kept_term(sum, limits).scaled(inverse)
  if multiple.coefficient.is_zero() { return term }
  prove stands_for(multiple, last.base)
  piece = with_base(last, multiple)
  prove every point: Point { last.at(point).is_kept_by(piece.at(point)) }
  term.factors[at].exponent -= last.exponent
  prove every point: Point {
    (old term).at(point).is_kept_by(term.at(point).times(last.at(point)))
  } by {
    power_split_off(old term, at, last, point)
  }

  multiply([term, piece])
}
