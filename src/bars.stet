// Keeps the numbers inside the sums that bars hold, since the bars may yet be raised to a power.
//
// If they aren't, the answer is the resolved one, which has each factor of each sum by itself. So
// the forms that keep the numbers are tried in turn, for one that settles to just that.

part of knowledge

// Wherever the knowledge holds, the first term is the absolute value of the second.
spec fn Knowledge.is_absolute_of(self, barred: Term, term: Term) -> Bool {
  every point: Point {
    if @holds_at(point) { term.at(point).abs().is_kept_by(barred.at(point)) }
  }
}

pub spec fn Knowledge.keeps_value(self, before: Term, after: Term) -> Bool {
  every point: Point {
    if @holds_at(point) { before.at(point).is_kept_by(after.at(point)) }
  }
}

// Factors that have lost their bars may share one that the term didn't show.
fn Knowledge.resolved_bars(self, term: Term, limits: Limits) -> Term {
  claim if succeeds { @is_absolute_of(result, term) }
  claim if fails problem { problem.is_a_limit() }

  cancel(@with_bars(settled(term, limits), limits), limits)
}

// A kept sum's sign may be known while those of its factors aren't. Then it keeps its bars until
// with_large_powers_resolved sees that it stays whole.
fn Knowledge.sum_in_bars(self, kept: Term, resolved: Term, limits: Limits) -> Term {
  claim if succeeds {
    every point: Point {
      if @holds_at(point) and resolved.at(point) == kept.at(point).abs() {
        resolved.at(point).is_kept_by(result.at(point))
      }
    }
  }

  claim if fails problem { problem.is_a_limit() }

  signed = @absolute_term(kept)
  if cancel(signed, limits) == resolved { return signed }
  barred = kept.abs()
  if barred != signed and cancel(barred, limits) == resolved { return barred }
  with_number_inside(resolved, resolved.coefficient, limits)
}

fn Knowledge.product_in_bars(self, term: Term, resolved: Term, limits: Limits) -> Term {
  claim if succeeds {
    every point: Point {
      if @holds_at(point) and resolved.at(point) == term.at(point).abs() {
        resolved.at(point).is_kept_by(result.at(point))
      }
    }
  }

  claim if fails problem { problem.is_a_limit() }

  if not term.has_kept_sum() { return resolved }
  together = @with_bars(term, limits)
  if cancel(together, limits) == resolved { return together }
  apart = @each_in_bars(term, limits)
  if cancel(apart, limits) == resolved { return apart }

  // If there's no place for the numbers, keeping them in matters more than the form does.
  with_new_number_inside(resolved, term, limits) else together
}

// Takes the factors one at a time, so what's only known of a product goes unused.
// allow(may-not-terminate): it only goes into the factors of the term's own kept sums.
fn Knowledge.each_in_bars(self, term: Term, limits: Limits) -> Term {
  claim if succeeds { @is_absolute_of(result, term) }
  claim if fails problem { problem.is_a_limit() }

  small = Set.of(small_kept_sums(term))
  var parts = List<Term>()
  for at, factor in term.factors {
    invariant parts.size == at
    invariant every point: Point {
      if @holds_at(point) {
        every done in 0..at {
          term.factors[done].at(point).abs().is_kept_by(parts[done].at(point))
        }
      }
    }

    parts.push(@factor_in_bars(factor, small.has(factor.base), limits))
  }

  prove every point: Point {
    if @holds_at(point) {
      term.at(point)
        .abs()
        .is_kept_by(term.coefficient.value().abs().times(form.product_at(parts, point)))
    }
  } by {
    each_made_absolute(term, parts, point)
  }

  rebuilt(Term { coefficient: term.coefficient.abs() }, parts)
}

fn Knowledge.factor_in_bars(self, factor: Factor, is_small: Bool, limits: Limits) -> Term {
  claim if succeeds {
    every point: Point {
      if @holds_at(point) { factor.at(point).abs().is_kept_by(result.at(point)) }
    }
  }

  claim if fails problem { problem.is_a_limit() }

  if not is_small { return @with_bars(Term { factors: [factor] }, limits) }
  kept = Term.of(factor.base)
  resolved = cancel(@each_in_bars(settled(kept, limits), limits), limits)
  barred = @sum_in_bars(kept, resolved, limits)
  if barred.coefficient.is_zero() { return Term { factors: [factor] }.abs() }
  prove every point: Point {
    if @holds_at(point) { factor.base.at(point).abs().is_kept_by(barred.at(point)) }
  }

  prove every point: Point {
    factor.at(point).abs() == factor.base.at(point).abs().power(factor.exponent)
  } by {
    value.power_of_abs(factor.base.at(point), factor.exponent)
    value.sign_of_product(value.minus_one(), factor.base.at(point).power(factor.exponent))
  }

  barred.power(factor.exponent, limits)
}

// Drops the needless bars around each sum whose power is large enough for it to stay whole.
pub fn Knowledge.with_large_powers_resolved(self, take term: Term, limits: Limits) -> Term
    fails Problem {
  claim if succeeds { @keeps_value(term, result) }
  claim if fails problem { problem.is_a_limit() }

  // A multiple of a group has just that one factor, so it never keeps bars that it doesn't need.
  if not term.factors.any(
    factor => factor.is_absolute and factor.base is :kept(_, content) and not content.is_multiple
  ) {
    return term
  }

  @with_kept_sums_resolved(term, Set.of(small_kept_sums(term)), limits)
}
