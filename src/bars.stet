// Resolves absolute values, by dropping the bars wherever a sign is known. It takes three steps:
//
// 1. `absolute` looks for the sign of the whole sum. If it finds one, that's all.
// 2. `settled_abs` takes the sum's factors, and leaves bars only around those whose signs aren't
//    known. That's the answer, unless the bars are then raised to a power.
// 3. They may yet be, so the numbers have to stay inside the sums. `unsettled_abs_of_sum` and
//    `unsettled_abs_of_product` try the forms that keep them, for one that settles to that answer.
//
// Those steps put bars on a term in three ways: `abs_as_whole`, `abs_by_known_factors` and
// `abs_by_each_factor`. Bars that are left on a kept sum are rechecked, with that sum alone.

part of knowledge

// Returns a sum's absolute value, with bars only around the factors whose signs aren't known.
// Neither the sum nor the result has to be settled.
// allow(may-not-terminate): it only goes into the sum's own kept sums.
pub fn Knowledge.absolute(self, written: [Term], limits: Limits) -> List<Term> fails Problem {
  claim if succeeds {
    every point: Point {
      if @holds_at(point) {
        sum_at(written, point).abs().is_kept_by(sum_at(result, point))
      }
    }
  }

  claim if fails problem { problem.is_a_limit() }

  Survey { sum, whole, signs } = @survey(written, limits)
  inner = unsettled(written, sum, limits)
  if signs.is_one_sided() {
    return if signs.negative { form.negated(inner) } else { inner }
  }

  // These bars may be raised to a power, so the numbers stay inside them for now.
  resolved = @settled_abs(whole, limits)
  if sum.size > 1 and not whole.coefficient.abs().is_one() {
    return [@unsettled_abs_of_sum(kept_whole(sum, whole), resolved, limits)]
  }

  product = if sum.size > 1 { whole } else { as_term(inner, limits) }
  [@unsettled_abs_of_product(product, resolved, limits)]
}

// Looks for a sum's sign in all the ways that `absolute` does. It's slower than signs_of_sum.
pub fn Knowledge.best_signs(self, written: [Term], limits: Limits) -> Signs {
  claim every point: Point { @vouches_for(result, sum_at(written, point), point) }

  // This only fails on a limit, which the formula itself needn't have reached.
  @searched_signs(written, limits) catch _ { unknown }
}

fn Knowledge.searched_signs(self, written: [Term], limits: Limits) -> Signs {
  claim if succeeds {
    every point: Point { @vouches_for(result, sum_at(written, point), point) }
  }

  Survey { whole, signs, .. } = @survey(written, limits)
  if signs.is_one_sided() or (whole.factors.size < 2 and not whole.has_kept_sum()) { return signs }

  // The bars may still go one factor at a time.
  resolved = @settled_abs(whole, limits)
  spec factored = whole
  plain = cancel(whole, limits)
  prove every point: Point {
    if @holds_at(point) and factored.at(point).is_defined() {
      resolved.at(point).sign() >= 0
        and plain.at(point) == factored.at(point)
        and plain.at(point).negated().sign() == -factored.at(point).sign()
    }
  } by {
    value.sign_of_product(value.minus_one(), factored.at(point))
  }

  if resolved == plain { return Signs { ..signs, negative: false } }
  if resolved == plain.negated() { Signs { ..signs, positive: false } } else { signs }
}

// A sum once it's tidy, the same as a single term, and the signs that it may have.
type Survey { sum: List<Term>, whole: Term, signs: Signs }

// Both `absolute` and `best_signs` start here, since an argument of a min or a max has to go
// wherever the bars around its difference from another would.
fn Knowledge.survey(self, written: [Term], limits: Limits) -> Survey {
  claim if succeeds {
    form.keeps_value(written, result.sum) and form.keeps_value(result.sum, [result.whole])
  }

  claim if succeeds {
    every point: Point { @vouches_for(result.signs, sum_at(written, point), point) }
  }

  claim if fails problem { problem.is_a_limit() }

  // Each form can show a sign that the others hide, as a sum of squares does until it's expanded.
  unshortened = settled_sum(written, limits)
  sum = shorten(unshortened, limits)
  whole = as_term(sum, limits)
  of_sums = @signs_of_sum(unshortened).intersection(@signs_of_sum(sum))
  signs = of_sums.intersection(@signs_of_term(whole))
  Survey { sum, whole, signs }
}

// The absolute value, with the numbers out of its small powers. It cancels again, since factors
// that have lost their bars may share one that the term didn't show.
fn Knowledge.settled_abs(self, term: Term, limits: Limits) -> Term {
  claim if succeeds { @is_absolute_of(result, term) }
  claim if fails problem { problem.is_a_limit() }

  cancel(@abs_by_known_factors(settled(term, limits), limits), limits)
}

// Takes the factors whose signs are known as one product, and the open ones as another.
fn Knowledge.abs_by_known_factors(self, whole: Term, limits: Limits) -> Term {
  claim if succeeds {
    every point: Point {
      if @holds_at(point) { whole.at(point).abs().is_kept_by(result.at(point)) }
    }
  }

  claim if fails problem { problem.is_a_limit() }

  spec unsplit = whole
  var known = Term { coefficient: whole.coefficient }, open = Term {}
  for at, factor in whole.factors {
    invariant is_permutation(known.factors + open.factors, unsplit.factors[..at])

    edit part = if @signs_of_base(factor.base).is_one_sided() { known } else { open }
    part.factors.push(factor)
  }

  // The open factors may still have a known product, as x and y do if x*y > 0.
  proof bars_shared_out(unsplit, known, open)
  barred = form.multiply([@abs_as_whole(known), @abs_as_whole(open)])
  @with_bars_rechecked(barred, Set(), limits)
}

// If the whole term's sign isn't known, every factor gets bars.
fn Knowledge.abs_as_whole(self, term: Term) -> Term {
  claim if succeeds {
    every point: Point {
      if @holds_at(point) { term.at(point).abs().is_kept_by(result.at(point)) }
    }
  }

  claim if fails problem { problem.is_a_limit() }

  signs = @signs_of_term(term)
  if not signs.is_one_sided() { return term.abs() }
  if signs.negative { term.negated() } else { term }
}

// Returns `resolved`, which is the settled absolute value of a kept sum, with its number inside.
//
// A kept sum's sign may be known while those of its factors aren't. Then it keeps its bars until
// with_large_powers_rechecked sees that it stays whole.
fn Knowledge.unsettled_abs_of_sum(self, kept: Term, resolved: Term, limits: Limits) -> Term {
  claim if succeeds {
    every point: Point {
      if @holds_at(point) and resolved.at(point) == kept.at(point).abs() {
        resolved.at(point).is_kept_by(result.at(point))
      }
    }
  }

  claim if fails problem { problem.is_a_limit() }

  signed = @abs_as_whole(kept)
  if cancel(signed, limits) == resolved { return signed }
  barred = kept.abs()
  if barred != signed and cancel(barred, limits) == resolved { return barred }
  with_number_inside(resolved, resolved.coefficient, limits)
}

// The same, for a term that may have kept sums among its factors.
fn Knowledge.unsettled_abs_of_product(self, term: Term, resolved: Term, limits: Limits) -> Term {
  claim if succeeds {
    every point: Point {
      if @holds_at(point) and resolved.at(point) == term.at(point).abs() {
        resolved.at(point).is_kept_by(result.at(point))
      }
    }
  }

  claim if fails problem { problem.is_a_limit() }

  if not term.has_kept_sum() { return resolved }
  together = @abs_by_known_factors(term, limits)
  if cancel(together, limits) == resolved { return together }
  apart = @abs_by_each_factor(term, limits)
  if cancel(apart, limits) == resolved { return apart }

  // If there's no place for the numbers, keeping them in matters more than the form does.
  with_new_number_inside(resolved, term, limits) else together
}

// Takes the factors one at a time, so what's only known of a product goes unused.
// allow(may-not-terminate): it only goes into the factors of the term's own kept sums.
fn Knowledge.abs_by_each_factor(self, term: Term, limits: Limits) -> Term {
  claim if succeeds { @is_absolute_of(result, term) }
  claim if fails problem { problem.is_a_limit() }

  small = Set.of(small_kept_sums(term))
  parts = term.factors.map(factor => @abs_of_factor(factor, small.has(factor.base), limits))
  proof each_made_absolute(self, term, parts)
  rebuilt(Term { coefficient: term.coefficient.abs() }, parts)
}

fn Knowledge.abs_of_factor(self, factor: Factor, is_small: Bool, limits: Limits) -> Term {
  claim if succeeds { @is_absolute_of_factor(result, factor) }
  claim if fails problem { problem.is_a_limit() }

  if not is_small {
    return @abs_by_known_factors(Term { factors: [factor] }, limits)
  }

  kept = Term.of(factor.base)
  resolved = cancel(@abs_by_each_factor(settled(kept, limits), limits), limits)
  barred = @unsettled_abs_of_sum(kept, resolved, limits)
  if barred.coefficient.is_zero() { return Term { factors: [factor] }.abs() }
  prove every point: Point {
    if @holds_at(point) { factor.base.at(point).abs().is_kept_by(barred.at(point)) }
  }

  prove every point: Point {
    factor.at(point).abs() == factor.base.at(point).abs().power(factor.exponent)
  } by {
    value.power_of_abs(factor.base.at(point), factor.exponent)
    value.sign_of_product(value.minus_one(), factor.base.at(point).power(factor.exponent))
  }

  barred.power(factor.exponent, limits)
}

// Drops the needless bars around each sum whose power is large enough for it to stay whole.
pub fn Knowledge.with_large_powers_rechecked(self, take term: Term, limits: Limits) -> Term
    fails Problem {
  claim if succeeds { @keeps_value(term, result) }
  claim if fails problem { problem.is_a_limit() }

  // A multiple of a group has just that one factor, so it never keeps bars that it doesn't need.
  if not term.factors.any(
    factor => factor.is_absolute and factor.base is :kept(_, content) and not content.is_multiple
  ) {
    return term
  }

  @with_bars_rechecked(term, Set.of(small_kept_sums(term)), limits)
}

// Drops the needless bars around the term's kept sums, apart from those that are skipped.
fn Knowledge.with_bars_rechecked(self, barred: Term, skipped: Set<Base>, limits: Limits) -> Term {
  claim if succeeds { @keeps_value(barred, result) }
  claim if fails problem { problem.is_a_limit() }

  if not barred.has_kept_sum() { return barred }
  parts = barred.factors.map(factor => @rechecked_factor(factor, skipped, limits))
  proof each_factor_kept(self, barred, parts)
  rebuilt(barred, parts)
}

// A kept sum can show more of its sign when it's taken alone, as it would be by a second call.
fn Knowledge.rechecked_factor(self, factor: Factor, skipped: Set<Base>, limits: Limits) -> Term {
  claim if succeeds { @keeps_factor(factor, result) }
  claim if fails problem { problem.is_a_limit() }

  unchanged = Term { factors: [factor] }
  if not factor.is_absolute or factor.base is not :kept(_, _) { return unchanged }
  if skipped.has(factor.base) { return unchanged }
  resolved = as_kept_term(@absolute(factor.base.terms(), limits), limits)
  if resolved.coefficient.is_zero() { return unchanged }
  resolved.power(factor.exponent, limits)
}
