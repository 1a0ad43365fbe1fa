// Why taking out common factors, canceling and shortening keep a value.

part of rewriting

pub proof fn each_term_kept(before: [Term], after: [Term]) {
  require before.size == after.size
  require every at in 0..before.size {
    every point: Point { before[at].at(point).is_kept_by(after[at].at(point)) }
  }

  claim keeps_value(before, after)

  prove every point: Point { sum_at(before, point).is_kept_by(sum_at(after, point)) } by {
    value.each_kept(before.map(term => term.at(point)), after.map(term => term.at(point)))
  }
}

proof fn moved_outside(outside: Term, common: Term, sum: [Term]) {
  claim every point: Point {
    outside.at(point).times(common.at(point).times(sum_at(sum, point)))
      == outside.at(point).times(common.at(point)).times(sum_at(sum, point))
  } by {
    value.times_associates(outside.at(point), common.at(point), sum_at(sum, point))
  }
}

// The term with another exponent on one factor.
spec fn with_exponent(term: Term, at: Int, exponent: Exponent) -> Term {
  require 0 <= at < term.factors.size

  Term { ..term, factors: term.factors.with_item_at(at, Factor { ..term.factors[at], exponent }) }
}

// Part of a power, or all of it, can be split off, since it divides by nothing new.
proof fn power_split_off(term: Term, at: Int, part: Factor, point: Point) {
  require 0 <= at < term.factors.size

  spec whole = term.factors[at]

  require part.base == whole.base, part.is_absolute == whole.is_absolute
  require 0 < part.exponent < whole.exponent
    or whole.exponent < part.exponent < 0
    or part.exponent == whole.exponent

  spec rest = with_exponent(term, at, whole.exponent - part.exponent)
  claim term.at(point).is_kept_by(rest.at(point).times(part.at(point)))

  form.exponent_changed(rest.factors, at, part, term.factors)
  value.times_associates(term.coefficient.value(), factors_at(rest.factors, point), part.at(point))
  if term.at(point).is_defined() { prove whole.at(point).is_defined() }
}

proof fn shared_factor_taken(term: Term, at: Int, shared: [Factor], done: Int) {
  require 0 <= at < term.factors.size, 0 <= done < shared.size

  spec whole = term.factors[at]
  spec part = shared[done]

  require part.base == whole.base,
    part.is_absolute == whole.is_absolute,
    0 < part.exponent <= whole.exponent

  spec rest = with_exponent(term, at, whole.exponent - part.exponent)
  claim every point: Point {
    term.at(point)
      .times(factors_at(shared[..done], point))
      .is_kept_by(rest.at(point).times(factors_at(shared[..done + 1], point)))
  } by {
    power_split_off(term, at, part, point)
    form.next_factor(shared, done)
    value.times_associates(rest.at(point), part.at(point), factors_at(shared[..done], point))
  }
}

spec fn is_divided(term: Term, inverse: Term, shared: [Factor], part: Term) -> Bool {
  every point: Point {
    term.at(point)
      .times(inverse.at(point))
      .is_kept_by(part.at(point).times(factors_at(shared, point)))
  }
}

proof fn scaled_first(term: Term, inverse: Term, shared: [Factor]) {
  claim every point: Point {
    term.at(point).times(factors_at(shared, point)).times(inverse.at(point))
      == term.at(point).times(inverse.at(point)).times(factors_at(shared, point))
  }
}

proof fn terms_divided(sum: [Term], parts: [Term], scale: Term, inverse: Term, shared: [Factor]) {
  require sum.size > 0, sum.size == parts.size, is_safe_divisor(scale, sum)
  require every point: Point { scale.at(point).power(-1).is_kept_by(inverse.at(point)) }
  require every at in 0..sum.size { is_divided(sum[at], inverse, shared, parts[at]) }
  claim every point: Point {
    sum_at(sum, point)
      .is_kept_by(scale.at(point).times(factors_at(shared, point)).times(sum_at(parts, point)))
  } by {
    if sum_at(sum, point).is_defined() {
      common = scale.at(point).times(factors_at(shared, point))
      value.inverse_is_power(scale.at(point))
      value.inverse_cancels(scale.at(point))
      prove every at in 0..sum.size { sum[at].at(point) == common.times(parts[at].at(point)) } by {
        value.times_associates(scale.at(point), inverse.at(point), sum[at].at(point))
        value.times_associates(scale.at(point), factors_at(shared, point), parts[at].at(point))
      }

      prove sum[0].at(point).is_defined()
      form.terms_scaled(parts, sum, common, point)
    }
  }
}

// The rest differs from the term only in divisors, and earlier factors, that have the exponent 0.
spec fn is_left_of(rest: Term, term: Term, done: Int) -> Bool {
  rest.factors.size == term.factors.size and every at, factor in term.factors {
    rest.factors[at] == factor
      or (rest.factors[at].exponent == 0 and (at < done or factor.exponent < 0))
  }
}

proof fn pair_taken(pieces: [Term], piece: Term, term: Term, a: Int, b: Int) {
  require 0 <= a < term.factors.size, 0 <= b < term.factors.size, a != b
  require every point: Point {
    term.factors[a].at(point).times(term.factors[b].at(point)).is_kept_by(piece.at(point))
  }

  spec rest = with_exponent(with_exponent(term, a, 0), b, 0)
  claim every point: Point {
    product_at(pieces, point)
      .times(term.at(point))
      .is_kept_by(product_at(pieces + [piece], point).times(rest.at(point)))
  } by {
    power_split_off(term, a, term.factors[a], point)
    power_split_off(with_exponent(term, a, 0), b, term.factors[b], point)
    value.times_associates(rest.at(point), term.factors[b].at(point), term.factors[a].at(point))
    value.times_associates(product_at(pieces, point), piece.at(point), rest.at(point))
  }
}

// The terms at these positions.
spec fn picked(sum: [Term], positions: [Int]) -> List<Term> {
  if sum.size == 0 { [] } else { positions.map(at => sum.get(at) else sum[0]) }
}

proof fn all_picked(sum: [Term], positions: [Int]) {
  require sum.size > 0, is_permutation(positions, range_list(0, sum.size))
  claim keeps_value(sum, picked(sum, positions))
  claim every at in positions { 0 <= at < sum.size }

  prove picked(sum, range_list(0, sum.size)) == sum

  form.terms_reordered(picked(sum, positions), sum)
}

proof fn next_set_picked(sum: [Term], sets: [List<Size>], done: Int) {
  require 0 <= done < sets.size
  claim picked(sum, sets[..done + 1].flat_map(set => set))
    == picked(sum, sets[..done].flat_map(set => set)) + picked(sum, sets[done])
}

proof fn picks_expanded(sum: [Term], expansions: [List<Term>], positions: [Size]) {
  require expansions.size == sum.size, every at in positions { at < sum.size }
  require every at, term in sum { keeps_value([term], expansions[at]) }
  decreases positions.size
  claim keeps_value(picked(sum, positions), positions.flat_map(at => expansions[at]))

  if positions.last() is some(last) {
    rest = positions[..positions.size - 1]
    picks_expanded(sum, expansions, rest)
    prove picked(sum, positions) == picked(sum, rest) + [sum[last]]
  }
}

proof fn count_is_a_sum<T: Exact>(items: [T], item: T) {
  claim items.count_of(item) == items.sum(other => Int(identical(other, item)))
}

proof fn counted_by_set<T: Exact>(sets: [List<T>], item: T) {
  claim sets.flat_map(set => set).count_of(item)
    == sets.sum(set => set.sum(other => Int(identical(other, item))))
}

proof fn groups_are_complete<T, K: Key>(items: [T], key: fn(T) -> K, groups: Map<K, List<T>>) {
  require every item in items { groups.has(key(item)) }
  require every name, group in groups { identical(group, items.filter(item => key(item) == name)) }

  spec sets = groups.entry_list().map(entry => entry.value)
  spec joined = sets.flat_map(set => set)
  claim is_permutation(joined, items)

  prove every item in joined + items { joined.count_of(item) == items.count_of(item) } by {
    sum_by_groups(items, key, groups, other => Int(identical(other, item)))
    counted_by_set(sets, item)
    count_is_a_sum(items, item)
  }
}
