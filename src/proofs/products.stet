// Why multiplying terms, and merging the powers of each base, keeps a value.

part of form

spec fn coefficient_of(terms: [Term]) -> Value {
  last = terms.last() else return value.one()
  coefficient_of(terms[..terms.size - 1]).times(last.coefficient.value())
}

proof fn product_by_parts(terms: [Term]) {
  decreases terms.size
  claim every point: Point {
    product_at(terms, point)
      == coefficient_of(terms).times(factors_at(terms.flat_map(term => term.factors), point))
  } by {
    if terms.last() is some(last) {
      rest = terms[..terms.size - 1]
      product_by_parts(rest)
      prove terms == rest + [last]
      terms_joined(rest, [last], point)
      factors_joined(rest.flat_map(term => term.factors), last.factors, point)
      value.times_regroups(
        coefficient_of(rest),
        factors_at(rest.flat_map(term => term.factors), point),
        last.coefficient.value(),
        factors_at(last.factors, point),
      )
    }
  }
}

// A power of the base, times the base's sign if `is_flipped`.
spec fn signed_power(base: Value, exponent: Int, is_flipped: Bool) -> Value {
  if is_flipped and base.sign() < 0 { base.power(exponent).negated() } else { base.power(exponent) }
}

proof fn signed_powers_multiply(base: Value, m: Int, a: Bool, n: Int, b: Bool) {
  claim signed_power(base, m, a)
    .times(signed_power(base, n, b))
    .is_kept_by(signed_power(base, m + n, a != b))

  x = base.power(m)
  y = base.power(n)
  value.exponents_add(base, m, n)
  value.negation_cancels(x.times(y))
  value.times_associates(value.minus_one(), y, x)
  value.times_associates(value.minus_one(), x, y.negated())
}

spec fn flips_sign(factor: Factor) -> Bool { factor.is_absolute and factor.exponent % 2 != 0 }

proof fn factor_is_signed_power(factor: Factor, point: Point) {
  claim factor.at(point) == signed_power(factor.base.at(point), factor.exponent, flips_sign(factor))

  value.power_of_abs(factor.base.at(point), factor.exponent)
}

proof fn powers_merged_at(powers: [Factor], base: Base, point: Point) {
  spec exponent = powers.sum(power => power.exponent)
  spec flips = powers.count(power => flips_sign(power))

  require base.at(point).is_defined(), every power in powers { power.base == base }
  decreases powers.size

  claim factors_at(powers, point).is_kept_by(signed_power(base.at(point), exponent, flips % 2 == 1))
  claim if factors_at(powers, point).is_defined() and base.at(point) == value.zero() {
    exponent >= flips
  }

  if powers.last() is some(last) {
    rest = powers[..powers.size - 1]
    powers_merged_at(rest, base, point)
    prove powers == rest + [last]
    factor_is_signed_power(last, point)
    signed_powers_multiply(
      base.at(point),
      rest.sum(power => power.exponent),
      rest.count(power => flips_sign(power)) % 2 == 1,
      last.exponent,
      flips_sign(last),
    )
  }
}

proof fn powers_merged(powers: [Factor], base: Base) {
  spec exponent = powers.sum(power => power.exponent)
  spec is_flipped = powers.count(power => flips_sign(power)) % 2 == 1

  require powers.size > 0, every power in powers { power.base == base }

  claim every point: Point {
    if factors_at(powers, point).is_defined() {
      factors_at(powers, point) == signed_power(base.at(point), exponent, is_flipped)
        and (base.at(point) != value.zero() or not is_flipped or exponent > 0)
        and (exponent % 2 == 0
          or base.at(point).abs().power(exponent) == signed_power(base.at(point), exponent, true))
    }
  } by {
    value.power_of_abs(base.at(point), exponent)
    if base.at(point).is_defined() { powers_merged_at(powers, base, point) }
  }
}

proof fn pair_is_signed_power(pair: [Factor], base: Base, exponent: Int) {
  require pair.size == 2, pair[0].base == base, pair[1].base == base
  require not pair[0].is_absolute,
    flips_sign(pair[1]),
    pair[0].exponent + pair[1].exponent == exponent
  claim every point: Point {
    factors_at(pair, point).is_kept_by(signed_power(base.at(point), exponent, true))
  } by {
    factor_is_signed_power(pair[1], point)
    signed_powers_multiply(base.at(point), pair[0].exponent, false, pair[1].exponent, true)
  }
}

proof fn factors_raised(term: Term, exponent: Int, raised: [Factor]) {
  require raised.size == term.factors.size
  require every at, factor in term.factors {
    raised[at].base == factor.base
      and raised[at].is_absolute == factor.is_absolute
      and raised[at].exponent == factor.exponent * exponent
  }

  claim every point: Point {
    term.at(point)
      .power(exponent)
      .is_kept_by(term.coefficient.value().power(exponent).times(factors_at(raised, point)))
  } by {
    prove every at, factor in term.factors {
      factor.at(point).power(exponent).is_kept_by(raised[at].at(point))
    } by {
      value.exponents_multiply(factor.base.at(point), factor.exponent, exponent)
      value.exponents_multiply(factor.base.at(point).abs(), factor.exponent, exponent)
    }

    value.each_raised(
      term.factors.map(factor => factor.at(point)),
      raised.map(factor => factor.at(point)),
      exponent,
    )
    value.power_of_times(term.coefficient.value(), factors_at(term.factors, point), exponent)
  }
}

proof fn factors_made_absolute(term: Term, barred: [Factor]) {
  require barred == term.factors.map(factor => Factor { ..factor, is_absolute: true })
  claim every point: Point {
    term.at(point).abs() == term.coefficient.value().abs().times(factors_at(barred, point))
  } by {
    prove every at, factor in term.factors { barred[at].at(point) == factor.at(point).abs() } by {
      value.power_of_abs(factor.base.at(point), factor.exponent)
      value.sign_of_product(value.minus_one(), factor.base.at(point).power(factor.exponent))
    }

    value.each_absolute(
      term.factors.map(factor => factor.at(point)),
      barred.map(factor => factor.at(point)),
    )
    value.abs_of_product(term.coefficient.value(), factors_at(term.factors, point))
  }
}

pub proof fn next_factor(factors: [Factor], at: Int) {
  require 0 <= at < factors.size
  claim every point: Point {
    factors_at(factors[..at + 1], point)
      == factors_at(factors[..at], point).times(factors[at].at(point))
  } by {
    prove factors[..at + 1] == factors[..at] + [factors[at]]
  }
}

pub proof fn factors_shared_out(term: Term, a: [Factor], b: [Factor]) {
  require is_permutation(a + b, term.factors)
  claim every point: Point {
    term.at(point)
      == term.coefficient.value().times(factors_at(a, point)).times(factors_at(b, point))
  } by {
    factors_reordered(a + b, term.factors)
    value.times_associates(term.coefficient.value(), factors_at(a, point), factors_at(b, point))
  }
}

proof fn factor_taken_out(factors: [Factor], at: Int, point: Point) {
  require 0 <= at < factors.size
  claim factors_at(factors, point)
    == factors_at(factors.without(at), point).times(factors[at].at(point))

  value.taken_out(factors.map(factor => factor.at(point)), at)
  prove factors.map(factor => factor.at(point)).without(at)
    == factors.without(at).map(factor => factor.at(point))
}

// Adding to a factor's exponent multiplies by that power.
pub proof fn exponent_changed(before: [Factor], at: Int, extra: Factor, after: [Factor]) {
  require 0 <= at < before.size, after.size == before.size
  require every other in 0..before.size { other == at or after[other] == before[other] }
  require before[at].base == extra.base, before[at].is_absolute == extra.is_absolute
  require after[at].base == extra.base, after[at].is_absolute == extra.is_absolute
  require after[at].exponent == before[at].exponent + extra.exponent
  claim every point: Point {
    factors_at(before, point).times(extra.at(point)).is_kept_by(factors_at(after, point))
  } by {
    prove after.without(at) == before.without(at)
    factor_taken_out(before, at, point)
    factor_taken_out(after, at, point)
    value.exponents_add(extra.base.at(point), before[at].exponent, extra.exponent)
    value.exponents_add(extra.base.at(point).abs(), before[at].exponent, extra.exponent)
    value.times_associates(
      factors_at(before.without(at), point),
      before[at].at(point),
      extra.at(point),
    )
  }
}
