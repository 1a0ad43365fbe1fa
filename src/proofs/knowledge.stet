// Why no sign that can occur is left out.

part of knowledge

proof fn next_term_sorted(sum: [Term], at: Int, varying: [Term], constant: Value) {
  require 0 <= at < sum.size
  require every point: Point {
    sum_at(sum[..at], point) == sum_at(varying, point).plus(constant)
  }

  claim every point: Point {
    sum_at(sum[..at + 1], point) == sum_at(varying, point).plus(constant.plus(sum[at].at(point)))
      and sum_at(sum[..at + 1], point) == sum_at(varying + [sum[at]], point).plus(constant)
  } by {
    form.next_term(sum, at)
    value.plus_associates(sum_at(varying, point), constant, sum[at].at(point))
  }
}

proof fn scale_taken_out(varying: [Term], constant: Value, scale: Value) {
  require scale.is_nonzero()
  claim every point: Point {
    sum_at(varying, point).plus(constant) == scale.times(
      scale.inverse().times(sum_at(varying, point)).plus(scale.inverse().times(constant))
    )
  } by {
    value.times_distributes(scale.inverse(), sum_at(varying, point), constant)
    value.times_associates(scale, scale.inverse(), sum_at(varying, point).plus(constant))
    value.inverse_cancels(scale)
  }
}

proof fn next_term_signed(sum: [Term], at: Int, before: Signs, of_term: Signs) {
  require 0 <= at < sum.size
  claim every point: Point {
    if before.include(sum_at(sum[..at], point)) and of_term.include(sum[at].at(point)) {
      before.plus(of_term).include(sum_at(sum[..at + 1], point))
    }
  } by {
    form.next_term(sum, at)
    no_value_is_missed(before, of_term, sum_at(sum[..at], point), sum[at].at(point))
  }
}

proof fn offset_changed(shape: [Term], bound: Bound, offset: Value, shift: Signs) {
  spec before = bound.offset.value()

  require shift.include(offset.plus(before.negated()))

  claim every point: Point {
    if bound.signs.include(sum_at(shape, point).plus(before)) {
      bound.signs.plus(shift).include(sum_at(shape, point).plus(offset))
    }
  } by {
    value.negation_cancels(before)
    value.plus_associates(before, before.negated(), offset)
    no_value_is_missed(
      bound.signs,
      shift,
      sum_at(shape, point).plus(before),
      offset.plus(before.negated()),
    )
  }
}

// The product of the bases whose signs aren't hidden.
spec fn signed_product(factors: [Factor], point: Point) -> Value {
  last = factors.last() else return value.one()
  earlier = signed_product(factors[..factors.size - 1], point)
  if hides_sign(last) { earlier } else { earlier.times(last.base.at(point)) }
}

spec fn has_hidden_zero(factors: [Factor], point: Point) -> Bool {
  any factor in factors { hides_sign(factor) and factor.at(point) == value.zero() }
}

proof fn signed_factors_multiply(factors: [Factor]) {
  spec signed = factors.filter(factor => not hides_sign(factor)).map(factor => factor.unknown())

  decreases factors.size

  claim every point: Point { factors_at(signed, point) == signed_product(factors, point) }

  if factors.last() is some(last) {
    rest = factors[..factors.size - 1]
    signed_factors_multiply(rest)
  }
}

proof fn sign_of_factors(factors: [Factor], point: Point) {
  require factors_at(factors, point).is_defined()
  decreases factors.size
  claim signed_product(factors, point).is_defined()
  claim factors_at(factors, point).sign()
    == if has_hidden_zero(factors, point) { 0 } else { signed_product(factors, point).sign() }

  if factors.last() is some(last) {
    rest = factors[..factors.size - 1]
    sign_of_factors(rest, point)
    sign_of_factor(last, point)
    value.zero_by_top(last.at(point))
    value.sign_of_product(factors_at(rest, point), last.at(point))
  }
}

proof fn sign_of_factor(factor: Factor, point: Point) {
  spec base = factor.base.at(point)

  require factor.at(point).is_defined()

  claim base.is_defined()
  claim if hides_sign(factor) {
    factor.at(point).sign() >= 0
  } else {
    factor.at(point).sign() == base.sign()
  }

  claim (factor.at(point) == value.zero()) == (base.sign() == 0 and factor.exponent != 0)
  claim factor.exponent >= 0 or base.sign() != 0

  value.sign_of_product(value.minus_one(), base)
  value.sign_of_power(base, factor.exponent)
}

proof fn sign_by_parts(term: Term) {
  claim every point: Point {
    if term.at(point).is_defined() {
      signed_product(term.factors, point).is_defined()
        and term.at(point).sign()
          == if has_hidden_zero(term.factors, point) {
            0
          } else {
            term.coefficient.value().times(signed_product(term.factors, point)).sign()
          }
        and term.coefficient.value().times(signed_product(term.factors, point)).sign()
          == term.coefficient.value().sign() * signed_product(term.factors, point).sign()
    }
  } by {
    if term.at(point).is_defined() { sign_of_factors(term.factors, point) }
    value.sign_of_product(term.coefficient.value(), factors_at(term.factors, point))
  }
}

// These cover a term's first few signed bases, and its coefficient times the other factors there.
spec fn are_signs_up_to(term: Term, done: Int, signed: Signs, rest: Signs, point: Point) -> Bool {
  require 0 <= done <= term.factors.size

  signed.include(signed_product(term.factors[..done], point))
    and rest.allows(
      if has_hidden_zero(term.factors[..done], point) { 0 } else { term.coefficient.value().sign() }
    )
}

proof fn next_factor_signed(term: Term, at: Int, signed: Signs, rest: Signs, of_base: Signs) {
  require 0 <= at < term.factors.size, term.factors[at].exponent != 0

  spec factor = term.factors[at]
  claim every point: Point {
    if term.at(point).is_defined() {
      factor.base.at(point).is_defined()
        and (factor.exponent > 0 or factor.base.at(point).sign() != 0)
        and if are_signs_up_to(term, at, signed, rest, point)
            and of_base.include(factor.base.at(point)) {
              if hides_sign(factor) {
                are_signs_up_to(term, at + 1, signed, rest.times(of_base.abs()), point)
              } else {
                are_signs_up_to(term, at + 1, signed.times(of_base), rest, point)
              }
            }
    }
  } by {
    if term.at(point).is_defined() { sign_of_factor(factor, point) }
  }
}

spec fn are_opposites(sum: [Term], opposites: [Signs], point: Point) -> Bool {
  opposites.size == sum.size
    and every at in 0..sum.size { opposites[at].include(sum[at].at(point).negated()) }
}

// What's left of the sum once its first few terms have been moved, apart from the one that's kept.
spec fn unmoved(sum: [Term], kept: Int, moved: Int, point: Point) -> Value {
  require 0 <= kept < sum.size, 0 <= moved <= sum.size

  sum_at(sum[moved..], point).plus(if kept < moved { sum[kept].at(point) } else { value.zero() })
}

proof fn next_term_moved(sum: [Term], kept: Int, moved: Int, signs: Signs, opposite: Signs) {
  require 0 <= kept < sum.size, 0 <= moved < sum.size
  claim every point: Point {
    if moved == kept {
      unmoved(sum, kept, moved + 1, point) == unmoved(sum, kept, moved, point)
    } else {
      not signs.include(unmoved(sum, kept, moved, point))
        or not opposite.include(sum[moved].at(point).negated())
        or signs.plus(opposite).include(unmoved(sum, kept, moved + 1, point))
    }
  } by {
    term = sum[moved].at(point)
    stays = if kept < moved { sum[kept].at(point) } else { value.zero() }
    prove sum[moved..] == [sum[moved]] + sum[moved + 1..]
    prove sum_at([sum[moved]] + sum[moved + 1..], point)
      == term.plus(sum_at(sum[moved + 1..], point))
    value.plus_associates(term, sum_at(sum[moved + 1..], point), stays)
    value.plus_associates(unmoved(sum, kept, moved + 1, point), term, term.negated())
    value.negation_cancels(term)
    no_value_is_missed(signs, opposite, unmoved(sum, kept, moved, point), term.negated())
  }
}

proof fn offset_removed(shape: [Term], offset: Value, signs: Signs, shift: Signs) {
  require shift.include(offset.negated())
  claim every point: Point {
    if signs.include(sum_at(shape, point).plus(offset)) {
      signs.plus(shift).include(sum_at(shape, point))
    }
  } by {
    value.negation_cancels(offset)
    value.plus_associates(sum_at(shape, point), offset, offset.negated())
    no_value_is_missed(signs, shift, sum_at(shape, point).plus(offset), offset.negated())
  }
}

proof fn base_is_nonzero(term: Term, factor: Factor) {
  require term.factors.has(factor)
  claim every point: Point {
    if (factor.exponent < 0 and term.at(point).is_defined())
        or (factor.exponent > 0 and term.at(point).sign() != 0) {
      nonzero.include(factor.base.at(point))
    }
  } by {
    if term.at(point).is_defined() { sign_of_factor(factor, point) }
  }
}

proof fn signed_part_decides(term: Term, signs: Signs) {
  require not signs.zero
    or every factor in term.factors { factor.exponent <= 0 or not hides_sign(factor) }
  claim every point: Point {
    if signs.include(term.at(point)) {
      signs.include(term.coefficient.value().times(signed_product(term.factors, point)))
    }
  }

  sign_by_parts(term)
}

// If the first has a value, the second has one with the same sign.
spec fn keeps_sign(before: Value, after: Value) -> Bool {
  not before.is_defined() or (after.is_defined() and after.sign() == before.sign())
}

proof fn power_keeps_sign(factor: Factor, other: Value, point: Point) {
  spec base = factor.base.at(point)

  require keeps_sign(base, other)

  claim keeps_sign(factor.at(point), rewriting.power_of(other, factor))

  value.zero_by_top(other)
  value.sign_of_product(value.minus_one(), base)
  value.sign_of_power(base, factor.exponent)
}

proof fn product_keeps_sign(before: [Value], after: [Value]) {
  require before.size == after.size,
    every at in 0..before.size { keeps_sign(before[at], after[at]) }
  decreases before.size
  claim keeps_sign(value.product(before), value.product(after))

  if before.size > 0 {
    last = before.size - 1
    product_keeps_sign(before[..last], after[..last])
    value.sign_of_product(value.product(after[..last]), after[last])
  }
}

proof fn parts_keep_sign(term: Term, parts: [Term]) {
  require parts.size == term.factors.size
  require every at in 0..parts.size {
    every point: Point { keeps_sign(term.factors[at].at(point), parts[at].at(point)) }
  }

  claim every point: Point {
    keeps_sign(term.at(point), term.coefficient.value().times(form.product_at(parts, point)))
  } by {
    product_keeps_sign(
      term.factors.map(factor => factor.at(point)),
      parts.map(part => part.at(point)),
    )
    value.sign_of_product(term.coefficient.value(), factors_at(term.factors, point))
  }
}
