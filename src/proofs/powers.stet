// The laws of whole-number powers.

part of value

proof fn first_power(a: Value, exponent: Int) {
  about a.power(exponent)
  claim if exponent == 1 { a.power(exponent) == a }
}

pub proof fn next_power(a: Value, n: Int) {
  require n >= 0 or a.is_nonzero()
  claim a.power(n + 1) == a.power(n).times(a)

  if n < 0 {
    inverse_cancels(a)
    times_associates(a.inverse().power(-n - 1), a.inverse(), a)
  }
}

proof fn times_cancels(a: Value, b: Value, c: Value) {
  require c.is_nonzero(), a.times(c) == b.times(c)
  claim a == b

  inverse_cancels(c)
  times_associates(a, c, c.inverse())
  times_associates(b, c, c.inverse())
}

pub proof fn exponents_add(a: Value, m: Int, n: Int) {
  decreases magnitude(n)
  claim a.power(m).times(a.power(n)).is_kept_by(a.power(m + n))

  if a.is_nonzero() and n != 0 {
    lower = if n > 0 { n - 1 } else { n }
    exponents_add(a, m, if n > 0 { n - 1 } else { n + 1 })
    next_power(a, lower)
    times_associates(a.power(m), a.power(lower), a)
    if n < 0 {
      times_cancels(a.power(m).times(a.power(n)), a.power(m + n), a)
    }
  }
}

pub proof fn power_of_times(a: Value, b: Value, n: Int) {
  decreases magnitude(n)
  claim a.times(b).power(n) == a.power(n).times(b.power(n))

  if a.is_nonzero() and b.is_nonzero() and n != 0 {
    lower = if n > 0 { n - 1 } else { n }
    power_of_times(a, b, if n > 0 { n - 1 } else { n + 1 })
    next_power(a, lower)
    next_power(b, lower)
    times_regroups(a.power(lower), b.power(lower), a, b)
    if n < 0 {
      times_cancels(a.times(b).power(n), a.power(n).times(b.power(n)), a.times(b))
    }
  }
}

pub proof fn exponents_multiply(a: Value, m: Int, n: Int) {
  decreases magnitude(n)
  claim a.power(m).power(n).is_kept_by(a.power(m * n))

  if a.is_nonzero() and n != 0 {
    lower = if n > 0 { n - 1 } else { n }
    exponents_multiply(a, m, if n > 0 { n - 1 } else { n + 1 })
    next_power(a.power(m), lower)
    exponents_add(a, m * lower, m)
    if n < 0 {
      times_cancels(a.power(m).power(n), a.power(m * n), a.power(m))
    }
  }
}

pub proof fn power_of_unit(n: Int) {
  decreases magnitude(n)
  claim one().power(n) == one()
  claim minus_one().power(n) == if n % 2 == 0 { one() } else { minus_one() }

  if n != 0 {
    lower = if n > 0 { n - 1 } else { n }
    power_of_unit(if n > 0 { n - 1 } else { n + 1 })
    next_power(one(), lower)
    negation_cancels(minus_one().power(lower))
    negation_cancels(one())
  }
}

pub proof fn sign_of_power(a: Value, n: Int) {
  decreases magnitude(n)
  claim if a.is_nonzero() {
    a.power(n).sign() == if n % 2 == 0 { 1 } else { a.sign() }
  }

  if a.is_nonzero() and n != 0 {
    lower = if n > 0 { n - 1 } else { n }
    sign_of_power(a, if n > 0 { n - 1 } else { n + 1 })
    next_power(a, lower)
    sign_of_product(a.power(lower), a)
  }
}

// Bars only matter on an odd power of a negative number.
pub proof fn power_of_abs(a: Value, n: Int) {
  claim a.abs().power(n)
    == if a.sign() < 0 and n % 2 != 0 { a.power(n).negated() } else { a.power(n) }
  claim a.abs().power(n) == a.power(n).abs()

  power_of_times(minus_one(), a, n)
  power_of_unit(n)
  sign_of_power(a, n)
}

pub proof fn inverse_is_power(a: Value) { claim a.power(-1) == a.inverse() }
