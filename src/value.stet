// The numbers that the claims are about: the rationals, and one more for whatever divides by zero.
//
// Nothing here runs. The definitions are the usual ones, and the parts in proofs/ derive the laws.

part proofs/value, proofs/powers, proofs/lists

// Each number has one spelling, so that `==` compares values. The undefined one is 0/0.
pub spec type Value { pub readonly top: Int, pub readonly bottom: Int }
  claim is_lowest(@top, @bottom)

pub spec fn ratio(top: Int, bottom: Int) -> Value {
  opaque

  claim result.is_defined() == (bottom != 0)
  claim result.bottom >= 0 and result.top * bottom == top * result.bottom
  claim if bottom == 1 { result.top == top and result.bottom == 1 }

  lowest_is_settled(top, bottom)
  Value { top: lowest_terms(top, bottom).0, bottom: lowest_terms(top, bottom).1 }
}

pub spec fn undefined() -> Value { Value { top: 0, bottom: 0 } }
pub spec fn zero() -> Value { Value { top: 0, bottom: 1 } }
pub spec fn one() -> Value { Value { top: 1, bottom: 1 } }
pub spec fn minus_one() -> Value { Value { top: -1, bottom: 1 } }

pub spec fn Value.is_defined(self) -> Bool { self != undefined() }
pub spec fn Value.is_nonzero(self) -> Bool { @is_defined() and self != zero() }

// What every rewrite promises. It may give a value to what had none, as 1 does to x/x at 0.
pub spec fn Value.is_kept_by(self, after: Value) -> Bool { not @is_defined() or after == self }

// -1, 0 or 1.
pub spec fn Value.sign(self) -> Int {
  if @top < 0 { -1 } else if @top == 0 { 0 } else { 1 }
}

pub spec fn Value.plus(self, other: Value) -> Value {
  opaque

  claim result.is_defined() == (@is_defined() and other.is_defined())

  ratio(@top * other.bottom + other.top * @bottom, @bottom * other.bottom)
}

pub spec fn Value.times(self, other: Value) -> Value {
  opaque

  claim result.is_defined() == (@is_defined() and other.is_defined())
  claim result.is_nonzero() == (@is_nonzero() and other.is_nonzero())

  zero_by_top(self)
  zero_by_top(other)
  zero_by_top(ratio(@top * other.top, @bottom * other.bottom))
  ratio(@top * other.top, @bottom * other.bottom)
}

pub spec fn Value.inverse(self) -> Value {
  opaque

  claim result.is_defined() == @is_nonzero() and result != zero()

  zero_by_top(self)
  ratio(@bottom, @top)
}

pub spec fn Value.negated(self) -> Value { minus_one().times(self) }

pub spec fn Value.abs(self) -> Value {
  claim if @sign() <= 0 { result == @negated() }

  zero_by_top(self)
  if @sign() < 0 { @negated() } else { self }
}

// 0^0 is 1.
pub spec fn Value.power(self, exponent: Int) -> Value {
  opaque

  decreases if exponent < 0 { 1 - exponent } else { exponent }
  claim result.is_defined() == (@is_nonzero() or (self == zero() and exponent >= 0))
  claim (result == zero()) == (self == zero() and exponent > 0)
  claim if exponent == 0 and @is_defined() { result == one() }

  if exponent < 0 { return @inverse().power(-exponent) }
  if exponent > 0 { return @power(exponent - 1).times(self) }
  if @is_defined() { one() } else { undefined() }
}

pub spec fn total(values: [Value]) -> Value {
  opaque

  claim result.is_defined() == every value in values { value.is_defined() }
  claim if values.size == 0 { result == zero() }

  last = values.last() else return zero()
  total(values[..values.size - 1]).plus(last)
}

pub spec fn product(values: [Value]) -> Value {
  opaque

  claim result.is_defined() == every value in values { value.is_defined() }
  claim result.is_nonzero() == every value in values { value.is_nonzero() }
  claim if values.size == 0 { result == one() }

  last = values.last() else return one()
  product(values[..values.size - 1]).times(last)
}
