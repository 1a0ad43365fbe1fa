// The signs that a value might have, and what arithmetic does to them.
//
// A fraction has the sign of its numerator, so the rules are stated for whole numbers first.

import ./fraction { Fraction }
import ./value as values { Value }

pub data Signs { negative: Bool = false, zero: Bool = false, positive: Bool = false }

pub const unknown = Signs { negative: true, zero: true, positive: true }
pub const nonzero = Signs { negative: true, positive: true }

pub spec fn Signs.allows(self, value: Int) -> Bool {
  if value < 0 { @negative } else if value == 0 { @zero } else { @positive }
}

// The value is defined, and has one of these signs.
pub spec fn Signs.include(self, value: Value) -> Bool {
  value.is_defined() and @allows(value.sign())
}

pub fn Signs.of(number: Fraction) -> Signs {
  claim result.negative == (number.top() < 0)
  claim result.zero == (number.top() == 0)
  claim result.positive == (number.top() > 0)
  claim result.include(number.value())

  negative = number.is_negative()
  zero = number.is_zero()
  Signs { negative, zero, positive: not negative and not zero }
}

pub fn Signs.is_impossible(self) -> Bool { not (@negative or @zero or @positive) }

// Whether the value's absolute value can be written without bars.
pub fn Signs.is_one_sided(self) -> Bool { not (@negative and @positive) }

// Combines two things that are known about the same value.
pub fn Signs.intersection(self, other: Signs) -> Signs {
  Signs {
    negative: @negative and other.negative,
    zero: @zero and other.zero,
    positive: @positive and other.positive,
  }
}

pub fn Signs.plus(self, other: Signs) -> Signs {
  Signs {
    negative: @negative or other.negative,
    zero: (@zero and other.zero) or @may_oppose(other),
    positive: @positive or other.positive,
  }
}

pub fn Signs.times(self, other: Signs) -> Signs {
  Signs {
    negative: @may_oppose(other),
    zero: @zero or other.zero,
    positive: (@positive and other.positive) or (@negative and other.negative),
  }
}

// A product by 0 says nothing about its other factor.
pub fn Signs.over(self, divisor: Fraction) -> Signs {
  claim every rest: Value {
    if @include(divisor.value().times(rest)) { result.include(rest) }
  } by {
    values.sign_of_product(divisor.value(), rest)
  }

  if divisor.is_zero() { unknown } else { @times(Signs.of(divisor)) }
}

pub fn Signs.negated(self) -> Signs { Signs { ..self, negative: @positive, positive: @negative } }

pub fn Signs.abs(self) -> Signs { Signs { zero: @zero, positive: @negative or @positive } }

fn Signs.may_oppose(self, other: Signs) -> Bool {
  (@positive and other.negative) or (@negative and other.positive)
}

// No rule leaves out a sign that can really occur.
pub proof fn no_sign_is_missed(left: Signs, right: Signs, a: Int, b: Int) {
  require left.allows(a), right.allows(b)

  claim left.plus(right).allows(a + b)
  claim left.times(right).allows(a * b)
  claim left.abs().allows(max(a, -a))
  claim if a == b { left.intersection(right).allows(a) }
}

// The same holds for fractions.
pub proof fn no_value_is_missed(left: Signs, right: Signs, a: Value, b: Value) {
  claim if left.include(a) and right.include(b) {
    left.plus(right).include(a.plus(b)) and left.times(right).include(a.times(b))
  }

  values.sign_of_product(a, b)
  if a.is_defined() and b.is_defined() { values.sign_of_sum(a, b) }
}
