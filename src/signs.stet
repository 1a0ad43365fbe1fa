// The signs that a value might have, and what arithmetic does to them.
//
// The claims are about whole numbers. A fraction has the sign of its numerator.

import ./fraction { Fraction }

pub data Signs { negative: Bool = false, zero: Bool = false, positive: Bool = false }

pub const unknown = Signs { negative: true, zero: true, positive: true }
pub const nonzero = Signs { negative: true, positive: true }

pub spec fn Signs.allows(self, value: Int) -> Bool {
  if value < 0 { @negative } else if value == 0 { @zero } else { @positive }
}

pub fn Signs.of(number: Fraction) -> Signs {
  claim result.negative == (number.top() < 0)
  claim result.zero == (number.top() == 0)
  claim result.positive == (number.top() > 0)

  negative = number.is_negative()
  zero = number.is_zero()
  Signs { negative, zero, positive: not negative and not zero }
}

pub fn Signs.is_impossible(self) -> Bool { not (@negative or @zero or @positive) }

// Whether the value's absolute value can be written without bars.
pub fn Signs.is_one_sided(self) -> Bool { not (@negative and @positive) }

// Combines two things that are known about the same value.
pub fn Signs.intersection(self, other: Signs) -> Signs {
  Signs {
    negative: @negative and other.negative,
    zero: @zero and other.zero,
    positive: @positive and other.positive,
  }
}

pub fn Signs.plus(self, other: Signs) -> Signs {
  Signs {
    negative: @negative or other.negative,
    zero: (@zero and other.zero) or @may_oppose(other),
    positive: @positive or other.positive,
  }
}

pub fn Signs.times(self, other: Signs) -> Signs {
  Signs {
    negative: @may_oppose(other),
    zero: @zero or other.zero,
    positive: (@positive and other.positive) or (@negative and other.negative),
  }
}

pub fn Signs.abs(self) -> Signs { Signs { zero: @zero, positive: @negative or @positive } }

fn Signs.may_oppose(self, other: Signs) -> Bool {
  (@positive and other.negative) or (@negative and other.positive)
}

// No rule leaves out a sign that can really occur.
pub proof fn no_sign_is_missed(left: Signs, right: Signs, a: Int, b: Int) {
  require left.allows(a), right.allows(b)

  claim left.plus(right).allows(a + b)
  claim left.times(right).allows(a * b)
  claim left.abs().allows(max(a, -a))
  claim if a == b { left.intersection(right).allows(a) }
}
