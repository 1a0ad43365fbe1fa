// Exact fractions of any size.
//
// The claims compare fractions by cross-multiplying, so a/b = c/d is written a * d == c * b. They
// say the same of each fraction's Value, which is what other modules' claims use.

part proofs/fraction

import big { Integer }
import ./value as values { Value }

// Always in lowest terms, so that `==` compares values.
pub type Fraction { pub readonly numerator: Integer, pub readonly denominator: Integer }
  claim @denominator.value() > 0

pub Fraction is Equal

pub Fraction is Shown {
  fn text(self) -> Text {
    if @is_whole() { "{@numerator}" } else { "{@numerator}/{@denominator}" }
  }
}

// The numerator and the denominator as plain numbers, for claims.
pub spec fn Fraction.top(self) -> Int { @numerator.value() }
pub spec fn Fraction.bottom(self) -> Int { @denominator.value() }

pub spec fn Fraction.value(self) -> Value {
  opaque

  claim result.is_defined() and result.top * @bottom() == @top() * result.bottom
  claim (result.sign() < 0) == (@top() < 0) and (result == values.zero()) == (@top() == 0)
  claim (result == values.one()) == (@top() == @bottom())

  values.sign_of_ratio(@top(), @bottom())
  values.zero_by_top(values.ratio(@top(), @bottom()))
  if @top() == @bottom() {
    values.same_by_crossing(values.ratio(@top(), @bottom()), values.one())
  }

  values.ratio(@top(), @bottom())
}

// `Fraction(3)` is 3, and `Fraction(1, 2)` is a half.
pub fn Fraction.new(numerator: Int, denominator: Int = 1) -> Fraction {
  require denominator != 0
  claim result.top() * denominator == numerator * result.bottom()
  claim result.value() == values.ratio(numerator, denominator)

  Fraction.ratio(Integer.from_int(numerator), Integer.from_int(denominator))
}

// Like `new`, for integers of any size.
pub fn Fraction.ratio(take numerator: Integer, take denominator: Integer) -> Fraction {
  require not denominator.is_zero()
  claim result.top() * (old denominator).value() == (old numerator).value() * result.bottom()
  claim result.value() == values.ratio(numerator.value(), denominator.value()) by {
    has_ratio(result, numerator.value(), denominator.value())
  }

  if denominator.to_int() == 1 { return Fraction { numerator, denominator } }
  common = gcd(numerator, denominator)
  top = divide_exactly(numerator, common)
  bottom = divide_exactly(denominator, common)
  if bottom.negative {
    Fraction { numerator: top.neg(), denominator: bottom.neg() }
  } else {
    Fraction { numerator: top, denominator: bottom }
  }
}

pub fn Fraction.is_zero(self) -> Bool {
  claim result == (@top() == 0)

  @numerator.is_zero()
}

pub fn Fraction.is_negative(self) -> Bool {
  claim result == (@top() < 0)

  @numerator.negative and not @numerator.is_zero()
}

pub fn Fraction.is_whole(self) -> Bool { @denominator.to_int() == 1 }

pub fn Fraction.is_one(self) -> Bool {
  claim result == (@value() == values.one())

  proof @numerator.equals_by_value(@denominator)
  @numerator == @denominator
}

pub fn Fraction.negated(self) -> Fraction {
  claim result.top() == -@top() and result.bottom() == @bottom()
  claim result.value() == @value().negated() by { negates(self, result) }

  Fraction { numerator: @numerator.neg(), denominator: @denominator }
}

pub fn Fraction.abs(self) -> Fraction {
  claim result.top() == max(@top(), -@top()) and result.bottom() == @bottom()
  claim result.value() == @value().abs() by { negates(self, result) }

  Fraction { numerator: @numerator.abs(), denominator: @denominator }
}

pub fn Fraction.plus(self, other: Fraction) -> Fraction {
  claim result.top() * (@bottom() * other.bottom())
    == (@top() * other.bottom() + other.top() * @bottom()) * result.bottom()
  claim result.value() == @value().plus(other.value()) by {
    values.sum_of_ratios(@top(), @bottom(), other.top(), other.bottom())
  }

  Fraction.ratio(
    @numerator.mul(other.denominator).add(other.numerator.mul(@denominator)),
    @denominator.mul(other.denominator),
  )
}

pub fn Fraction.minus(self, other: Fraction) -> Fraction {
  claim result.top() * (@bottom() * other.bottom())
    == (@top() * other.bottom() - other.top() * @bottom()) * result.bottom()
  claim result.value() == @value().plus(other.value().negated())

  @plus(other.negated())
}

pub fn Fraction.times(self, other: Fraction) -> Fraction {
  claim result.top() * (@bottom() * other.bottom()) == @top() * other.top() * result.bottom()
  claim result.value() == @value().times(other.value()) by {
    values.product_of_ratios(@top(), @bottom(), other.top(), other.bottom())
  }

  Fraction.ratio(@numerator.mul(other.numerator), @denominator.mul(other.denominator))
}

// Returns none if the divisor is zero.
pub fn Fraction.over(self, divisor: Fraction) -> Fraction? {
  claim (result is none) == (divisor.top() == 0)
  claim if result is some(quotient) {
    quotient.top() * (@bottom() * divisor.top()) == @top() * divisor.bottom() * quotient.bottom()
  }

  claim if result is some(quotient) {
    quotient.value() == @value().times(divisor.value().inverse())
  } by {
    values.inverse_of_ratio(divisor.top(), divisor.bottom())
    values.product_of_ratios(@top(), @bottom(), divisor.bottom(), divisor.top())
  }

  if divisor.is_zero() { return none }
  Fraction.ratio(@numerator.mul(divisor.denominator), @denominator.mul(divisor.numerator))
}

// Anything to the power 0 is 1. The result's size grows with the exponent.
pub fn Fraction.power(self, exponent: Size) -> Fraction {
  claim result.top() == big.power(@top(), exponent)
  claim result.bottom() == big.power(@bottom(), exponent)
  claim result.value() == @value().power(exponent) by {
    power_of_ratio(@top(), @bottom(), exponent)
  }

  Fraction { numerator: @numerator.pow(exponent), denominator: @denominator.pow(exponent) }
}

// Returns the largest fraction that both are whole multiples of, or 0 if both are 0.
pub fn common_measure(a: Fraction, b: Fraction) -> Fraction {
  unshared = divide_exactly(b.denominator, gcd(a.denominator, b.denominator))
  Fraction.ratio(gcd(a.numerator, b.numerator), a.denominator.mul(unshared))
}

fn gcd(a: Integer, b: Integer) -> Integer { a.magnitude.gcd(b.magnitude).to_integer() }

// The library's gcd isn't proved, so the proofs rest on this test that it really is a divisor.
fn divide_exactly(number: Integer, divisor: Integer) -> Integer {
  claim result.value() * divisor.value() == number.value()

  division = number.div_rem_truncated(divisor) else panic("a common divisor is never zero")
  if not division.remainder.is_zero() { panic("a common divisor leaves no remainder") }
  division.quotient
}
