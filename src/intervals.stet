// Rough values in floating point, as intervals that are sure to hold the exact ones.
//
// A bound that's NaN means that nothing is known, not even that there's a value.

import ./extreme { Extreme }
import ./fraction { Fraction }
import ./signs { Signs }

pub data Interval { low: F64, high: F64 }

fn no_interval() -> Interval { Interval { low: F64.nan(), high: F64.nan() } }

// Allows for one rounding of each of these.
fn around(numbers: [F64]) -> Interval {
  var low = F64.infinity(), high = -F64.infinity()
  for number in numbers {
    if number.is_nan() { return no_interval() }
    low = min(low, number)
    high = max(high, number)
  }

  Interval { low: low.nextafter(-F64.infinity()), high: high.nextafter(F64.infinity()) }
}

pub fn Interval.exactly(number: F64) -> Interval { Interval { low: number, high: number } }

pub fn Interval.of(number: Fraction) -> Interval {
  around([number.numerator.divide_to_float(number.denominator) else F64.nan()])
}

pub fn Interval.plus(self, other: Interval) -> Interval {
  around([@low + other.low, @high + other.high])
}

pub fn Interval.times(self, other: Interval) -> Interval {
  around([@low * other.low, @low * other.high, @high * other.low, @high * other.high])
}

pub fn Interval.abs(self) -> Interval {
  if @low < 0.0 < @high { around([0.0, -@low, @high]) } else { around([@low.abs(), @high.abs()]) }
}

pub fn Interval.power(self, exponent: Int) -> Interval {
  if exponent < 0 and not (@low > 0.0 or @high < 0.0) { return no_interval() }
  var square = if exponent < 0 { around([1.0 / @low, 1.0 / @high]) } else { self }
  var product = Interval.exactly(1.0), left = exponent.abs()
  while left > 0 {
    if left % 2 == 1 { product = product.times(square) }
    square = square.times(square)
    left /= 2
  }

  product
}

pub fn Interval.extreme(self, kind: Extreme, other: Interval) -> Interval {
  if @low.is_nan() or other.low.is_nan() { return no_interval() }
  match kind {
    :min => Interval { low: min(@low, other.low), high: min(@high, other.high) }
    :max => Interval { low: max(@low, other.low), high: max(@high, other.high) }
  }
}

// Whether the value is sure to have one of these signs.
pub fn Interval.is_within(self, signs: Signs) -> Bool {
  not @low.is_nan()
    and (signs.negative or @low >= 0.0)
    and (signs.zero or @low > 0.0 or @high < 0.0)
    and (signs.positive or @high <= 0.0)
}
