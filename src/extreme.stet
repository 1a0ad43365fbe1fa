// What min and max mean. Each mirrors the other, so the rules are written once for both.

import ./fraction { Fraction }
import ./signs { Signs }
import ./value { Value }

pub type Extreme = min | max

pub fn named(name: Str) -> Extreme? {
  if name == "min" { :min } else if name == "max" { :max } else { none }
}

// Both have values, and the first is at least as large for max, or at least as small for min.
pub spec fn Extreme.covers(self, a: Value, b: Value) -> Bool {
  a.is_defined() and b.is_defined() and match self {
    :min => a.top * b.bottom <= b.top * a.bottom
    :max => a.top * b.bottom >= b.top * a.bottom
  }
}

// The one of the values that covers them all. It's undefined if any of them is, or if there are
// none.
pub spec fn Extreme.of(self, values: [Value]) -> Value {
  last = values.last() else return value.undefined()
  if values.size == 1 or not last.is_defined() { return last }
  earlier = @of(values[..values.size - 1])
  if @covers(last, earlier) { last } else { earlier }
}

// Whether a is sure to cover b, given the signs of a - b.
pub fn Extreme.is_covered(self, difference: Signs) -> Bool {
  match self {
    :min => not difference.positive
    :max => not difference.negative
  }
}

// The signs of the min or the max of two values, given theirs.
pub fn Extreme.signs(self, a: Signs, b: Signs) -> Signs {
  claim every x: Value {
    every y: Value {
      if a.include(x) and b.include(y) {
        result.include(if @covers(x, y) { x } else { y })
      }
    }
  }

  match self {
    :min => signs_of_max(a.negated(), b.negated()).negated()
    :max => signs_of_max(a, b)
  }
}

fn signs_of_max(a: Signs, b: Signs) -> Signs {
  Signs {
    negative: a.negative and b.negative,
    zero: (a.zero and (b.zero or b.negative)) or (b.zero and a.negative),
    positive: a.positive or b.positive,
  }
}

pub fn Extreme.pick(self, numbers: [Fraction]) -> Fraction {
  require not numbers.is_empty()
  claim result.value() == @of(numbers.map(number => number.value()))

  var best = numbers[0]
  for number in numbers {
    if @is_covered(Signs.of(number.minus(best))) { best = number }
  }

  best
}
