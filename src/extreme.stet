// What min and max mean. Each mirrors the other, so the rules are written once for both.

part proofs/extreme

import ./fraction { Fraction }
import ./signs { Signs }
import ./value { Value }

pub type Extreme = min | max

pub fn named(name: Str) -> Extreme? {
  if name == "min" { :min } else if name == "max" { :max } else { none }
}

// Both have values, and the first is at least as large for max, or at least as small for min.
pub spec fn Extreme.covers(self, a: Value, b: Value) -> Bool {
  opaque

  claim if result { a.is_defined() and b.is_defined() }
  claim if a.is_defined() and a == b { result }

  a.is_defined() and b.is_defined() and match self {
    :min => a.top * b.bottom <= b.top * a.bottom
    :max => a.top * b.bottom >= b.top * a.bottom
  }
}

// The one of the values that covers them all. It's undefined if any of them is, or if there are
// none.
pub spec fn Extreme.of(self, values: [Value]) -> Value {
  opaque

  claim result.is_defined() == (values.size > 0 and every item in values { item.is_defined() })
  claim if values.size == 1 { result == values[0] }

  last = values.last() else return value.undefined()
  if values.size == 1 or not last.is_defined() { return last }
  earlier = @of(values[..values.size - 1])
  if @covers(last, earlier) { last } else { earlier }
}

// Whether a is sure to cover b, given the signs of a - b.
pub fn Extreme.is_covered(self, difference: Signs) -> Bool {
  match self {
    :min => not difference.positive
    :max => not difference.negative
  }
}

// The signs of the min or the max of two values, given theirs.
pub fn Extreme.signs(self, a: Signs, b: Signs) -> Signs {
  match self {
    :min => signs_of_max(a.negated(), b.negated()).negated()
    :max => signs_of_max(a, b)
  }
}

fn signs_of_max(a: Signs, b: Signs) -> Signs {
  Signs {
    negative: a.negative and b.negative,
    zero: (a.zero and (b.zero or b.negative)) or (b.zero and a.negative),
    positive: a.positive or b.positive,
  }
}

pub fn Extreme.pick(self, numbers: [Fraction]) -> Fraction {
  require not numbers.is_empty()
  claim result.value() == @of(numbers.map(number => number.value()))

  spec values = numbers.map(number => number.value())
  var best = numbers[0]
  for at, number in numbers {
    invariant best.value() == @of(values[..max(at, 1)])

    proof covers_by_difference(self, number.value(), best.value())
    if @is_covered(Signs.of(number.minus(best))) { best = number }
  }

  best
}
