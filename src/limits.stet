// How much work a call may do, and the ways in which it can fail.

import big
import ./fraction { Fraction }
import ./value

// How many levels deep an expression's tree may be. This comes from the size of the stack.
pub const max_nesting = 4_000

pub data Limits {
  // A power of a number is refused if it's sure to have more bits than this, since a text as short
  // as 9^99999999999 would otherwise use up all memory.
  max_power_bits: Size = 1_000_000,

  // Fractions inside a fraction or a product stay there if giving them a common denominator would
  // add more names and numbers than this. Otherwise a continued fraction would grow exponentially.
  max_growth: Size = 100,

  // The work, in about as many factors multiplied, that one attempt to find hidden like terms or a
  // hidden common factor may take. Past that, the part is left as it is.
  max_effort: Size = 20_000,

  // How often the facts may be read again, to resolve their own bars by what they've shown so far.
  // Otherwise a chain in which each fact resolves the next would take quadratic time.
  max_rereadings: Size = 10,

  // Values don't go into a fact if they could make a number with more bits than this, divided by
  // the square root of its size (number_sizes.stet). Otherwise a fact could take minutes.
  max_fact_bits: Size = 500_000,
}

pub type Problem =
  | division_by_zero
  | contradictory_facts
  | no_value(Text)
  | power_too_large
  | exponent_too_large
  | wrong_arguments(Text)
  | no_function(Text)
  | undefined_call(Text)
  | untestable(Text)

// The others say that something is wrong with the formula or the facts.
pub spec fn Problem.is_a_limit(self) -> Bool { self is :power_too_large | :exponent_too_large }

pub Problem is Shown {
  fn text(self) -> Text {
    match self {
      :division_by_zero => "division by zero"
      :contradictory_facts => "the facts can't all be true"
      :no_value(name) => "no value was given for {name}"
      :power_too_large => "a power of a number is larger than Limits.max_power_bits allows"
      :exponent_too_large => "an exponent doesn't fit in 64 bits"
      :wrong_arguments(name) => "{name} is called with the wrong number of arguments"
      :no_function(name) => "no function was given for {name}"
      :undefined_call(name) => "{name} has no value for its arguments"
      :untestable(name) => "there's no way to test that {name} is defined everywhere"
    }
  }
}

// Raises a number to any whole power, unless the result would be too large.
pub fn Limits.power(self, base: Fraction, exponent: Int) -> Fraction fails Problem {
  claim if succeeds { result.value() == base.value().power(exponent) }
  claim (fails :division_by_zero) == not base.value().power(exponent).is_defined()
  claim if fails problem { problem is :division_by_zero | :power_too_large }

  // It's only refused if it grows with its exponent, and really has more bits than the limit.
  spec larger_part = max(max(base.top(), -base.top()), base.bottom())
  claim if fails :power_too_large {
    larger_part > 1
      and big.power(larger_part, max(exponent, -exponent)) >= big.power(2, @max_power_bits)
  }

  factor = if exponent < 0 { Fraction(1).over(base) else fail :division_by_zero } else { base }
  count = max(i128(exponent), -i128(exponent))
  bits_each =
    max(factor.numerator.magnitude.bit_length(), factor.denominator.magnitude.bit_length()) - 1
  proof if bits_each == 0 { powers_repeat(factor, count) }

  // The powers of 0, 1 and -1 repeat, so their exponents can be any size.
  if bits_each == 0 and count > 1 { return factor.power(Size(2 - count % 2)) }
  proof power_has_bits(larger_part, bits_each, count, @max_power_bits)
  if count > 1 and count * bits_each >= @max_power_bits { fail :power_too_large }
  factor.power(Size(count))
}

proof fn powers_repeat(base: Fraction, count: Int) {
  require base.numerator.magnitude.bit_length() <= 1, base.denominator.magnitude.bit_length() <= 1
  claim if count > 1 {
    base.value().power(count) == base.value().power(2 - count % 2)
  }

  value.power_of_unit(count)
}

// Each factor of at least 2^bits_each adds that many bits.
proof fn power_has_bits(base: Int, bits_each: Int, count: Int, bits: Int) {
  decreases count
  claim if bits_each >= 0
      and count >= 0
      and base >= big.power(2, bits_each)
      and count * bits_each >= bits {
    big.power(base, count) >= big.power(2, bits)
  }

  if count > 0 and bits_each >= 0 {
    power_has_bits(base, bits_each, count - 1, bits - bits_each)
    bits_add_up(bits_each, bits - bits_each)
  }
}

proof fn bits_add_up(a: Int, b: Int) {
  require a >= 0
  decreases a
  claim big.power(2, a) * big.power(2, b) >= big.power(2, a + b)

  if a > 0 { bits_add_up(a - 1, b) }
}

// Any Int that can be negated.
pub type Exponent = Int where it > Int.min_value()

// Exponents are added and multiplied in an i128, and then have to fit again.
pub fn to_exponent(wide: i128) -> Exponent fails Problem {
  claim fails == (wide > Int.max_value() or -wide > Int.max_value())
  claim if succeeds { result == wide }
  claim if fails { fails :exponent_too_large }

  if not (Int.min_value() < wide <= Int.max_value()) { fail :exponent_too_large }
  Int(wide)
}
