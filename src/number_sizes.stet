// Judges how long a fact's numbers would get, in a small part of the time that tidying it takes.

import big { Nat }
import ./expr { Expr }
import ./fact { Fact }
import ./rewriting { is_past_cube }
import ./substitution { is_arithmetic }

// Each term can get a number as long as the longest, at each level of nesting, and each of those
// takes time with the square of its length. So the limit is divided by the root of the fact's size.
pub fn are_within(given: Fact, bits: Size) -> Bool {
  size = size_of(given.left, 0, false) + size_of(given.right, 0, false)
  allowed = (F64(bits) / F64(size).sqrt()).to_int_clamped(0, bits)
  _ = estimate(given.left.minus(given.right), 1, allowed) catch TooLong(_) { return false }
  true
}

// Counts each name and number once for each sum that it's in, and at least once. How a sum's terms
// are grouped makes no difference.
fn size_of(expression: Expr, sums: Int, is_term: Bool) -> Int {
  match expression {
    :number(_) | :variable(_) => max(sums, 1)
    :sum(terms) => terms.sum(term => size_of(term, if is_term { sums } else { sums + 1 }, true))
    :negation(inner) => size_of(inner, sums, is_term)
    :product(parts) | :call(_, parts) => parts.sum(part => size_of(part, sums, false))
    :power(inner, _) | :absolute(inner) => size_of(inner, sums, false)
  }
}

type TooLong {}

// What something comes to over one divisor, if each variable is 1 and nothing is negative. Nothing
// is canceled either, so both parts only grow, and the order of the terms doesn't matter.
type Estimate { top: Nat = Nat.from_u64(1), bottom: Nat = Nat.from_u64(1) }

// Returns the estimate of a power of the expression.
fn estimate(expression: Expr, exponent: Int, allowed: Int) -> Estimate {
  match expression {
    :variable(_) => Estimate {}
    :number(number) if number.is_zero() => Estimate {}
    :number(number) => Estimate {
      top: number.numerator.magnitude,
      bottom: number.denominator.magnitude,
    }.power(exponent, allowed)
    :negation(inner) | :absolute(inner) => estimate(inner, exponent, allowed)
    :power(base, power) => estimate(base, exponent.checked_mul(power) else fail TooLong {}, allowed)
    :product(parts) => {
      var total = Estimate {}
      for part in parts {
        total = total.times(estimate(part, exponent, allowed)).checked(allowed)
      }

      total
    }
    :sum(parts) | :call(_, parts) => {
      var total = Estimate { top: Nat.zero() }
      for part in parts {
        total = total.plus(estimate(part, 1, allowed)).checked(allowed)
      }

      if parts.is_empty() or keeps_numbers(expression, exponent) { return Estimate {} }
      total.power(exponent, allowed)
    }
  }
}

// No number comes out of a user's function, and no long one out of a sum that's past a cube.
fn keeps_numbers(expression: Expr, exponent: Int) -> Bool {
  (expression is :call(name, _) and not expr.is_built_in(name))
    or (is_past_cube(exponent) and not is_arithmetic(expression))
}

fn Estimate.bits(self) -> Int { max(@top.bit_length(), @bottom.bit_length()) }

fn Estimate.checked(take self, allowed: Int) -> Estimate {
  if @bits() > allowed { fail TooLong {} }
  self
}

fn Estimate.times(self, other: Estimate) -> Estimate {
  Estimate { top: @top.mul(other.top), bottom: @bottom.mul(other.bottom) }
}

fn Estimate.plus(self, other: Estimate) -> Estimate {
  shared = @bottom.gcd(other.bottom)
  (own, others) = (quotient(@bottom, shared), quotient(other.bottom, shared))
  Estimate { top: @top.mul(others).add(other.top.mul(own)), bottom: @bottom.mul(others) }
}

fn quotient(number: Nat, divisor: Nat) -> Nat {
  (number.div_rem(divisor) else panic("no part of an estimate is zero")).quotient
}

fn Estimate.power(self, exponent: Int, allowed: Int) -> Estimate {
  if @bits() == 1 { return self }
  count = max(i128(exponent), -i128(exponent))
  if count * (@bits() - 1) > allowed { fail TooLong {} }
  (top, bottom) = (@top.pow(Size(count)), @bottom.pow(Size(count)))
  if exponent < 0 {
    return Estimate { top: bottom, bottom: top }.checked(allowed)
  }

  Estimate { top, bottom }.checked(allowed)
}
