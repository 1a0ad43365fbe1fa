// The rule for the numbers in a power of a sum, tried on random powers that are written in random
// ways. What's expected comes from the rule's words, and from sums that have no number to take out.

import random { Rng }
import ./expr { Expr }
import ./fact { Fact }
import ./fraction { Fraction }
import ./limits { Limits }
import ./model
import ./parser { parse }
import ./samples
import ./simplifier { simplify }

// No number comes out of these, though a factor or a divisor may.
const bare_sums: List<Text> = [
  "x + 1", "x + 12", "3*x - 2*y", "x^2 - y + 5", "x*y + x", "x + 1/y", "x + y/(z + 1)", "|x| - 2",
  "(x + 1)^3 + y",
]

// The power (number*bare)^exponent, with the number multiplied into each term of the sum.
data Power { bare: Expr, number: Fraction, sum: Expr, exponent: Int }

fn drawn_power(edit rng: Rng) -> Power {
  sizes = [1, 1, 1, 2, 3, 10, 12, 31, 32, 99, 100, 365, 999, 1_000, 999_999, 1_000_000]
  bare = parse(bare_sums[rng.below(bare_sums.size)])
  number = Fraction(sizes[rng.below(sizes.size)], sizes[rng.below(sizes.size)])
  sum = simplify(Expr.number(number).times(bare), [], Limits {}).expression
  size = if rng.chance(0.9) { 2 + rng.below(22) } else { 1_000_000 + rng.below(2) }
  Power { bare, number, sum, exponent: if rng.chance(0.5) { size } else { -size } }
}

// Any number but 1 has too many digits by its 30th power.
fn Power.keeps_numbers(self) -> Bool {
  taken_out = @number.power(min(@exponent.abs(), 30))
  "{taken_out.numerator}".size > 6 or "{taken_out.denominator}".size > 6
}

// Splits the power into factors, nests it, reorders the sum, and wraps parts in clutter.
fn disguised(edit rng: Rng, sum: Expr, exponent: Int, depth: Int) -> Expr {
  part = rng.below(13) - 6
  match if depth == 0 { 0 } else { rng.below(6) } {
    0 => samples.reordered(edit rng, sum).pow(exponent)
    1 | 2 => {
      first = disguised(edit rng, sum, part, depth - 1)
      first.times(disguised(edit rng, sum, exponent - part, depth - 1))
    }
    3 if part != 0 and exponent % part == 0 => {
      disguised(edit rng, sum, exponent / part, depth - 1).pow(part)
    }
    4 if exponent % 2 == 0 => disguised(edit rng, sum, exponent / 2, depth - 1).abs().pow(2)
    else => disguised(edit rng, sum, exponent, depth - 1).plus(parse("0*w"))
  }
}

fn result_text(formula: Expr, limits: Limits = Limits {}) -> Text {
  "{simplify(formula, [], limits).expression}"
}

test "a power of a sum keeps its numbers just where they'd have more than six digits" {
  set_time_limit(120s)
  for seed in 0..4_000 {
    var rng = random.new(seed)
    power = drawn_power(edit rng)
    expected = if not power.keeps_numbers() {
      result_text(
        Expr.number(power.number).pow(power.exponent).times(power.bare.pow(power.exponent))
      )
    } else if power.exponent > 0 {
      "({power.sum})^{power.exponent}"
    } else {
      "1/({power.sum})^{-power.exponent}"
    }

    // No limit on the powers of numbers may get it refused.
    formula = disguised(edit rng, power.sum, power.exponent, rng.below(4))
    expect "{formula}: {result_text(formula, Limits { max_power_bits: 0 })}"
      == "{formula}: {expected}"
  }
}

// Clearing one of these clears the divisor inside it too.
const nested_sums: List<Text> = ["683 + 1/(y^2 + y/1000 + 3)", "y/(1 + z/12) + 2"]

// Puts a sum inside bars, products, small powers and clutter. Returns the sum, and then each layer.
fn wrapped_sum(edit rng: Rng) -> List<Expr> {
  power = drawn_power(edit rng)
  nested = parse(nested_sums[rng.below(nested_sums.size)])
  var layers: List<Expr> = [if rng.chance(0.2) { nested } else { power.sum }]
  for _ in 0..rng.between(1, 5) {
    inner = layers[layers.size - 1]
    other = parse(["x", "y", "z", "-1", "1 + z/12"][rng.below(5)])
    layers.push(match rng.below(8) {
      0 | 1 | 2 => inner.abs()
      3 => other.times(inner)
      4 => other.over(inner)
      5 => inner.pow([2, 3, -2, 7][rng.below(4)])
      6 => inner.plus(parse("0*x"))
      else => :call("max", [inner])
    })
  }

  layers
}

// States the signs of some of the layers and of some of their factors, as they are at one point.
fn signs_given(edit rng: Rng, layers: [Expr]) -> List<Fact> {
  point = samples.point(edit rng, :narrow)
  subjects = layers + ["x", "y", "x + 1", "x*y", "y*(x + 1)", "z + 1"].map(text => parse(text))
  var facts = List<Fact>()
  for _ in 0..rng.below(4) {
    left = subjects[if rng.chance(0.4) { 0 } else { rng.below(subjects.size) }]
    number = model.value(left, point) else continue
    if number.is_zero() { continue }
    facts.push(Fact { left, relation: if number.is_negative() { :less } else { :greater } })
  }

  facts
}

test "no number comes out of a huge power of a sum, whatever bars and facts there are" {
  set_time_limit(240s)
  for seed in 0..3_000 {
    var rng = random.new(seed)
    layers = wrapped_sum(edit rng)
    facts = signs_given(edit rng, layers)
    formula = layers[layers.size - 1].pow([10_000_000, 10_000_001, -10_000_001][rng.below(3)])

    // Under this exponent, any number that came out would be refused.
    tidy = simplify(formula, facts, Limits {}) catch e { panic("{formula}, given {facts}: {e}") }
    again = simplify(tidy.expression, facts, Limits {})
    expect "{formula}, given {facts}: {again.expression}"
      == "{formula}, given {facts}: {tidy.expression}"
  }
}
