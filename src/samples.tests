// Random inputs for the tests. They repeat their own parts, so that terms gather, factors cancel
// and divisors are often zero.

import random { Rng }
import ./expr { Expr }
import ./fact { Fact, Relation }
import ./fraction { Fraction }
import ./model
import ./parser { parse }

// A narrow sample has three variables and small numbers. A wide one has eight variables, some with
// odd names, numbers past 64 bits, higher powers, and sums and products of any length. A
// scaled one is a narrow one with sums that keep their numbers at low powers. The last is a narrow
// one with calls, and a few of those sums.
pub table Range | variables: Size {
  narrow        | 3
  wide          | 8
  scaled        | 3
  with_calls    | 3
}

const names: List<Text> = ["x", "y", "z", "x1", "abs", "θ", "a+b", ""]

pub const function_names: List<Text> = ["f", "h", "x"]

// Multiples of a few sums, some with a factor or a divisor to give up as well as a number.
const scaled_sums: List<Text> = [
  "x/100 + 1/100", "x/100 + 1/100", "-x/100 - 1/100", "x + 1", "32*x + 32", "x^2/1000 - 1/1000",
  "x*y/100 + y/100", "1 + y/(100*z)", "y + 100*z",
]

pub fn number(edit rng: Rng, range: Range) -> Fraction {
  if range == :wide and rng.chance(0.3) {
    small = Fraction(rng.below(41) - 20, 1 + rng.below(12))
    return if rng.chance(0.7) { small } else { small.plus(Fraction(2).power(63 + rng.below(3))) }
  }

  Fraction(rng.below(7) - 3, if rng.chance(0.2) { 2 } else { 1 })
}

pub fn point(edit rng: Rng, range: Range) -> Map<Text, Fraction> {
  var values = Map<Text, Fraction>()
  for name in names[..range.variables] { values[name] = number(edit rng, range) }
  values
}

// Each step makes a new part from the earlier ones.
pub fn expression(edit rng: Rng, range: Range, steps: Int) -> Expr {
  var parts: List<Expr> = [leaf(edit rng, range)]
  for _ in 0..steps {
    a = if rng.chance(0.7) { parts[parts.size - 1] } else { operand(edit rng, range, parts) }
    b = operand(edit rng, range, parts)
    if range == :with_calls and rng.chance(0.4) {
      more = operands(edit rng, range, parts)
      parts.push(call(edit rng, a, b, more))
      continue
    }

    next: Expr = match rng.below(if range == :wide { 16 } else { 12 }) {
      0 | 1 => :sum([a, b])
      2 => a.minus(b)
      3 => :sum([b, a, operand(edit rng, range, parts)])
      4 | 5 => :product([a, b])
      6 => a.over(b)
      7 => b.over(a)
      8 => a.pow(rng.below(6) - 2)
      9 => a.pow(2).minus(b.pow(2))
      10 => b.minus(a).negated()
      11 => a.abs()
      12 => :sum(operands(edit rng, range, parts))
      13 => :product(operands(edit rng, range, parts))
      14 => a.plus(leaf(edit rng, range).pow(rng.below(19) - 9))
      else => a.times(b.abs()).plus(b.times(operand(edit rng, range, parts)))
    }

    parts.push(next)
  }

  parts[parts.size - 1]
}

fn call(edit rng: Rng, a: Expr, b: Expr, more: [Expr]) -> Expr {
  if rng.chance(0.6) {
    return :call(
      if rng.chance(0.5) { "min" } else { "max" },
      [a, b] + more.first_items(rng.below(3)),
    )
  }

  name = function_names[rng.below(function_names.size)]
  :call(name, if rng.chance(0.7) { [a] } else { [a, b] })
}

fn operand(edit rng: Rng, range: Range, parts: [Expr]) -> Expr {
  if rng.chance(0.5) { leaf(edit rng, range) } else { parts[rng.below(parts.size)] }
}

fn operands(edit rng: Rng, range: Range, parts: [Expr]) -> List<Expr> {
  List.filled_by(rng.below(6), _ => operand(edit rng, range, parts))
}

fn leaf(edit rng: Rng, range: Range) -> Expr {
  if (range == :scaled and rng.chance(0.5)) or (range == :with_calls and rng.chance(0.05)) {
    sum = parse(scaled_sums[rng.below(scaled_sums.size)]) catch e { panic("{e}") }
    return if rng.chance(0.5) { sum } else { sum.pow(rng.below(9) - 4) }
  }

  if rng.chance(0.3) { return :number(number(edit rng, range)) }
  :variable(names[rng.below(range.variables)])
}

// Raises some variables and sums to powers that add or multiply to about the largest exponent.
pub fn with_huge_powers(edit rng: Rng, original: Expr) -> Expr {
  changed: Expr = match original {
    :number(_) => return original
    :variable(_) => original
    :sum(terms) => :sum(terms.map(term => with_huge_powers(edit rng, term)))
    :product(factors) => :product(factors.map(factor => with_huge_powers(edit rng, factor)))
    :negation(inner) => with_huge_powers(edit rng, inner).negated()
    :power(base, exponent) => with_huge_powers(edit rng, base).pow(exponent)
    :absolute(inner) => with_huge_powers(edit rng, inner).abs()
    :call(name, arguments) => :call(name, arguments.map(part => with_huge_powers(edit rng, part)))
  }

  if not (original is :variable(_) | :sum(_)) or rng.chance(0.75) { return changed }
  exponent = Int.max_value() / (1 + rng.below(2)) - rng.below(3)
  changed.pow(if rng.chance(0.5) { exponent } else { -exponent })
}

// Shuffles the terms of every sum, the factors of every product and the arguments of every min and
// max, and sometimes regroups the terms.
pub fn reordered(edit rng: Rng, original: Expr) -> Expr {
  match original {
    :number(_) | :variable(_) => original
    :sum(terms) => {
      var parts = shuffled(edit rng, terms)
      if not parts.is_empty() and rng.chance(0.3) {
        tail = parts.split_off(1)
        parts.push(:sum(tail))
      }

      :sum(parts)
    }
    :product(factors) => :product(shuffled(edit rng, factors))
    :negation(inner) => reordered(edit rng, inner).negated()
    :power(base, exponent) => reordered(edit rng, base).pow(exponent)
    :absolute(inner) => reordered(edit rng, inner).abs()
    :call(name, arguments) if name == "min" or name == "max" =>
      :call(name, shuffled(edit rng, arguments))
    :call(name, arguments) => :call(name, arguments.map(part => reordered(edit rng, part)))
  }
}

fn shuffled(edit rng: Rng, originals: [Expr]) -> List<Expr> {
  var parts = List<Expr>()
  for original in originals { parts.push(reordered(edit rng, original)) }
  rng.shuffle(edit parts)
  parts
}

// Returns facts that hold at the point, mostly about parts of the subject.
pub fn facts(edit rng: Rng, range: Range, subject: Expr, at: Map<Text, Fraction>) -> List<Fact> {
  comparisons = Relation.all.filter(relation => relation.is_comparison)
  var chosen = List<Fact>()
  for _ in 0..rng.below(7) {
    left = if rng.chance(0.7) { part_of(edit rng, subject) } else { expression(edit rng, range, 1) }
    right: Expr = if rng.chance(0.6) { :number(Fraction(0)) } else { leaf(edit rng, range) }
    candidate = Fact { left, relation: comparisons[rng.below(comparisons.size)], right }
    if model.holds(candidate, at) { chosen.push(candidate) }
  }

  if range != :with_calls { return chosen }
  defined = Fact.defined(part_of(edit rng, subject))
  if rng.chance(0.3) and model.holds(defined, at) { chosen.push(defined) }
  if rng.chance(0.5) { chosen.push(Fact.defined_everywhere("h")) }
  chosen
}

// Returns a fact that gives the variable this value, as a number or as a difference.
pub fn assignment(edit rng: Rng, range: Range, name: Text, value: Fraction) -> Fact {
  offset = number(edit rng, range)
  var left = Expr.variable(name), right = Expr.number(value)
  if rng.chance(0.5) {
    right = Expr.number(value.plus(offset)).minus(:number(offset))
  }

  if rng.chance(0.5) { swap(edit left, edit right) }
  Fact { left, relation: :equal, right }
}

fn part_of(edit rng: Rng, whole: Expr) -> Expr {
  if rng.chance(0.25) { return whole }
  match whole {
    :number(_) | :variable(_) => whole
    :sum(parts) | :product(parts) | :call(_, parts) => {
      if parts.is_empty() { return whole }
      at = rng.below(parts.size)
      part_of(edit rng, parts[at])
    }
    :negation(inner) | :power(inner, _) | :absolute(inner) => part_of(edit rng, inner)
  }
}
