// Why flattening a product into operands, and multiplying those, keeps its value.

part of simplifier

spec fn product_of(parts: [Expr], point: Point) -> Value { product(values_of(parts, point)) }

// A power, which has no value if its base is a divisor and is zero, whatever the exponent.
spec fn raised(base: Value, exponent: Int, is_divisor: Bool) -> Value {
  if is_divisor and base == value.zero() { value.undefined() } else { base.power(exponent) }
}

spec fn Operand.at(self, point: Point) -> Value {
  raised(sum_at(@sum, point), @exponent, @is_divisor)
}

spec fn operands_at(operands: [Operand], point: Point) -> Value {
  product(operands.map(operand => operand.at(point)))
}

spec fn have_sums(operands: [Operand], point: Point) -> Bool {
  every operand in operands { sum_at(operand.sum, point).is_defined() }
}

// Each thing that a product multiplies or divides by has a value, though it may be zero.
spec fn has_operands(expression: Expr, point: Point) -> Bool {
  claim if expression.at(point).is_defined() { result }

  match expression {
    :product(parts) => every part in parts { has_operands(part, point) }
    :power(base, exponent) => if exponent == 0 {
      base.at(point).is_defined()
    } else {
      has_operands(base, point)
    }
    :negation(inner) => has_operands(inner, point)
    :number(_) | :variable(_) | :sum(_) | :absolute(_) | :call(_, _) =>
      expression.at(point).is_defined()
  }
}

spec fn all_have_operands(parts: [Expr], point: Point) -> Bool {
  every part in parts { has_operands(part, point) }
}

spec fn is_multiplied_by(before: [Operand], factor: Value, after: [Operand], point: Point) -> Bool {
  operands_at(after, point) == operands_at(before, point).times(factor)
    and (have_sums(after, point) or not have_sums(before, point))
}

// The operands that are divisors have been noted.
spec fn Simplifier.has_noted(self, earlier: Simplifier, operands: [Operand], point: Point) -> Bool {
  (not @assumes_no_zero(point) or earlier.assumes_no_zero(point))
    and (not earlier.knowledge.holds_at(point)
      or not have_sums(operands, point)
      or @assumes_just(earlier, operands_at(operands, point).is_defined(), point))
}

proof fn operand_added(operands: [Operand], last: Operand) {
  claim every point: Point {
    operands_at(operands + [last], point) == operands_at(operands, point).times(last.at(point))
  } by {
    value.joined(operands.map(operand => operand.at(point)), [last.at(point)])
  }
}

proof fn raised_product(start: Value, a: Value, b: Value, exponent: Int, is_divisor: Bool) {
  claim start.times(raised(a.times(b), exponent, is_divisor))
    == start.times(raised(a, exponent, is_divisor)).times(raised(b, exponent, is_divisor))

  value.power_of_times(a, b, exponent)
  value.times_associates(start, raised(a, exponent, is_divisor), raised(b, exponent, is_divisor))
}

proof fn next_part_multiplied(
  start: [Operand],
  parts: [Expr],
  at: Int,
  exponent: Int,
  is_divisor: Bool,
) {
  require 0 <= at < parts.size
  claim every point: Point {
    all_have_operands(parts[..at + 1], point)
      == (all_have_operands(parts[..at], point) and has_operands(parts[at], point))
  }

  claim every point: Point {
    operands_at(start, point)
        .times(raised(product_of(parts[..at + 1], point), exponent, is_divisor))
      == operands_at(start, point)
        .times(raised(product_of(parts[..at], point), exponent, is_divisor))
        .times(raised(parts[at].at(point), exponent, is_divisor))
  } by {
    expr.one_part_more(parts[..at], parts[at])
    raised_product(
      operands_at(start, point),
      product_of(parts[..at], point),
      parts[at].at(point),
      exponent,
      is_divisor,
    )
  }
}

proof fn sign_multiplied(start: [Operand], inner: Expr, exponent: Int, is_divisor: Bool) {
  claim every point: Point {
    operands_at(start, point).times(raised(inner.at(point).negated(), exponent, is_divisor))
      == operands_at(start, point)
        .times(raised(value.minus_one(), exponent, is_divisor))
        .times(raised(inner.at(point), exponent, is_divisor))
  } by {
    raised_product(
      operands_at(start, point),
      value.minus_one(),
      inner.at(point),
      exponent,
      is_divisor,
    )
  }
}

proof fn raised_twice(base: Expr, inner: Int, outer: Int, is_divisor: Bool) {
  require inner != 0, outer > 0 or (outer < 0 and is_divisor)
  claim every point: Point {
    raised(base.at(point).power(inner), outer, is_divisor)
      == raised(base.at(point), outer * inner, is_divisor or inner < 0)
  } by {
    value.exponents_multiply(base.at(point), inner, outer)
  }
}

spec fn sums_at(sums: [List<Term>], point: Point) -> Value {
  product(sums.map(sum => sum_at(sum, point)))
}

// An operand can go in either list.
proof fn next_operand(operands: [Operand], at: Int, factors: [Term], sums: [List<Term>]) {
  require 0 <= at < operands.size

  spec next = operands[at]
  claim every point: Point {
    operands_at(operands[..at + 1], point)
        == operands_at(operands[..at], point).times(next.at(point))
      and have_sums(operands[..at + 1], point)
        == (have_sums(operands[..at], point) and sum_at(next.sum, point).is_defined())
  } by {
    operand_added(operands[..at], next)
  }

  claim every point: Point {
    product_at(factors, point).times(sums_at(sums + [next.sum], point))
        == product_at(factors, point).times(sums_at(sums, point)).times(sum_at(next.sum, point))
      and product_at(factors, point).times(next.at(point)).times(sums_at(sums, point))
        == product_at(factors, point).times(sums_at(sums, point)).times(next.at(point))
  } by {
    value.joined(sums.map(sum => sum_at(sum, point)), [sum_at(next.sum, point)])
    value.times_associates(
      product_at(factors, point),
      sums_at(sums, point),
      sum_at(next.sum, point),
    )
  }
}

proof fn each_sum_kept(sums: [List<Term>], terms: [Term]) {
  require sums.size == terms.size,
    every at in 0..sums.size { form.keeps_value(sums[at], [terms[at]]) }
  claim every point: Point { sums_at(sums, point).is_kept_by(product_at(terms, point)) } by {
    value.each_kept(sums.map(sum => sum_at(sum, point)), terms.map(term => term.at(point)))
  }
}

// Only the sum may differ, and it keeps its value.
spec fn Operand.is_rewritten_from(self, original: Operand) -> Bool {
  @exponent == original.exponent
    and @is_divisor == original.is_divisor
    and form.keeps_value(original.sum, @sum)
}

spec fn are_rewritten(before: [Operand], after: [Operand]) -> Bool {
  before.size == after.size
    and every at in 0..before.size { after[at].is_rewritten_from(before[at]) }
}

proof fn operands_rewritten(before: [Operand], after: [Operand]) {
  require are_rewritten(before, after)
  claim every point: Point {
    if have_sums(before, point) {
      have_sums(after, point) and operands_at(after, point) == operands_at(before, point)
    }
  } by {
    if have_sums(before, point) {
      prove after.map(operand => operand.at(point)) == before.map(operand => operand.at(point))
    }
  }
}
