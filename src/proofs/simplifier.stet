// Why flattening a sum into terms keeps its value, and where a term can be zero.

part of simplifier

spec fn signed(number: Value, is_negated: Bool) -> Value {
  if is_negated { number.negated() } else { number }
}

spec fn total_of(parts: [Expr], point: Point) -> Value { total(values_of(parts, point)) }

proof fn next_part_added(start: [Term], parts: [Expr], at: Int, is_negated: Bool) {
  require 0 <= at < parts.size
  claim every point: Point {
    total_of(parts[..at + 1], point) == total_of(parts[..at], point).plus(parts[at].at(point))
      and sum_at(start, point).plus(signed(total_of(parts[..at + 1], point), is_negated))
        == sum_at(start, point)
          .plus(signed(total_of(parts[..at], point), is_negated))
          .plus(signed(parts[at].at(point), is_negated))
  } by {
    prove parts[..at + 1] == parts[..at] + [parts[at]]
    expr.one_part_more(parts[..at], parts[at])
    value.times_distributes(value.minus_one(), total_of(parts[..at], point), parts[at].at(point))
    value.plus_associates(
      sum_at(start, point),
      signed(total_of(parts[..at], point), is_negated),
      signed(parts[at].at(point), is_negated),
    )
  }
}

proof fn negated_twice(inner: Expr) {
  claim every point: Point { inner.at(point).negated().negated() == inner.at(point) } by {
    value.negation_cancels(inner.at(point))
  }
}

proof fn zero_only_above(term: Term) {
  require term.coefficient.top() != 0
  claim every point: Point {
    if term.at(point) == value.zero() {
      any factor in term.factors {
        factor.exponent > 0 and factor.base.at(point) == value.zero()
      }
    }
  }

  claim every point: Point {
    if term.at(point).is_nonzero() {
      every factor in term.factors { factor.exponent <= 0 or factor.base.at(point).is_nonzero() }
    }
  }
}
