// The one order in which factors and terms are kept. Each function returns a negative number if
// `a` goes first, a positive one if `b` does, and 0 only if they're the same.

part of form

// Variables go first, by name, and then calls, groups and kept sums.
pub fn compare_bases(a: Base, b: Base) -> Int {
  claim (result == 0) == (a == b)

  match (a, b) {
    (:variable(x), :variable(y)) => compare(x[..], y[..])
    (:call(x), :call(y)) => compare_calls(x, y)
    (:group(x, of_x), :group(y, of_y)) => {
      by_terms = compare_sums(x, y)
      if by_terms != 0 { by_terms } else { compare(of_x, of_y) }
    }
    (:kept(x, of_x), :kept(y, of_y)) => {
      by_terms = compare_sums(x, y)
      if by_terms != 0 { by_terms } else { compare_contents(of_x, of_y) }
    }
    (:variable(_), _) | (:call(_), :group(_, _) | :kept(_, _)) | (:group(_, _), :kept(_, _)) => -1
    (_, :variable(_) | :call(_)) | (:kept(_, _), :group(_, _)) => 1
  }
}

fn compare_calls(a: Call, b: Call) -> Int {
  claim (result == 0) == (a == b)

  if a.name != b.name { return compare(a.name[..], b.name[..]) }
  if a.arguments.size != b.arguments.size { return compare(a.arguments.size, b.arguments.size) }
  for at, left in a.arguments {
    by_argument = compare_sums(left, b.arguments[at])
    if by_argument != 0 { return by_argument }
  }

  0
}

// Compares what two factors are powers of, where b goes before |b|.
pub fn compare_unknowns(a: Factor, b: Factor) -> Int {
  claim (result == 0) == (a.base == b.base and a.is_absolute == b.is_absolute)

  by_base = compare_bases(a.base, b.base)
  if by_base != 0 { by_base } else { compare(a.is_absolute, b.is_absolute) }
}

// Higher powers of earlier variables go first, as in x^2 + x*y + x + y + 1. This is lexicographic
// order, which the division of polynomials relies on.
fn compare_factors(a: [Factor], b: [Factor]) -> Int {
  claim (result == 0) == (a == b)

  for at, left in a {
    right = b.get(at) else return -1
    by_unknown = compare_unknowns(left, right)
    if by_unknown != 0 { return by_unknown }
    if left.exponent != right.exponent { return compare(right.exponent, left.exponent) }
  }

  compare(b.size, a.size)
}

// The order of the arguments of min and max, where a number goes last, as it does in a sum.
pub fn compare_arguments(a: [Term], b: [Term]) -> Int {
  by_kind = compare(is_number(a), is_number(b))
  if by_kind != 0 { by_kind } else { compare_sums(a, b) }
}

fn is_number(sum: [Term]) -> Bool { sum.all(term => term.factors.is_empty()) }

fn compare_sums(a: [Term], b: [Term]) -> Int {
  claim (result == 0) == (a == b)

  if a.size != b.size { return compare(a.size, b.size) }
  for at, left in a {
    right = b[at]
    by_factors = compare_factors(left.factors, right.factors)
    if by_factors != 0 { return by_factors }
    if left.coefficient != right.coefficient {
      return compare_unequal(left.coefficient, right.coefficient)
    }
  }

  0
}

fn compare_contents(a: Content, b: Content) -> Int {
  if a.number != b.number { return compare_unequal(a.number, b.number) }
  compare(a.is_multiple, b.is_multiple)
}

fn compare_unequal(a: Fraction, b: Fraction) -> Int {
  if a.minus(b).is_negative() { -1 } else { 1 }
}

fn compare<T: Ordered>(a: T, b: T) -> Int {
  if a < b { -1 } else if a == b { 0 } else { 1 }
}
