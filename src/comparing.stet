// Compares two forms of one formula by how long their numbers are, to say which should stay.

part of rewriting

import big { Nat }

// Compares two ways to write a product. They only differ by choice if one has a large power, and
// then the shorter numbers win. Failing that, a whole sum that's kept stays, or the shorter one
// wins, or the one that keeps more numbers inside.
pub fn is_tidier(a: Term, b: Term) -> Bool {
  if not hides_kept_sum(a) and not hides_kept_sum(b) { return false }
  by_numbers = longest_number([a]).compare(longest_number([b]))
  if by_numbers != 0 { return by_numbers < 0 }
  if b.factors.any(factor => factor.base is :kept(_, content) and not content.is_multiple) {
    return false
  }

  if a.length() != b.length() {
    a.length() < b.length()
  } else {
    a.has_kept_sum() and not b.has_kept_sum()
  }
}

// Whether a rewrite made a long number from a kept sum, as multiplying out (r/12 + 1)^9 would. A
// square or a cube only counts if the rewrite is longer too.
fn spills_numbers(before: [Term], after: [Term]) -> Bool {
  before.any(hides_kept_sum)
    and has_longer_number(after, before)
    and (before.any(hides_high_power) or length(after) > length(before))
}

fn has_longer_number(a: [Term], b: [Term]) -> Bool {
  longest_number(a).compare(longest_number(b)) > 0
}

// Whether there's a kept sum anywhere under an exponent that's past a cube.
// allow(may-not-terminate): it only goes into the term's own sums.
fn hides_high_power(term: Term) -> Bool {
  exponents_in(term).any(((base, exponent)) => match base {
    :variable(_) | :call(_) => false
    :group(terms, _) if is_past_cube(exponent) => terms.any(hides_kept_sum)
    :group(terms, _) => terms.any(hides_high_power)
    :kept(terms, _) => is_past_cube(exponent) or terms.any(hides_high_power)
  })
}

fn hides_kept_sum(term: Term) -> Bool {
  term.factors.any(factor => match factor.base {
    :variable(_) | :call(_) => false
    :group(terms, _) => terms.any(hides_kept_sum)
    :kept(_, _) => true
  })
}

// The largest numerator or denominator anywhere in the sum.
fn longest_number(sum: [Term]) -> Nat {
  var longest = Nat.from_u64(largest_short_number)
  for term in sum {
    longest = larger(longest, larger_part(term.coefficient))
    for factor in term.factors {
      if factor.base is :group(terms, _) | :kept(terms, _) {
        longest = larger(longest, longest_number(terms))
      }
    }
  }

  longest
}

// The larger of a number's two parts. Short ones all count as the same.
fn larger_part(number: Fraction) -> Nat {
  larger(
    larger(Nat.from_u64(largest_short_number), number.numerator.magnitude),
    number.denominator.magnitude,
  )
}

fn larger(take a: Nat, b: Nat) -> Nat {
  if a.compare(b) < 0 { b } else { a }
}
