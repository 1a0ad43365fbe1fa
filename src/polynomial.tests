import random { Rng }

fn sample(edit rng: Rng) -> List<Term> {
  var terms = List<Term>()
  for _ in 0..3 {
    var term = Term { coefficient: Fraction(rng.below(7) - 3) }
    for name in ["x", "y", "z"] {
      if rng.chance(0.4) {
        term.factors.push(Factor { base: :variable(name), exponent: 1 + rng.below(2) })
      }
    }

    terms.push(term)
  }

  add_like_terms(terms)
}

fn times(a: [Term], b: [Term]) -> List<Term> {
  add_like_terms(a.flat_map(left => b.map(right => form.multiply([left, right]))))
}

test "a planted common factor is found, and nothing shared is left" (seed: Int) {
  var rng = random.new(seed)
  planted = sample(edit rng)
  a = times(planted, sample(edit rng))
  b = times(planted, sample(edit rng))
  if is_constant(planted) or a.is_empty() or b.is_empty() { return }

  generous = Limits { max_effort: 100_000_000 }
  found = factor_pair(a, b, generous) else panic("the planted factor was missed")
  expect times(found.common, found.left) == a
  expect times(found.common, found.right) == b
  expect factor_pair(found.left, found.right, generous) is none
  expect factor_pair(planted, found.common, generous) is some(rest) and is_constant(rest.left)
  expect factor_pair(a, b, Limits { max_effort: 0 }) is none
}
