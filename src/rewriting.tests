import random { Rng }

fn drawn_group(edit rng: Rng) -> Term {
  first = Term.of(:variable("x{rng.below(9)}"))
  second = if rng.chance(0.8) { Term {} } else { Term.of(:variable("y{rng.below(2)}")) }
  Term.of(Base.in_parentheses(gather([
    first,
    if rng.chance(0.8) { second } else { second.negated() },
  ])))
}

// Products of the same few sums, so that they overlap and often cancel once they're multiplied out.
fn drawn_products(edit rng: Rng) -> List<Term> {
  groups = List.filled_by(8, _ => drawn_group(edit rng))
  var terms = List<Term>()
  for _ in 0..rng.between(1, 3) {
    count = rng.below(groups.size)
    terms.push(multiply(groups[..count + 1]))
    for part in groups[count].factors[0].base.terms() {
      if rng.chance(0.6) { terms.push(multiply(groups[..count] + [part.negated()])) }
    }
  }

  gather(terms)
}

test "passing over the terms that sprawl never changes what's multiplied out" {
  set_time_limit(240s)
  for seed in 0..300 {
    var rng = random.new(seed)
    sum = drawn_products(edit rng)
    if sum.is_empty() { continue }
    expect multiplied_out_except(sum, Set(), Limits {}) == overlaps_added(sum, Set(), Limits {})
  }
}
