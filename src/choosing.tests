import random
import ./fact
import ./fraction { Fraction }
import ./form { Base, Factor }
import ./knowledge { Premise }

fn drawn_term(edit rng: random.Rng, depth: Int) -> Term {
  var parts: List<Term> = [
    Term { coefficient: Fraction(rng.between(1, 3) * (rng.below(2) * 2 - 1), rng.between(1, 3)) },
  ]
  for _ in 0..rng.below(3) {
    base: Base = if depth > 0 and rng.chance(0.2) {
      :call(Frozen.of(form.Call {
        name: if rng.chance(0.5) { "min" } else { "max" },
        arguments: [drawn_sum(edit rng, 0), drawn_sum(edit rng, 0)],
      }))
    } else {
      :variable("x{rng.below(3)}")
    }

    parts.push(Term {
      factors: [
        Factor { base, is_absolute: rng.chance(0.2), exponent: [1, 1, 2, -1][rng.below(4)] },
      ],
    })
  }

  form.multiply(parts)
}

fn drawn_sum(edit rng: random.Rng, depth: Int) -> List<Term> {
  gather(List.filled_by(rng.between(1, 2), _ => drawn_term(edit rng, depth)))
}

test "the trials never rule out an argument that's known to cover another" {
  set_time_limit(120s)
  for seed in 0..300 {
    var rng = random.new(seed)
    sums = List.filled_by(6, _ => drawn_sum(edit rng, 1))
    premises = List.filled_by(rng.below(3), _ => Premise {
      sum: drawn_sum(edit rng, 0),
      signs: fact.signs_of_difference(fact.Relation.all[rng.below(6)]),
    })

    knowledge = Knowledge(premises, Limits {}) catch _ { continue }
    kind: Extreme = if seed % 2 == 0 { :min } else { :max }
    arguments = sums.map(sum => Argument { written: sum, sum })
    contest = Contest { kind, arguments, knowledge, limits: Limits {}, trials: none }
    trials = Trials(sums, knowledge)
    for at in 0..sums.size {
      rivals = trials.rivals(kind, at)
      for other in 0..sums.size {
        expect rivals.has(other) or not contest.is_known_to_cover(other, at)
      }
    }
  }
}
