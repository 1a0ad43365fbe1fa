// Simplifies the caller's facts, to find what they say about signs.

part of simplifier

// Given x > 0, an expression's |x| - y becomes x - y, so the fact |x| > y has to become x > y too.
// The facts are read in rounds, each with what the last one knew, so their order doesn't matter.
fn knowledge_from(facts: [Fact], limits: Limits) -> Knowledge {
  claim if succeeds {
    every point: Point {
      if hold_at(facts, point) { result.holds_at(point) }
    }
  }

  claim if fails Problem(problem) {
    problem.is_a_limit() or every point: Point { not hold_at(facts, point) }
  }

  var known = Knowledge([], limits), premises = List<Premise>()
  for _ in 0..=limits.max_rereadings {
    invariant every point: Point {
      if hold_at(facts, point) {
        known.holds_at(point) and knowledge.all_hold(premises, point)
      }
    }

    earlier = Set.of(premises)
    added = premises_of(facts, known, limits).filter(premise => not earlier.has(premise))
    if added.is_empty() { break }
    premises.append(added)
    known = Knowledge(premises, limits)
  }

  for given in facts {
    if given.function_name() is some(name) { known.learn_defined_everywhere(name) }
  }

  known
}

// A fact only holds where it has a value, so its own divisors aren't conditions.
fn premises_of(facts: [Fact], known: Knowledge, limits: Limits) -> List<Premise> {
  claim if succeeds {
    every point: Point {
      if known.holds_at(point) and hold_at(facts, point) { knowledge.all_hold(result, point) }
    }
  }

  claim if fails Problem(problem) {
    problem.is_a_limit()
      or every point: Point { not (known.holds_at(point) and hold_at(facts, point)) }
  }

  var reader = Simplifier { knowledge: known, limits }, premises = List<Premise>()
  for given in facts {
    if given.relation == :defined_everywhere { continue }
    check_depth(given.left)
    check_depth(given.right)
    sum = reader.reduce(given.left.minus(given.right))
    premises.push(Premise { sum, signs: fact.signs_of_difference(given.relation) })
  }

  premises
}
