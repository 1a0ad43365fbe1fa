// Works out the values that the facts give, and what the other facts say once those are in.

part of simplifier

// `knowledge_from` has to have accepted the facts, so that none is too deep and no variable has two
// values.
fn values_given(facts: [Fact], limits: Limits) -> Map<Text, Fraction> {
  claim if succeeds {
    every name: Text {
      result.has(name) == any given in facts { gives_value(given, name) }
    }
  }

  claim if succeeds {
    every point: Point {
      if hold_at(facts, point) { are_values_at(result, point) }
    }
  }

  claim if fails Problem(problem) {
    problem.is_a_limit() or every point: Point { not hold_at(facts, point) }
  }

  var reader = Simplifier { knowledge: Knowledge([], limits), limits }
  var values = Map<Text, Fraction>()
  for given in facts {
    assignment = assignment_in(given) else continue
    values[assignment.name] = reader.worked_out(assignment.arithmetic)
  }

  values
}

// `evaluate` takes powers in other steps, so it could refuse one that `knowledge_from` has
// accepted.
fn Simplifier.worked_out(edit self, arithmetic: Expr) -> Fraction {
  claim if succeeds {
    every point: Point {
      if @knowledge.holds_at(point) { arithmetic.at(point).is_kept_by(result.value()) }
    }
  }

  claim if fails problem { @rightly_refuses(arithmetic, problem) }

  :number(number) = form.render(@reduce(arithmetic)) else panic("numbers alone come to a number")
  number
}

// Given top == 5, an expression's |pay - top| becomes |pay - 5|, so the fact pay > top has to
// become pay > 5 too. This returns just the facts that change.
fn restated(facts: [Fact], values: Map<Text, Fraction>, limits: Limits) -> List<Fact> {
  claim if succeeds {
    every point: Point {
      if hold_at(facts, point) and are_values_at(values, point) { hold_at(result, point) }
    }
  }

  claim if fails Problem(_) {
    every point: Point { not (hold_at(facts, point) and are_values_at(values, point)) }
  }

  var changed = List<Fact>()
  for given in facts {
    if given.relation == :defined_everywhere or assignment_in(given) is not none { continue }
    if not is_about_any(given, values) { continue }
    filled = Fact {
      left: with_values(given.left, values),
      relation: given.relation,
      right: with_values(given.right, values),
    }

    if is_within_limits(filled, limits) { changed.push(filled) }
  }

  changed
}

// Long numbers in a restated fact are no reason to refuse the expression, or to wait. But a fact
// that divides by zero once the values are in conflicts with them.
fn is_within_limits(filled: Fact, limits: Limits) -> Bool {
  claim if fails Problem(_) {
    every point: Point { not filled.holds_at(point) }
  }

  if not number_sizes.are_within(filled, limits.max_fact_bits) { return false }

  _ = premises_of([filled], Knowledge([], limits), limits) catch Problem(problem) {
    if problem is :division_by_zero { fail Problem.contradictory_facts }
    return false
  }

  true
}

// No rewrite brings in a variable, but that isn't proved.
fn Simplified.check_free_of(self, values: Map<Text, Fraction>) {
  claim every name: Text {
    if values.has(name) { not @mentions(name) }
  }

  if uses_any(@expression, values)
      or @conditions.any(condition => is_about_any(condition, values)) {
    panic("a variable that was replaced never comes back")
  }
}

fn is_about_any(given: Fact, values: Map<Text, Fraction>) -> Bool {
  uses_any(given.left, values) or uses_any(given.right, values)
}
