// Works out the values that the facts give, and what the other facts say once those are in.

part of simplifier

// `learn` has to have accepted the facts, so that none is too deep and no variable has two values.
fn values_given(facts: [Fact], limits: Limits) -> Map<Text, Fraction> {
  var reader = Simplifier { knowledge: Knowledge([], limits), limits }
  var values = Map<Text, Fraction>()
  for given in facts {
    assignment = assignment_in(given) else continue
    values[assignment.name] = reader.worked_out(assignment.arithmetic)
  }

  values
}

// `evaluate` takes powers in other steps, so it could refuse one that `learn` has accepted.
fn Simplifier.worked_out(edit self, arithmetic: Expr) -> Fraction {
  :number(number) = form.render(@reduce(arithmetic)) else panic("numbers alone come to a number")
  number
}

// Given top == 5, an expression's |pay - top| becomes |pay - 5|, so the fact pay > top has to
// become pay > 5 too. This returns just the facts that change.
fn restated(facts: [Fact], values: Map<Text, Fraction>, limits: Limits) -> List<Fact> {
  var changed = List<Fact>()
  for given in facts {
    if given.function_name() is not none or assignment_in(given) is not none { continue }
    if not uses_any(given.left, values) and not uses_any(given.right, values) { continue }
    filled = Fact {
      left: with_values(given.left, values),
      relation: given.relation,
      right: with_values(given.right, values),
    }

    if is_within_limits(filled, limits) { changed.push(filled) }
  }

  changed
}

// A power that's too large in a restated fact is no reason to refuse the expression. But a fact
// that divides by zero once the values are in conflicts with them.
fn is_within_limits(filled: Fact, limits: Limits) -> Bool {
  _ = premises_of([filled], Knowledge([], limits), limits) catch Problem(problem) {
    if problem is :division_by_zero { fail Problem.contradictory_facts }
    return false
  }

  true
}
