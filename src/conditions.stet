// Keeps the divisors and the calls that a result relies on, and turns them into its conditions.

part of simplifier

// Everything that's assumed is true, so the conditions hold.
spec fn Simplifier.assumes_rightly(self, point: Point) -> Bool {
  @has_calls_defined(point) and every base in @assumed_nonzero { base.at(point).is_nonzero() }
}

// This is weaker, since it lets a divisor have no value.
spec fn Simplifier.assumes_no_zero(self, point: Point) -> Bool {
  @has_calls_defined(point) and every base in @assumed_nonzero { base.at(point) != value.zero() }
}

spec fn Simplifier.has_calls_defined(self, point: Point) -> Bool {
  every call in @assumed_defined { call.at(point).is_defined() }
}

// What's been assumed since `earlier` is enough to make `goal` true, and `goal` is enough for it.
spec fn Simplifier.assumes_just(self, earlier: Simplifier, goal: Bool, point: Point) -> Bool {
  (not @assumes_no_zero(point) or (earlier.assumes_no_zero(point) and goal))
    and (not goal or not earlier.assumes_rightly(point) or @assumes_rightly(point))
}

// A term is zero only if something above its line is. A kept sum is noted by its factors.
// allow(may-not-terminate): the kept sums among those factors are nested more deeply.
fn Simplifier.note_divisor(edit self, divisor: Term) {
  claim @assumed_nonzero.has_all(old @assumed_nonzero)
  claim if succeeds {
    every point: Point {
      if @knowledge.holds_at(point) and @assumes_no_zero(point) {
        divisor.at(point) != value.zero()
      }
    }
  }

  claim if fails problem {
    problem.is_a_limit()
      or (problem is :division_by_zero and every point: Point {
        if @knowledge.holds_at(point) { not divisor.at(point).is_nonzero() }
      })
  }

  claim every point: Point {
    if (old self).assumes_rightly(point) and divisor.at(point).is_nonzero() {
      @assumes_rightly(point)
    }
  }

  if divisor.coefficient.is_zero() { fail Problem.division_by_zero }
  above = divisor.numerator()
  proof zero_only_above(divisor)
  for at, factor in above {
    invariant every point: Point {
      if @knowledge.holds_at(point) and @assumes_no_zero(point) {
        every done in above[..at] { done.base.at(point) != value.zero() }
      }
    }

    if factor.base is :kept(_, _) {
      @note_divisor(cleared(factor.base, @limits))
      continue
    }

    signs = @knowledge.signs_of_base(factor.base)
    if not signs.zero { continue }
    prove every point: Point {
      if divisor.at(point).is_nonzero() {
        factor.base.at(point).is_defined() and factor.base.at(point).sign() != 0
      }
    } by {
      value.zero_by_top(factor.base.at(point))
    }

    if not signs.negative and not signs.positive { fail Problem.division_by_zero }
    @assumed_nonzero.add(factor.base)
  }
}

// Canceling can leave a divisor that the original didn't show, as (x - 1)/(x^2 - 1) leaves x + 1.
// Simplifying again would ask for x + 1 != 0, so the condition on x^2 - 1 is split to say that now.
fn Simplifier.note_new_divisors(edit self, sum: [Term]) {
  claim if succeeds {
    every point: Point {
      if @knowledge.holds_at(point) and @assumes_rightly(point) {
        (old self).assumes_no_zero(point)
      }
    }
  }

  claim if fails problem {
    problem.is_a_limit()
      or (problem is :division_by_zero and every point: Point {
        if @knowledge.holds_at(point) {
          not ((old self).assumes_rightly(point) and sum_at(sum, point).is_defined())
        }
      })
  }

  claim if succeeds {
    every point: Point {
      if (old self).assumes_rightly(point) and sum_at(sum, point).is_defined() {
        @assumes_rightly(point)
      }
    }
  }

  earlier = replace(edit @assumed_nonzero, Set())
  @note_divisors_in(sum)
  spec shown = @assumed_nonzero
  added = @assumed_nonzero.difference(earlier).keys()
  index = VariableIndex(added)
  unshown = earlier.difference(@assumed_nonzero).keys()
  for at, base in unshown {
    invariant @assumed_nonzero.has_all(shown)
    invariant every point: Point {
      if @knowledge.holds_at(point) and @assumes_rightly(point) {
        every done in unshown[..at] { done.at(point) != value.zero() }
      }
    }

    invariant every point: Point {
      if (old self).assumes_rightly(point) and sum_at(sum, point).is_defined() {
        @assumes_rightly(point)
      }
    }

    related = index.related_to(base).map(position => added[position])
    prove every divisor in related { @assumed_nonzero.has(divisor) }
    @note_divisor(left_after(base, related, @limits))
  }
}

// Returns what's left of the base once it's divided by the others.
fn left_after(base: Base, others: [Base], limits: Limits) -> Term {
  claim if succeeds {
    every point: Point {
      if base.at(point).is_defined() and (every other in others { other.at(point).is_nonzero() }) {
        result.at(point).is_defined()
          and result.at(point).is_nonzero() == base.at(point).is_nonzero()
      }
    }
  }

  claim if fails problem { problem.is_a_limit() }

  divisors = others.map(other => Factor { base: other, exponent: -1 })
  prove every point: Point {
    if every other in others { other.at(point).is_nonzero() } {
      factors_at(divisors, point).is_nonzero()
    }
  }

  cancel(multiply([Term.of(base), Term { factors: divisors }]), limits)
}

// allow(may-not-terminate): it only goes into the sum's own groups and calls.
fn Simplifier.note_divisors_in(edit self, sum: [Term]) {
  claim every point: Point {
    if (old self).assumes_rightly(point) and sum_at(sum, point).is_defined() {
      @assumes_rightly(point)
    }
  }

  claim if fails problem {
    problem.is_a_limit()
      or (problem is :division_by_zero and every point: Point {
        if @knowledge.holds_at(point) { not sum_at(sum, point).is_defined() }
      })
  }

  for factor in sum.flat_map(term => term.factors) {
    prove every point: Point {
      if sum_at(sum, point).is_defined() { factor.at(point).is_defined() }
    }

    if factor.exponent < 0 { @note_divisor(Term.of(factor.base)) }
    if factor.base is :group(terms, _) | :kept(terms, _) { @note_divisors_in(terms) }
    if factor.base is :call(call) {
      for argument in call.arguments { @note_divisors_in(argument) }
    }
  }
}

// A fact only holds where all its parts have values, so what its calls assume needs no condition.
// They're read with all that's known, so that their arguments come out as the expression's do.
fn Simplifier.drop_implied_by(edit self, facts: [Fact]) {
  claim if succeeds {
    every point: Point {
      if @knowledge.holds_at(point) and hold_at(facts, point) {
        @assumes_rightly(point) == (old self).assumes_rightly(point)
      }
    }
  }

  claim if fails problem {
    problem.is_a_limit()
      or every point: Point { not (@knowledge.holds_at(point) and hold_at(facts, point)) }
  }

  nonzero = replace(edit @assumed_nonzero, Set())
  defined = replace(edit @assumed_defined, Set())
  for given in facts {
    invariant every point: Point {
      if @knowledge.holds_at(point) and hold_at(facts, point) { @assumes_rightly(point) }
    }

    if given.relation == :defined_everywhere { continue }
    if has_call(given.left) or has_call(given.right) { _ = @reduce(given.left.minus(given.right)) }
  }

  @assumed_nonzero = nonzero.difference(@assumed_nonzero)
  @assumed_defined = defined.difference(@assumed_defined)
}

fn has_call(expression: Expr) -> Bool {
  match expression {
    :number(_) | :variable(_) => false
    :sum(parts) | :product(parts) => parts.any(part => has_call(part))
    :negation(inner) | :power(inner, _) | :absolute(inner) => has_call(inner)
    :call(_, _) => true
  }
}

fn Simplifier.conditions(self) -> List<Fact> {
  claim every point: Point { hold_at(result, point) == @assumes_rightly(point) }

  in_order(@assumed_nonzero).map(is_not_zero)
    + in_order(@assumed_defined).map(call => Fact.defined(form.render_base(call)))
}

fn in_order(assumed: Set<Base>) -> List<Base> {
  var bases = assumed.keys()
  bases.sort_with((a, b) => form.compare_bases(a, b) < 0)
  bases
}

fn is_not_zero(base: Base) -> Fact {
  claim every point: Point { result.holds_at(point) == base.at(point).is_nonzero() } by {
    value.zero_by_top(base.at(point))
  }

  Fact { left: form.render_base(base), relation: :unequal }
}
