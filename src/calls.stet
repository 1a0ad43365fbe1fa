// Simplifies a call's arguments, and notes the calls that might have no value.

part of simplifier

fn Simplifier.reduce_call(edit self, name: Text, arguments: List<Expr>) -> List<Term> {
  claim if succeeds { @has_reduced(old self, :call(name, arguments), result) }
  claim if fails problem { @rightly_refuses(:call(name, arguments), problem) }

  proof call_by_parts(name, arguments)
  if not expr.takes(name, arguments.size) { fail Problem.wrong_arguments(name) }
  if name == "abs" { return @knowledge.absolute(@gathered(arguments[0]), @limits) }
  if extreme.named(name) is some(kind) { return @reduce_extreme(kind, name, arguments) }
  call = Base.call(Frozen.of(Call { name, arguments: @reduce_each(arguments) }))
  prove every point: Point {
    if @knowledge.holds_at(point) and all_defined(arguments, point) {
      call.at(point) == point.answer(name, values_of(arguments, point))
    }
  }

  if not @knowledge.is_defined_everywhere(name) { @assumed_defined.add(call) }
  [Term.of(call)]
}

fn Simplifier.reduce_each(edit self, arguments: [Expr]) -> List<List<Term>> {
  claim if succeeds {
    every point: Point {
      if @knowledge.holds_at(point) {
        @assumes_just(old self, all_defined(arguments, point), point)
          and if all_defined(arguments, point) {
            form.arguments_at(result, point) == values_of(arguments, point)
          }
      }
    }
  }

  claim if fails problem { @rightly_refuses_one(arguments, problem) }

  var sums = List<List<Term>>()
  for at, argument in arguments {
    invariant sums.size == at
    invariant every point: Point {
      if @knowledge.holds_at(point) {
        @assumes_just(old self, all_defined(arguments[..at], point), point)
      }
    }

    invariant every point: Point {
      if @knowledge.holds_at(point) {
        every done in 0..at {
          arguments[done].at(point).is_kept_by(sum_at(sums[done], point))
        }
      }
    }

    sums.push(@reduce(argument))
  }

  sums
}

fn Simplifier.reduce_extreme(
  edit self,
  kind: Extreme,
  name: Text,
  arguments: List<Expr>,
) -> List<Term> {
  proved require extreme.named(name) == kind
  claim if succeeds { @has_reduced(old self, :call(name, arguments), result) }
  claim if fails problem { @rightly_refuses(:call(name, arguments), problem) }

  needed =
    choosing.needed(kind, @arguments_of(kind, name, :call(name, arguments)), @knowledge, @limits)

  // It may yet be raised to a power, so it mustn't be settled.
  if needed is [only] { return only.written }
  sums = needed.map(argument => argument.sum)
  prove every point: Point {
    form.arguments_at(sums, point) == choosing.values_at(needed, point)
  }

  [Term.of(:call(Frozen.of(Call { name, arguments: sums })))]
}

// Nested calls become one list, whether they were written that way or simplify to it.
fn Simplifier.arguments_of(
  edit self,
  kind: Extreme,
  name: Text,
  expression: Expr,
) -> List<Argument> {
  proved require extreme.named(name) == kind
  claim if succeeds {
    every point: Point {
      if @knowledge.holds_at(point) {
        @assumes_just(old self, expression.at(point).is_defined(), point)
          and come_to(kind, result, expression.at(point), point)
      }
    }
  }

  claim if fails problem { @rightly_refuses(expression, problem) }

  if expression is :call(called, arguments) and called == name {
    if arguments.is_empty() { fail Problem.wrong_arguments(name) }
    return @arguments_of_each(kind, name, arguments)
  }

  written = @gathered(expression)
  flattened(kind, name, written, shorten(settled_sum(written, @limits), @limits))
}

fn Simplifier.arguments_of_each(
  edit self,
  kind: Extreme,
  name: Text,
  arguments: [Expr],
) -> List<Argument> {
  proved require extreme.named(name) == kind
  claim if succeeds {
    every point: Point {
      if @knowledge.holds_at(point) {
        @assumes_just(old self, all_defined(arguments, point), point)
          and come_to(kind, result, kind.of(values_of(arguments, point)), point)
      }
    }
  }

  claim if fails problem { @rightly_refuses_one(arguments, problem) }

  var found = List<Argument>()
  for at, argument in arguments {
    more = @arguments_of(kind, name, argument)
    proof arguments_added(kind, arguments, at, found, more)
    found.append(more)
  }

  found
}

fn flattened(kind: Extreme, name: Text, written: List<Term>, sum: List<Term>) -> List<Argument> {
  proved require extreme.named(name) == kind, form.keeps_value(written, sum)
  claim every point: Point { come_to(kind, result, sum_at(written, point), point) }

  if sum is [
    Term { coefficient, factors: [Factor { base: :call(call), is_absolute: false, exponent: 1 }] },
  ]
      and coefficient.is_one()
      and call.name == name {
    found = call.arguments.map(inner => Argument { written: inner, sum: inner })
    prove every point: Point {
      choosing.values_at(found, point) == form.arguments_at(call.arguments, point)
    }

    prove every point: Point {
      sum_at(sum, point) == expr.call_at(name, choosing.values_at(found, point), point)
    }

    return found
  }

  [Argument { written, sum }]
}

// A fact only holds where all its parts have values, so what its calls assume needs no condition.
// They're read with all that's known, so that their arguments come out as the expression's do.
fn Simplifier.drop_implied_by(edit self, facts: [Fact]) {
  claim if succeeds {
    every point: Point {
      if @knowledge.holds_at(point) and hold_at(facts, point) {
        @assumes_rightly(point) == (old self).assumes_rightly(point)
      }
    }
  }

  claim if fails problem {
    problem.is_a_limit()
      or every point: Point { not (@knowledge.holds_at(point) and hold_at(facts, point)) }
  }

  nonzero = replace(edit @assumed_nonzero, Set())
  defined = replace(edit @assumed_defined, Set())
  for given in facts {
    invariant every point: Point {
      if @knowledge.holds_at(point) and hold_at(facts, point) { @assumes_rightly(point) }
    }

    if given.function_name() is not none { continue }
    if has_call(given.left) or has_call(given.right) { _ = @reduce(given.left.minus(given.right)) }
  }

  @assumed_nonzero = nonzero.difference(@assumed_nonzero)
  @assumed_defined = defined.difference(@assumed_defined)
}

fn has_call(expression: Expr) -> Bool {
  match expression {
    :number(_) | :variable(_) => false
    :sum(parts) | :product(parts) => parts.any(part => has_call(part))
    :negation(inner) | :power(inner, _) | :absolute(inner) => has_call(inner)
    :call(_, _) => true
  }
}
