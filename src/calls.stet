// Simplifies a call's arguments, and notes the calls that might have no value.

part of simplifier

fn Simplifier.reduce_call(edit self, name: Text, arguments: List<Expr>) -> List<Term> {
  claim if succeeds { @has_reduced(old self, :call(name, arguments), result) }
  claim if fails problem { @rightly_refuses(:call(name, arguments), problem) }

  proof call_by_parts(name, arguments)
  if not expr.takes(name, arguments.size) { fail Problem.wrong_arguments(name) }
  if name == "abs" { return @knowledge.absolute(@gathered(arguments[0]), @limits) }
  if extreme.named(name) is some(kind) { return @reduce_extreme(kind, name, arguments) }
  call = Base.call(Frozen.of(Call { name, arguments: @reduce_each(arguments) }))
  prove every point: Point {
    if @knowledge.holds_at(point) and all_defined(arguments, point) {
      call.at(point) == point.answer(name, values_of(arguments, point))
    }
  }

  if not @knowledge.is_defined_everywhere(name) { @assumed_defined.add(call) }
  [Term.of(call)]
}

fn Simplifier.reduce_each(edit self, arguments: [Expr]) -> List<List<Term>> {
  claim if succeeds {
    every point: Point {
      if @knowledge.holds_at(point) {
        @assumes_just(old self, all_defined(arguments, point), point)
          and if all_defined(arguments, point) {
            form.arguments_at(result, point) == values_of(arguments, point)
          }
      }
    }
  }

  claim if fails problem { @rightly_refuses_one(arguments, problem) }

  var sums = List<List<Term>>()
  for at, argument in arguments {
    invariant sums.size == at
    invariant every point: Point {
      if @knowledge.holds_at(point) {
        @assumes_just(old self, all_defined(arguments[..at], point), point)
      }
    }

    invariant every point: Point {
      if @knowledge.holds_at(point) {
        every done in 0..at {
          arguments[done].at(point).is_kept_by(sum_at(sums[done], point))
        }
      }
    }

    sums.push(@reduce(argument))
  }

  sums
}

fn Simplifier.reduce_extreme(
  edit self,
  kind: Extreme,
  name: Text,
  arguments: List<Expr>,
) -> List<Term> {
  proved require extreme.named(name) == kind, arguments.size > 0
  claim if succeeds { @has_reduced(old self, :call(name, arguments), result) }
  claim if fails problem { @rightly_refuses(:call(name, arguments), problem) }

  nests = @nests_of(kind, name, arguments)
  choosing.combined(kind, choosing.needed_in(kind, nests, @knowledge, @limits)).written
}

// A nested call stays apart, whether it was written that way or simplifies to it.
fn Simplifier.nest_of(edit self, kind: Extreme, name: Text, expression: Expr) -> Nest {
  proved require extreme.named(name) == kind
  claim if succeeds {
    every point: Point {
      if @knowledge.holds_at(point) {
        @assumes_just(old self, expression.at(point).is_defined(), point)
          and expression.at(point).is_kept_by(result.at(kind, point))
      }
    }
  }

  claim if fails problem { @rightly_refuses(expression, problem) }

  if expression is :call(called, arguments) and called == name {
    if arguments.is_empty() { fail Problem.wrong_arguments(name) }
    return :inner(@nests_of(kind, name, arguments))
  }

  written = @gathered(expression)
  Nest.of(kind, Argument { written, sum: tidy_sum(written, @limits) })
}

fn Simplifier.nests_of(edit self, kind: Extreme, name: Text, arguments: [Expr]) -> List<Nest> {
  proved require extreme.named(name) == kind
  claim if succeeds {
    every point: Point {
      if @knowledge.holds_at(point) {
        @assumes_just(old self, all_defined(arguments, point), point)
          and kind.of(values_of(arguments, point)).is_kept_by(nests_at(kind, result, point))
      }
    }
  }

  claim if fails problem { @rightly_refuses_one(arguments, problem) }

  var found = List<Nest>()
  for at, argument in arguments {
    invariant found.size == at
    invariant every point: Point {
      if @knowledge.holds_at(point) {
        @assumes_just(old self, all_defined(arguments[..at], point), point)
      }
    }

    invariant every point: Point {
      if @knowledge.holds_at(point) {
        every done in 0..at {
          arguments[done].at(point).is_kept_by(found[done].at(kind, point))
        }
      }
    }

    found.push(@nest_of(kind, name, argument))
  }

  prove every point: Point {
    if @knowledge.holds_at(point) {
      kind.of(values_of(arguments, point)).is_kept_by(nests_at(kind, found, point))
    }
  } by {
    choosing.each_kept(kind, values_of(arguments, point), found.map(nest => nest.at(kind, point)))
  }

  found
}
