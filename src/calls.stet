// Simplifies a call's arguments, and notes the calls that might have no value.

part of simplifier

fn Simplifier.reduce_call(edit self, name: Text, arguments: [Expr]) -> List<Term> {
  if not expr.takes(name, arguments.size) { fail Problem.wrong_arguments(name) }
  if name == "abs" { return @knowledge.absolute(@gathered(arguments[0]), @limits) }
  if extreme.named(name) is some(kind) { return @reduce_extreme(kind, name, arguments) }
  var sums = List<List<Term>>()
  for argument in arguments { sums.push(@reduce(argument)) }
  call = Base.call(Frozen.of(Call { name, arguments: sums }))
  if not @knowledge.is_defined_everywhere(name) { @assumed_defined.add(call) }
  [Term.of(call)]
}

fn Simplifier.reduce_extreme(
  edit self,
  kind: Extreme,
  name: Text,
  arguments: [Expr],
) -> List<Term> {
  var found = List<Argument>()
  @collect_arguments(name, arguments, edit found)
  needed = choosing.needed(kind, found, @knowledge, @limits)

  // It may yet be raised to a power, so it mustn't be settled.
  if needed is [only] { return only.written }
  [Term.of(:call(Frozen.of(Call { name, arguments: needed.map(argument => argument.sum) })))]
}

// Nested calls become one list, whether they were written that way or simplify to it.
fn Simplifier.collect_arguments(
  edit self,
  name: Text,
  arguments: [Expr],
  edit found: List<Argument>,
) {
  if arguments.is_empty() { fail Problem.wrong_arguments(name) }
  for argument in arguments {
    if argument is :call(inner_name, inner) and inner_name == name {
      @collect_arguments(name, inner, edit found)
    } else {
      written = @gathered(argument)
      found.append(flattened(name, written, shorten(settled_sum(written, @limits), @limits)))
    }
  }
}

fn flattened(name: Text, take written: List<Term>, take sum: List<Term>) -> List<Argument> {
  if sum is [
    Term { coefficient, factors: [Factor { base: :call(call), is_absolute: false, exponent: 1 }] },
  ]
      and coefficient.is_one()
      and call.name == name {
    return call.arguments.map(inner => Argument { written: inner, sum: inner })
  }

  [Argument { written, sum }]
}

// A fact only holds where all its parts have values, so what its calls assume needs no condition.
// They're read with all that's known, so that their arguments come out as the expression's do.
fn Simplifier.drop_implied_by(edit self, facts: [Fact]) {
  nonzero = replace(edit @assumed_nonzero, Set())
  defined = replace(edit @assumed_defined, Set())
  for given in facts {
    if has_call(given.left) or has_call(given.right) { _ = @reduce(given.left.minus(given.right)) }
  }

  @assumed_nonzero = nonzero.difference(@assumed_nonzero)
  @assumed_defined = defined.difference(@assumed_defined)
}

fn has_call(expression: Expr) -> Bool {
  match expression {
    :number(_) | :variable(_) => false
    :sum(parts) | :product(parts) => parts.any(part => has_call(part))
    :negation(inner) | :power(inner, _) | :absolute(inner) => has_call(inner)
    :call(_, _) => true
  }
}
