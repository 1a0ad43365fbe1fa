// Simplifies a call's arguments, and notes the calls that might have no value.

part of simplifier

fn Simplifier.reduce_call(edit self, name: Text, arguments: [Expr]) -> List<Term> {
  if not expr.takes(name, arguments.size) { fail Problem.wrong_arguments(name) }
  if name == "abs" { return @knowledge.absolute(@gathered(arguments[0]), @limits) }
  var sums = List<List<Term>>()
  for argument in arguments { sums.push(@reduce(argument)) }
  call = Base.call(Frozen.of(Call { name, arguments: sums }))
  if not @knowledge.is_defined_everywhere(name) { @assumed_defined.add(call) }
  [Term.of(call)]
}

// A fact only holds where all its parts have values, so what its calls assume needs no condition.
// They're read with all that's known, so that their arguments come out as the expression's do.
fn Simplifier.drop_implied_by(edit self, facts: [Fact]) {
  nonzero = replace(edit @assumed_nonzero, Set())
  defined = replace(edit @assumed_defined, Set())
  for given in facts {
    if has_call(given.left) or has_call(given.right) { _ = @reduce(given.left.minus(given.right)) }
  }

  @assumed_nonzero = nonzero.difference(@assumed_nonzero)
  @assumed_defined = defined.difference(@assumed_defined)
}

fn has_call(expression: Expr) -> Bool {
  match expression {
    :number(_) | :variable(_) => false
    :sum(parts) | :product(parts) => parts.any(part => has_call(part))
    :negation(inner) | :power(inner, _) | :absolute(inner) => has_call(inner)
    :call(_, _) => true
  }
}
