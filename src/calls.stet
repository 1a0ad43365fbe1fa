// Simplifies a call's arguments, and notes the calls that might have no value.

part of simplifier

fn Simplifier.reduce_call(edit self, name: Text, arguments: [Expr]) -> List<Term> {
  if not expr.takes(name, arguments.size) { fail Problem.wrong_arguments(name) }
  if name == "abs" { return @knowledge.absolute(@gathered(arguments[0]), @limits) }
  var sums = List<List<Term>>()
  for argument in arguments { sums.push(@reduce(argument)) }
  call = Base.call(Frozen.of(Call { name, arguments: sums }))
  @assumed_defined.add(call)
  [Term.of(call)]
}
