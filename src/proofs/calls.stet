// Why simplifying and flattening a call's arguments keeps its value.

part of simplifier

spec fn all_defined(arguments: [Expr], point: Point) -> Bool {
  every argument in arguments { argument.at(point).is_defined() }
}

spec fn Simplifier.rightly_refuses_one(self, arguments: [Expr], problem: Problem) -> Bool {
  problem.is_a_limit()
    or (problem is :division_by_zero | :wrong_arguments(_) and every point: Point {
      if @knowledge.holds_at(point) { not all_defined(arguments, point) }
    })
}

proof fn call_by_parts(name: Text, arguments: List<Expr>) {
  claim every point: Point {
    Expr.call(name, arguments).at(point) == expr.call_at(name, values_of(arguments, point), point)
      and all_defined(arguments, point)
        == every item in values_of(arguments, point) { item.is_defined() }
  }
}

proof fn arguments_added(
  kind: Extreme,
  arguments: [Expr],
  at: Int,
  found: [Argument],
  more: [Argument],
) {
  require 0 <= at < arguments.size, at > 0 or found.size == 0
  claim every point: Point {
    if come_to(kind, found, kind.of(values_of(arguments[..at], point)), point)
        and come_to(kind, more, arguments[at].at(point), point) {
      come_to(kind, found + more, kind.of(values_of(arguments[..at + 1], point)), point)
    }
  } by {
    earlier = values_of(arguments[..at], point)
    next = arguments[at].at(point)
    prove choosing.values_at(found + more, point)
      == choosing.values_at(found, point) + choosing.values_at(more, point)
    if at > 0 and kind.of(earlier + [next]).is_defined() {
      extreme.joined(
        kind,
        earlier,
        [next],
        choosing.values_at(found, point),
        choosing.values_at(more, point),
      )
    }
  }
}
