// Why simplifying and flattening a call's arguments keeps its value.

part of simplifier

spec fn all_defined(arguments: [Expr], point: Point) -> Bool {
  every argument in arguments { argument.at(point).is_defined() }
}

spec fn Simplifier.rightly_refuses_one(self, arguments: [Expr], problem: Problem) -> Bool {
  problem.is_a_limit()
    or (problem is :division_by_zero | :wrong_arguments(_) and every point: Point {
      if @knowledge.holds_at(point) { not all_defined(arguments, point) }
    })
}

proof fn call_by_parts(name: Text, arguments: List<Expr>) {
  claim every point: Point {
    Expr.call(name, arguments).at(point) == expr.call_at(name, values_of(arguments, point), point)
      and all_defined(arguments, point)
        == every item in values_of(arguments, point) { item.is_defined() }
  }
}
