// What each part of the form comes to at a point. Only claims use these.

part of form

import ./expr { call_at }
import ./point { Point, variable_at }
import ./value { Value, product, total }

pub spec fn Base.at(self, point: Point) -> Value {
  match self {
    :variable(name) => variable_at(name, point)
    :call(call) => call_at(call.name, arguments_at(call.arguments, point), point)
    :group(terms, _) | :kept(terms, _) => sum_at(terms, point)
  }
}

pub spec fn Factor.at(self, point: Point) -> Value {
  (if @is_absolute { @base.at(point).abs() } else { @base.at(point) }).power(@exponent)
}

pub spec fn factors_at(factors: [Factor], point: Point) -> Value {
  product(factors.map(factor => factor.at(point)))
}

pub spec fn Term.at(self, point: Point) -> Value {
  @coefficient.value().times(factors_at(@factors, point))
}

pub spec fn sum_at(terms: [Term], point: Point) -> Value {
  total(terms.map(term => term.at(point)))
}

pub spec fn arguments_at(arguments: [List<Term>], point: Point) -> List<Value> {
  arguments.map(sum => sum_at(sum, point))
}

pub spec fn product_at(terms: [Term], point: Point) -> Value {
  product(terms.map(term => term.at(point)))
}

// Wherever the first sum has a value, the second has the same one.
pub spec fn keeps_value(before: [Term], after: [Term]) -> Bool {
  every point: Point { sum_at(before, point).is_kept_by(sum_at(after, point)) }
}

pub spec fn keeps_product(before: [Factor], after: [Factor]) -> Bool {
  every point: Point {
    factors_at(before, point).is_kept_by(factors_at(after, point))
  }
}
