// Finds the facts that give a variable its value, and puts values in their variables' places.

import ./expr { Expr }
import ./fact { Fact }
import ./fraction { Fraction }
import ./point { Point, variable_at }
import ./value

// The fact is an == with just this variable on one side, and numbers alone on the other.
pub spec fn gives_value(given: Fact, name: Text) -> Bool {
  given.relation == :equal
    and ((given.left == :variable(name) and has_only_numbers(given.right))
      or (given.right == :variable(name) and has_only_numbers(given.left)))
}

spec fn has_only_numbers(expression: Expr) -> Bool {
  match expression {
    :number(_) => true
    :variable(_) => false
    :call(name, _) if name != "abs" and name != "min" and name != "max" => false
    :sum(parts) | :product(parts) | :call(_, parts) => every part in parts {
      has_only_numbers(part)
    }
    :negation(inner) | :power(inner, _) | :absolute(inner) => has_only_numbers(inner)
  }
}

pub spec fn has_variable(expression: Expr, wanted: Text) -> Bool {
  match expression {
    :number(_) => false
    :variable(name) => name == wanted
    :sum(parts) | :product(parts) | :call(_, parts) => any part in parts {
      has_variable(part, wanted)
    }
    :negation(inner) | :power(inner, _) | :absolute(inner) => has_variable(inner, wanted)
  }
}

pub spec fn are_values_at(values: Map<Text, Fraction>, point: Point) -> Bool {
  every name, number in values { variable_at(name, point) == number.value() }
}

// A fact such as r == 0.06/12, whichever way round it was written.
pub data Assignment { name: Text, arithmetic: Expr }

// Returns none unless the fact gives a variable its value.
pub fn assignment_in(given: Fact) -> Assignment? {
  claim every name: Text {
    gives_value(given, name) == (result is some(found) and found.name == name)
  }

  claim every point: Point {
    if result is some(found) and given.holds_at(point) {
      found.arithmetic.at(point) == variable_at(found.name, point)
    }
  } by {
    value.same_by_difference(given.left.at(point), given.right.at(point))
  }

  if given.relation != :equal { return none }
  assignment_to(given.left, given.right) else assignment_to(given.right, given.left)
}

fn assignment_to(side: Expr, other: Expr) -> Assignment? {
  :variable(name) = side else return none
  if is_arithmetic(other) { Assignment { name, arithmetic: other } } else { none }
}

// Whether it's made of numbers alone. Nothing says what a call of the user's functions comes to.
pub fn is_arithmetic(expression: Expr) -> Bool {
  claim result == has_only_numbers(expression)

  match expression {
    :number(_) => true
    :variable(_) => false
    :sum(parts) | :product(parts) => parts.all(part => is_arithmetic(part))
    :negation(inner) | :power(inner, _) | :absolute(inner) => is_arithmetic(inner)
    :call(name, parts) => expr.is_built_in(name) and parts.all(part => is_arithmetic(part))
  }
}

// Whether one of the expression's variables has a value.
pub fn uses_any(expression: Expr, values: Map<Text, Fraction>) -> Bool {
  claim every name: Text {
    if values.has(name) and has_variable(expression, name) { result }
  }

  match expression {
    :number(_) => false
    :variable(name) => values.has(name)
    :sum(parts) | :product(parts) | :call(_, parts) => parts.any(part => uses_any(part, values))
    :negation(inner) | :power(inner, _) | :absolute(inner) => uses_any(inner, values)
  }
}

pub fn with_values(expression: Expr, values: Map<Text, Fraction>) -> Expr {
  claim every name: Text {
    if values.has(name) { not has_variable(result, name) }
  }

  claim every point: Point {
    if are_values_at(values, point) { result.at(point) == expression.at(point) }
  }

  match expression {
    :variable(name) if values.get(name) is some(number) => :number(number)
    :number(_) | :variable(_) => expression
    :sum(terms) => :sum(terms.map(term => with_values(term, values)))
    :product(factors) => :product(factors.map(factor => with_values(factor, values)))
    :negation(inner) => with_values(inner, values).negated()
    :power(base, exponent) => with_values(base, values).pow(exponent)
    :absolute(inner) => with_values(inner, values).abs()
    :call(name, arguments) => :call(name, arguments.map(argument => with_values(argument, values)))
  }
}
