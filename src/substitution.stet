// Finds the facts that give a variable its value, and puts values in their variables' places.

import ./expr { Expr }
import ./fact { Fact }
import ./fraction { Fraction }

// A fact such as r == 0.06/12, whichever way round it was written.
pub data Assignment { name: Text, arithmetic: Expr }

// Returns none unless the fact gives a variable its value.
pub fn assignment_in(given: Fact) -> Assignment? {
  if given.relation != :equal { return none }
  assignment_to(given.left, given.right) else assignment_to(given.right, given.left)
}

fn assignment_to(side: Expr, other: Expr) -> Assignment? {
  :variable(name) = side else return none
  if is_arithmetic(other) { Assignment { name, arithmetic: other } } else { none }
}

// Whether it's made of numbers alone. Nothing says what a call of the user's functions comes to.
fn is_arithmetic(expression: Expr) -> Bool {
  match expression {
    :number(_) => true
    :variable(_) => false
    :sum(parts) | :product(parts) => parts.all(part => is_arithmetic(part))
    :negation(inner) | :power(inner, _) | :absolute(inner) => is_arithmetic(inner)
    :call(name, parts) => expr.is_built_in(name) and parts.all(part => is_arithmetic(part))
  }
}

// Whether one of the expression's variables has a value.
pub fn uses_any(expression: Expr, values: Map<Text, Fraction>) -> Bool {
  match expression {
    :number(_) => false
    :variable(name) => values.has(name)
    :sum(parts) | :product(parts) | :call(_, parts) => parts.any(part => uses_any(part, values))
    :negation(inner) | :power(inner, _) | :absolute(inner) => uses_any(inner, values)
  }
}

pub fn with_values(expression: Expr, values: Map<Text, Fraction>) -> Expr {
  match expression {
    :variable(name) if values.get(name) is some(number) => :number(number)
    :number(_) | :variable(_) => expression
    :sum(terms) => :sum(terms.map(term => with_values(term, values)))
    :product(factors) => :product(factors.map(factor => with_values(factor, values)))
    :negation(inner) => with_values(inner, values).negated()
    :power(base, exponent) => with_values(base, values).pow(exponent)
    :absolute(inner) => with_values(inner, values).abs()
    :call(name, arguments) => :call(name, arguments.map(argument => with_values(argument, values)))
  }
}
