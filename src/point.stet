// What the names in a formula stand for. Only claims use this.

import ./fraction { Fraction }
import ./value { Value }

// A value for each variable, and an answer to each call of a function. A formula only
// makes so many calls, so a list of answers can stand for any functions at all.
pub spec data Point { values: Map<Text, Fraction>, answers: List<Answer> }

// The value may be the undefined one.
pub spec data Answer { name: Text, arguments: List<Value>, value: Value }

// A variable that the point leaves out counts as 0 in the claims. `evaluate` refuses it.
pub spec fn variable_at(name: Text, point: Point) -> Value {
  if point.values.get(name) is some(number) { number.value() } else { value.zero() }
}

// A call that the point leaves out counts as 0 too.
pub spec fn Point.answer(self, name: Text, arguments: [Value]) -> Value {
  opaque

  at = @answers.find_where(answer => answer.name == name and answer.arguments == arguments)
    else return value.zero()
  @answers[at].value
}

pub spec fn Point.is_defined_everywhere(self, name: Text) -> Bool {
  every arguments: List<Value> { @answer(name, arguments).is_defined() }
}

// For a formula that calls none of the user's functions, the answers don't matter.
pub spec fn point_of(values: Map<Text, Fraction>) -> Point { Point { values, answers: [] } }
