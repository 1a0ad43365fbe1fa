// Statements about formulas, which serve both as a caller's facts and as the conditions that come
// back.

import ./expr { Expr, Function }
import ./fraction { Fraction }
import ./limits { Limits, Problem }
import ./point { Point, point_of }
import ./signs { Signs, unknown }

// The parser tries these in order, so <= has to come before <.
pub table Relation   | symbol: Str          | is_comparison: Bool {
  at_most            | "<="                 | true
  at_least           | ">="                 | true
  less               | "<"                  | true
  greater            | ">"                  | true
  equal              | "=="                 | true
  unequal            | "!="                 | true
  defined            | "defined"            | false
  defined_everywhere | "defined_everywhere" | false
}

// What a relation says of the left side minus the right.
pub table signs_of_difference(relation: Relation) -> Signs {
  :at_most            => Signs { negative: true, zero: true }
  :at_least           => Signs { zero: true, positive: true }
  :less               => Signs { negative: true }
  :greater            => Signs { positive: true }
  :equal              => Signs { zero: true }
  :unequal            => Signs { negative: true, positive: true }
  :defined            => unknown
  :defined_everywhere => unknown
}

// Whether the relation holds, given the sign of the left side minus the right.
pub spec fn Relation.allows(self, sign: Int) -> Bool {
  match self {
    :at_most => sign <= 0
    :at_least => sign >= 0
    :less => sign < 0
    :greater => sign > 0
    :equal => sign == 0
    :unequal => sign != 0
    :defined | :defined_everywhere => true
  }
}

pub fn Relation.holds(self, left: Fraction, right: Fraction) -> Bool {
  spec a = left.top() * right.bottom()
  spec b = right.top() * left.bottom()

  claim result == match self {
    :at_most => a <= b
    :at_least => a >= b
    :less => a < b
    :greater => a > b
    :equal => a == b
    :unequal => a != b
    :defined | :defined_everywhere => true
  }

  claim result == @allows(left.value().plus(right.value().negated()).sign())

  difference = left.minus(right)
  prove (difference.top() < 0) == (a < b) and (difference.top() > 0) == (a > b)
  not Signs.of(difference).intersection(signs_of_difference(self)).is_impossible()
}

// `Fact { left: x, relation: :greater }` says that x is positive. Only a comparison has a right
// side.
pub data Fact { left: Expr, relation: Relation, right: Expr = :number(Fraction(0)) }
  where relation.is_comparison or (right is :number(number) and number.is_zero()),
    relation != :defined_everywhere or left is :variable(_)

// Says that the expression has a value.
pub fn Fact.defined(take expression: Expr) -> Fact {
  claim every point: Point { result.holds_at(point) == expression.at(point).is_defined() }

  Fact { left: expression, relation: :defined }
}

// Says that the function has a value wherever its arguments do. Its name is the left side.
pub fn Fact.defined_everywhere(take name: Text) -> Fact {
  Fact { left: :variable(name), relation: :defined_everywhere }
}

// Returns the function that this says is defined everywhere, if it's that kind of fact.
pub fn Fact.function_name(self) -> Text? {
  if @relation == :defined_everywhere and @left is :variable(name) { name } else { none }
}

pub Fact is Shown {
  fn text(self) -> Text {
    symbol = @relation.symbol
    if @relation.is_comparison { "{@left} {symbol} {@right}" } else { "{symbol}({@left})" }
  }
}

// A fact doesn't hold where either side has no value.
pub spec fn Fact.holds_at(self, point: Point) -> Bool {
  if @function_name() is some(name) { return point.is_defined_everywhere(name) }
  difference = @left.at(point).plus(@right.at(point).negated())
  difference.is_defined() and @relation.allows(difference.sign())
}

pub fn Fact.holds(self, values: Map<Text, Fraction>, limits: Limits = Limits {}) -> Bool
    fails Problem | TooDeep {
  claim if succeeds { result == @holds_at(point_of(values)) }

  if @function_name() is some(name) { fail Problem.untestable(name) }
  @relation.holds(
    @left.evaluate(values, limits),
    @right.evaluate(values, limits),
  ) catch Problem.division_by_zero {
    false
  }
}

// Like holds, with the user's functions.
pub fn Fact.holds_with(
  self,
  values: Map<Text, Fraction>,
  functions: Map<Text, Function>,
  limits: Limits = Limits {},
) -> Bool fails Problem | TooDeep {
  if @function_name() is some(name) { fail Problem.untestable(name) }
  @relation.holds(
    @left.evaluate_with(values, functions, limits),
    @right.evaluate_with(values, functions, limits),
  ) catch Problem.division_by_zero | Problem.undefined_call(_) {
    false
  }
}

pub spec fn hold_at(facts: [Fact], point: Point) -> Bool {
  every fact in facts { fact.holds_at(point) }
}
