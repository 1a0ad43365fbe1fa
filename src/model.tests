// What an expression means, written as plainly as possible. The only code of the package's that it
// calls is the proved arithmetic of fractions.

import ./expr { Expr }
import ./fact { Fact }
import ./fraction { Fraction }

// Returns none if the expression divides by zero, or has a call that has no value.
pub fn value(expression: Expr, point: Map<Text, Fraction>) -> Fraction? {
  match expression {
    :number(number) => number
    :variable(name) => point.get(name) else panic("the point has every variable")
    :sum(terms) => {
      var total = Fraction(0)
      for term in terms { total = total.plus(try value(term, point)) }
      total
    }
    :product(factors) => {
      var total = Fraction(1)
      for factor in factors { total = total.times(try value(factor, point)) }
      total
    }
    :negation(inner) => Fraction(0).minus(try value(inner, point))
    :power(base, exponent) => {
      factor = try value(base, point)
      var total = Fraction(1)
      for _ in 0..exponent.abs() { total = total.times(factor) }
      if exponent < 0 { Fraction(1).over(total) } else { total }
    }
    :absolute(inner) => (try value(inner, point)).abs()
    :call(name, arguments) => {
      var numbers = List<Fraction>()
      for argument in arguments { numbers.push(try value(argument, point)) }
      match name[..] {
        "min" => in_order(numbers).first()
        "max" => in_order(numbers).last()
        else => answer(name, numbers, point)
      }
    }
  }
}

pub fn variables_in(expression: Expr) -> List<Text> {
  match expression {
    :number(_) => []
    :variable(name) => [name]
    :sum(parts) | :product(parts) | :call(_, parts) => parts.flat_map(part => variables_in(part))
    :negation(inner) | :power(inner, _) | :absolute(inner) => variables_in(inner)
  }
}

fn in_order(take numbers: List<Fraction>) -> List<Fraction> {
  numbers.sort_with((a, b) => a.minus(b).is_negative())
  numbers
}

// The samples' functions. Their answers are scattered over a few small numbers, differ from point
// to point, and depend on the order of the arguments. Only h has a value everywhere.
pub fn answer(name: Str, arguments: [Fraction], point: Map<Text, Fraction>) -> Fraction? {
  var mixed = 0
  for byte in "{name}{arguments}{point}".bytes { mixed = (mixed * 31 + byte) % 1_000_003 }
  if name != "h" and mixed % 5 == 0 { none } else { Fraction(mixed % 7 - 3) }
}

pub fn holds(claimed: Fact, point: Map<Text, Fraction>) -> Bool {
  if claimed.relation == :defined_everywhere { return claimed.left == :variable("h") }
  left = value(claimed.left, point) else return false
  right = value(claimed.right, point) else return false
  sign = left.minus(right).numerator.sign()
  match claimed.relation {
    :less => sign < 0
    :at_most => sign <= 0
    :equal => sign == 0
    :unequal => sign != 0
    :at_least => sign >= 0
    :greater => sign > 0
    :defined | :defined_everywhere => true
  }
}
