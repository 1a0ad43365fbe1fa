// Simplifies the expression on the command line, given the facts that follow it. With no arguments,
// it builds a formula in code and tidies that.

import algebra { Expr, Fact, Fraction }

// Adds one resistor at a time, as a circuit tool might, which piles fractions inside fractions.
fn in_parallel(first: Str, others: [Str]) -> Expr {
  var total = Expr.variable(first)
  for name in others {
    total = total.pow(-1).plus(Expr.variable(name).pow(-1)).pow(-1)
  }

  total
}

fn show_circuit() {
  resistance = in_parallel("a", ["b", "a"])
  facts = ["a", "b"].map(name => Fact { left: :variable(name), relation: :greater })
  tidy = algebra.simplify(resistance, facts)
  Console.print("generated:     {resistance}")
  Console.print("with no facts: {algebra.simplify(resistance)}")
  Console.print("if positive:   {tidy}")

  // The result only stands for the original where the facts and the conditions hold.
  values: Map<Text, Fraction> = Map.of_pairs([("a", Fraction(100)), ("b", Fraction(220))])
  if (facts + tidy.conditions).all(fact => fact.holds(values)) {
    Console.print("at 100, 220:   {tidy.expression.evaluate(values)}")
  }
}

fn main() {
  args = Env.args()
  text = args.first() else return show_circuit()
  facts = args[1..].map(arg => algebra.parse_fact(arg))
  Console.print("{algebra.simplify(algebra.parse(text), facts)}")
}
