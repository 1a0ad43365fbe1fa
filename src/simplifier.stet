// Walks an expression from the inside out, and notes each divisor before anything can cancel it.

import ./expr { Expr }
import ./fact { Fact }
import ./form { Base, Factor, Term, gather, multiply }
import ./knowledge { Knowledge, Premise }
import ./limits { Limits, Problem, max_nesting, to_exponent }
import ./rewriting { as_term, cancel, shorten }
import ./variable_index { VariableIndex }

// Each condition says that something isn't zero.
pub data Simplified { expression: Expr, conditions: List<Fact> }

pub Simplified is Shown {
  fn text(self) -> Text {
    if @conditions.is_empty() { return "{@expression}" }
    "{@expression} if {@conditions.map(condition => "{condition}").join(" and ")}"
  }
}

pub fn simplify(expression: Expr, facts: [Fact], limits: Limits) -> Simplified
    fails Problem | TooDeep {
  check_depth(expression)
  var simplifier = Simplifier { knowledge: learn(facts, limits), limits }
  sum = simplifier.reduce(expression)
  simplifier.note_new_divisors(sum)
  tidy = Simplified { expression: form.render(sum), conditions: simplifier.conditions() }

  // The answer has to be accepted again, and it can be deeper than the question was, as
  // a - 2*(...) is than a + (-2)*(...).
  check_depth(tidy.expression)
  for condition in tidy.conditions { check_depth(condition.left) }
  tidy
}

// Each fact is simplified without the others, so their order doesn't matter. A fact only holds
// where it has a value, so its own divisors aren't conditions.
fn learn(facts: [Fact], limits: Limits) -> Knowledge {
  var reader = Simplifier { knowledge: Knowledge([], limits), limits }, premises = List<Premise>()
  for given in facts {
    check_depth(given.left)
    check_depth(given.right)
    sum = reader.reduce(given.left.minus(given.right))
    premises.push(Premise { sum, signs: fact.signs_of_difference(given.relation) })
  }

  Knowledge(premises, limits)
}

// Every later recursion follows this tree, so one check covers them all.
fn check_depth(expression: Expr) {
  max_depth max_nesting

  match expression {
    :number(_) | :variable(_) => {}
    :sum(parts) | :product(parts) => for part in parts { check_depth(part) }
    :negation(inner) | :power(inner, _) | :absolute(inner) => check_depth(inner)
  }
}

type Simplifier { knowledge: Knowledge, limits: Limits, assumed_nonzero: Set<Base> = Set() }

// One of the things that a product multiplies.
type Operand { sum: List<Term>, exponent: Int, is_divisor: Bool }

// allow(may-not-terminate): it only goes into the expression's parts, whose depth was checked.
fn Simplifier.reduce(edit self, expression: Expr) -> List<Term> {
  shorten(@gathered(expression), @limits)
}

fn Simplifier.gathered(edit self, expression: Expr) -> List<Term> {
  var terms = List<Term>()
  @collect_terms(expression, false, edit terms)
  gather(terms)
}

// Nested sums become one list, so it doesn't matter how their terms were grouped.
fn Simplifier.collect_terms(edit self, expression: Expr, is_negated: Bool, edit terms: List<Term>) {
  found: List<Term> = match expression {
    :sum(parts) => {
      for part in parts { @collect_terms(part, is_negated, edit terms) }
      return
    }
    :negation(inner) => return @collect_terms(inner, not is_negated, edit terms)
    :number(coefficient) => [Term { coefficient }]
    :variable(name) => [Term.of(:variable(name))]
    :product(_) | :power(_, _) => @reduce_product(expression)
    :absolute(inner) => @knowledge.absolute(@gathered(inner), @limits)
  }

  terms.append(if is_negated { found.map(term => term.negated()) } else { found })
}

fn Simplifier.reduce_product(edit self, product: Expr) -> List<Term> {
  var operands = List<Operand>()
  @collect_operands(product, 1, false, edit operands)

  // Sums wait until last. One that's only multiplied by numbers needn't become a single term.
  var factors = List<Term>(), sums = List<List<Term>>()
  for operand in take operands {
    if operand.sum.size > 1 and operand.exponent == 1 and not operand.is_divisor {
      sums.push(operand.sum)
    } else {
      base = as_term(operand.sum, @limits)
      if operand.is_divisor { @note_divisor(base) }
      factors.push(base.power(operand.exponent, @limits))
    }
  }

  scale = multiply(factors)
  if sums is [only] and scale.factors.is_empty() {
    return only.map(term => term.scaled(scale.coefficient))
  }

  [cancel(multiply([scale] + sums.map(sum => as_term(sum, @limits))), @limits)]
}

// Nested products and powers become one list. The x in 1/(1/x) ends up with the exponent 1, but is
// still a divisor.
fn Simplifier.collect_operands(
  edit self,
  expression: Expr,
  exponent: Int,
  is_divisor: Bool,
  edit operands: List<Operand>,
) {
  match expression {
    :product(parts) => for part in parts {
      @collect_operands(part, exponent, is_divisor, edit operands)
    }
    :negation(inner) => {
      operands.push(Operand { sum: [Term {}.negated()], exponent, is_divisor })
      @collect_operands(inner, exponent, is_divisor, edit operands)
    }
    // This is 1, but only where its base has a value, so the divisors in the base are noted.
    :power(base, 0) => _ = @reduce(base)
    :power(base, power) => {
      combined = to_exponent(i128(exponent) * power)
      @collect_operands(base, combined, is_divisor or power < 0, edit operands)
    }
    :number(_) | :variable(_) | :sum(_) | :absolute(_) =>
      operands.push(Operand { sum: @reduce(expression), exponent, is_divisor })
  }
}

// A term is zero only if something above its line is.
fn Simplifier.note_divisor(edit self, divisor: Term) {
  if divisor.coefficient.is_zero() { fail Problem.division_by_zero }
  for factor in divisor.numerator() {
    signs = @knowledge.signs_of_base(factor.base)
    if not signs.zero { continue }
    if not signs.negative and not signs.positive { fail Problem.division_by_zero }
    @assumed_nonzero.add(factor.base)
  }
}

// Canceling can leave a divisor that the original didn't show, as (x - 1)/(x^2 - 1) leaves x + 1.
// Simplifying again would ask for x + 1 != 0, so the condition on x^2 - 1 is split to say that now.
fn Simplifier.note_new_divisors(edit self, result: [Term]) {
  earlier = replace(edit @assumed_nonzero, Set())
  @note_divisors_in(result)
  added = @assumed_nonzero.difference(earlier).keys()
  index = VariableIndex(added)
  for base in earlier.difference(@assumed_nonzero) {
    divisors = index.related_to(base).map(at => Factor { base: added[at], exponent: -1 })
    @note_divisor(cancel(multiply([Term.of(base), Term { factors: divisors }]), @limits))
  }
}

// allow(may-not-terminate): it only goes into the sum's own groups.
fn Simplifier.note_divisors_in(edit self, sum: [Term]) {
  for factor in sum.flat_map(term => term.factors) {
    if factor.exponent < 0 { @note_divisor(Term.of(factor.base)) }
    if factor.base is :group(terms) { @note_divisors_in(terms) }
  }
}

fn Simplifier.conditions(self) -> List<Fact> {
  var bases = @assumed_nonzero.keys()
  bases.sort_with((a, b) => form.compare_bases(a, b) < 0)
  bases.map(base => Fact { left: form.render_base(base), relation: :unequal })
}
