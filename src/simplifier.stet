// Walks an expression from the inside out, and notes each divisor and each call before anything can
// cancel it.

part calls, conditions, known_values, matching, proofs/calls, proofs/simplifier

import ./choosing { Argument, Nest, nests_at }
import ./expr { Expr, values_of }
import ./extreme { Extreme }
import ./fact { Fact, hold_at }
import ./form { Base, Call, Factor, Term, factors_at, gather, multiply, product_at, sum_at }
import ./fraction { Fraction }
import ./knowledge { Knowledge, Premise }
import ./limits { Limits, Problem, max_nesting, to_exponent }
import ./number_sizes
import ./point { Point }
import ./rewriting { as_kept_term, cancel, cleared, settled, tidy_sum, unsettled }
import ./substitution {
  are_values_at, assignment_in, gives_value, has_variable, uses_any, with_values,
}
import ./value { Value, product, total }
import ./variable_index { VariableIndex, unknowns_in_sum }

// Each condition says that something isn't zero, or that a call has a value.
pub data Simplified { expression: Expr, conditions: List<Fact> }

pub Simplified is Shown {
  fn text(self) -> Text {
    if @conditions.is_empty() { return "{@expression}" }
    "{@expression} if {@conditions.map(condition => "{condition}").join(" and ")}"
  }
}

// The conditions hold just where the original has a value, and there the result has the same one.
pub spec fn Simplified.stands_for(self, original: Expr, point: Point) -> Bool {
  hold_at(@conditions, point) == original.at(point).is_defined()
    and original.at(point).is_kept_by(@expression.at(point))
}

pub spec fn Simplified.mentions(self, name: Text) -> Bool {
  has_variable(@expression, name) or any condition in @conditions {
    has_variable(condition.left, name) or has_variable(condition.right, name)
  }
}

pub fn simplify(expression: Expr, facts: [Fact], limits: Limits) -> Simplified
    fails Problem | TooDeep {
  claim if succeeds {
    every point: Point {
      if hold_at(facts, point) { result.stands_for(expression, point) }
    }
  }

  claim if fails Problem(problem) {
    problem.is_a_limit() or every point: Point {
      not (hold_at(facts, point) and expression.at(point).is_defined())
    }
  }

  claim if fails Problem.contradictory_facts {
    every point: Point { not hold_at(facts, point) }
  }

  claim if succeeds {
    every name: Text {
      if any given in facts { gives_value(given, name) } { not result.mentions(name) }
    }
  }

  check_depth(expression)
  var known = learn(facts, limits)
  values = values_given(facts, limits)

  // The facts still count as they were written, since values can hide a sign. They do in
  // (z - a)^2 + (z - b)^2, which is multiplied out once a and b are numbers.
  all_facts = facts + restated(facts, values, limits)
  if all_facts.size > facts.size { known = learn(all_facts, limits) }

  var simplifier = Simplifier { knowledge: known, limits }
  sum = simplifier.reduce(with_values(expression, values))
  simplifier.note_new_divisors(sum)
  simplifier.drop_implied_by(all_facts)
  tidy = Simplified { expression: form.render(sum), conditions: simplifier.conditions() }

  // The answer has to be accepted again, and it can be deeper than the question was, as
  // a - 2*(...) is than a + (-2)*(...).
  check_depth(tidy.expression)
  for condition in tidy.conditions { check_depth(condition.left) }
  tidy.check_free_of(values)
  tidy
}

// Given x > 0, an expression's |x| - y becomes x - y, so the fact |x| > y has to become x > y too.
// The facts are read in rounds, each with what the last one knew, so their order doesn't matter.
fn learn(facts: [Fact], limits: Limits) -> Knowledge {
  claim if succeeds {
    every point: Point {
      if hold_at(facts, point) { result.holds_at(point) }
    }
  }

  claim if fails Problem(problem) {
    problem.is_a_limit() or every point: Point { not hold_at(facts, point) }
  }

  var known = Knowledge([], limits), premises = List<Premise>()
  for _ in 0..=limits.max_rereadings {
    invariant every point: Point {
      if hold_at(facts, point) {
        known.holds_at(point) and knowledge.all_hold(premises, point)
      }
    }

    earlier = Set.of(premises)
    added = premises_of(facts, known, limits).filter(premise => not earlier.has(premise))
    if added.is_empty() { break }
    premises.append(added)
    known = Knowledge(premises, limits)
  }

  for given in facts {
    if given.function_name() is some(name) { known.learn_defined_everywhere(name) }
  }

  known
}

// A fact only holds where it has a value, so its own divisors aren't conditions.
fn premises_of(facts: [Fact], known: Knowledge, limits: Limits) -> List<Premise> {
  claim if succeeds {
    every point: Point {
      if known.holds_at(point) and hold_at(facts, point) { knowledge.all_hold(result, point) }
    }
  }

  claim if fails Problem(problem) {
    problem.is_a_limit()
      or every point: Point { not (known.holds_at(point) and hold_at(facts, point)) }
  }

  var reader = Simplifier { knowledge: known, limits }, premises = List<Premise>()
  for given in facts {
    if given.function_name() is not none { continue }
    check_depth(given.left)
    check_depth(given.right)
    sum = reader.reduce(given.left.minus(given.right))
    premises.push(Premise { sum, signs: fact.signs_of_difference(given.relation) })
  }

  premises
}

// Every later recursion follows this tree, so one check covers them all.
fn check_depth(expression: Expr) {
  max_depth max_nesting

  match expression {
    :number(_) | :variable(_) => {}
    :sum(parts) | :product(parts) | :call(_, parts) => for part in parts { check_depth(part) }
    :negation(inner) | :power(inner, _) | :absolute(inner) => check_depth(inner)
  }
}

type Simplifier {
  knowledge: Knowledge,
  limits: Limits,
  assumed_nonzero: Set<Base> = Set(),
  assumed_defined: Set<Base> = Set(),
}

// The divisors and calls in the expression have been noted, and the sum has its value.
spec fn Simplifier.has_reduced(self, earlier: Simplifier, expression: Expr, sum: [Term]) -> Bool {
  every point: Point {
    if earlier.knowledge.holds_at(point) {
      @assumes_just(earlier, expression.at(point).is_defined(), point)
        and expression.at(point).is_kept_by(sum_at(sum, point))
    }
  }
}

// Unless a limit was reached, the expression has no value wherever the knowledge holds.
spec fn Simplifier.rightly_refuses(self, expression: Expr, problem: Problem) -> Bool {
  problem.is_a_limit()
    or (problem is :division_by_zero | :wrong_arguments(_) and every point: Point {
      if @knowledge.holds_at(point) { not expression.at(point).is_defined() }
    })
}

// One of the things that a product multiplies, with the powers that were cleared to settle it.
type Operand { sum: List<Term>, exponent: Int, is_divisor: Bool, cleared_powers: List<Factor> = [] }
  claim @exponent > 0 or (@exponent < 0 and @is_divisor)

// allow(may-not-terminate): it only goes into the expression's parts, whose depth was checked.
fn Simplifier.reduce(edit self, expression: Expr) -> List<Term> {
  claim if succeeds { @has_reduced(old self, expression, result) }
  claim if fails problem { @rightly_refuses(expression, problem) }

  tidy_sum(@gathered(expression), @limits)
}

// The terms aren't settled yet.
fn Simplifier.gathered(edit self, expression: Expr) -> List<Term> {
  claim if succeeds { @has_reduced(old self, expression, result) }
  claim if fails problem { @rightly_refuses(expression, problem) }

  var terms = List<Term>()
  @collect_terms(expression, false, edit terms)
  gather(terms)
}

// Nested sums become one list, so it doesn't matter how their terms were grouped.
fn Simplifier.collect_terms(edit self, expression: Expr, is_negated: Bool, edit terms: List<Term>) {
  claim if succeeds {
    every point: Point {
      if @knowledge.holds_at(point) {
        @assumes_just(old self, expression.at(point).is_defined(), point)
          and sum_at(old terms, point)
            .plus(signed(expression.at(point), is_negated))
            .is_kept_by(sum_at(terms, point))
      }
    }
  }

  claim if fails problem { @rightly_refuses(expression, problem) }

  found: List<Term> = match expression {
    :sum(parts) => {
      for at, part in parts {
        invariant every point: Point {
          if @knowledge.holds_at(point) {
            @assumes_just(old self, total_of(parts[..at], point).is_defined(), point)
              and sum_at(old terms, point)
                .plus(signed(total_of(parts[..at], point), is_negated))
                .is_kept_by(sum_at(terms, point))
          }
        }

        proof next_part_added(old terms, parts, at, is_negated)
        @collect_terms(part, is_negated, edit terms)
      }

      return
    }
    :negation(inner) => {
      proof negated_twice(inner)
      return @collect_terms(inner, not is_negated, edit terms)
    }
    :number(coefficient) => [Term { coefficient }]
    :variable(name) => [Term.of(:variable(name))]
    :product(_) | :power(_, _) => @reduce_product(expression)
    :absolute(inner) => @knowledge.absolute(@gathered(inner), @limits)
    :call(name, arguments) => @reduce_call(name, arguments)
  }

  prove @has_reduced(old self, expression, found)
  terms.append(if is_negated { form.negated(found) } else { found })
}

fn Simplifier.reduce_product(edit self, expression: Expr) -> List<Term> {
  claim if succeeds { @has_reduced(old self, expression, result) }
  claim if fails problem { @rightly_refuses(expression, problem) }

  var operands = List<Operand>()
  @collect_operands(expression, 1, false, edit operands)
  spec collected = operands
  matched = with_powers_matched(operands, @limits)
  proof operands_rewritten(collected, matched)
  sum = @multiply_operands(matched)
  if sum is [only] { [@knowledge.with_large_powers_rechecked(only, @limits)] } else { sum }
}

fn Simplifier.multiply_operands(edit self, take operands: List<Operand>) -> List<Term> {
  claim if succeeds {
    every point: Point {
      @has_noted(old self, operands, point)
        and operands_at(operands, point).is_kept_by(sum_at(result, point))
    }
  }

  claim if fails problem {
    problem.is_a_limit()
      or (problem is :division_by_zero and every point: Point {
        if @knowledge.holds_at(point) { not operands_at(operands, point).is_defined() }
      })
  }

  // Sums wait until last. One that's only multiplied by numbers needn't become a single term.
  var factors = List<Term>(), sums = List<List<Term>>()
  for at, operand in take operands {
    invariant every point: Point { @has_noted(old self, (old operands)[..at], point) }
    invariant every point: Point {
      operands_at((old operands)[..at], point)
        .is_kept_by(product_at(factors, point).times(sums_at(sums, point)))
    }

    proof next_operand(old operands, at, factors, sums)
    if operand.sum.size > 1 and operand.exponent == 1 and not operand.is_divisor {
      sums.push(operand.sum)
    } else {
      base = as_kept_term(operand.sum, @limits)
      if operand.is_divisor { @note_divisor(base) }
      factors.push(base.power(operand.exponent, @limits))
    }
  }

  times_sums(multiply(factors), sums, @limits)
}

fn times_sums(take scale: Term, sums: [List<Term>], limits: Limits) -> List<Term> {
  claim if succeeds {
    every point: Point {
      scale.at(point).times(sums_at(sums, point)).is_kept_by(sum_at(result, point))
    }
  }

  claim if fails problem { problem.is_a_limit() }

  if sums is [only] and scale.factors.is_empty() { return form.scaled(only, scale.coefficient) }
  terms = sums.map(sum => as_kept_term(sum, limits))
  proof each_sum_kept(sums, terms)
  whole = multiply([copy scale] + terms)

  // A scale such as (2*x + 2)^2/(x + 1)^2 is a number too, unless it's part of a large power.
  if sums is [only]
      and scale.has_kept_sum()
      and settled(scale, limits) is Term { coefficient, factors: [] }
      and not settled(whole, limits).has_kept_sum() {
    return form.scaled(only, coefficient)
  }

  // Canceling would settle the term, so it waits for the sum that the term goes into.
  [if whole.has_kept_sum() { whole } else { cancel(whole, limits) }]
}

// Nested products and powers become one list. The x in 1/(1/x) ends up with the exponent 1, but is
// still a divisor.
fn Simplifier.collect_operands(
  edit self,
  expression: Expr,
  exponent: Int,
  is_divisor: Bool,
  edit operands: List<Operand>,
) {
  proved require exponent > 0 or (exponent < 0 and is_divisor)
  claim if succeeds {
    every point: Point {
      if @knowledge.holds_at(point) {
        @assumes_just(old self, has_operands(expression, point), point)
          and if has_operands(expression, point) {
            is_multiplied_by(
              old operands,
              raised(expression.at(point), exponent, is_divisor),
              operands,
              point,
            )
          }
      }
    }
  }

  claim if fails problem { @rightly_refuses(expression, problem) }

  match expression {
    :product(parts) => {
      proof value.power_of_unit(exponent)
      for at, part in parts {
        invariant every point: Point {
          if @knowledge.holds_at(point) {
            @assumes_just(old self, all_have_operands(parts[..at], point), point)
              and if all_have_operands(parts[..at], point) {
                is_multiplied_by(
                  old operands,
                  raised(product_of(parts[..at], point), exponent, is_divisor),
                  operands,
                  point,
                )
              }
          }
        }

        proof next_part_multiplied(old operands, parts, at, exponent, is_divisor)
        @collect_operands(part, exponent, is_divisor, edit operands)
      }
    }
    :negation(inner) => {
      sign = Operand { sum: [Term {}.negated()], exponent, is_divisor }
      proof operand_added(operands, sign)
      proof sign_multiplied(operands, inner, exponent, is_divisor)
      operands.push(sign)
      @collect_operands(inner, exponent, is_divisor, edit operands)
    }
    // This is 1, but only where its base has a value, so the divisors in the base are noted.
    :power(base, 0) => {
      proof value.power_of_unit(exponent)
      _ = @reduce(base)
    }
    :power(base, power) => {
      combined = to_exponent(i128(exponent) * power)
      proof raised_twice(base, power, exponent, is_divisor)
      @collect_operands(base, combined, is_divisor or power < 0, edit operands)
    }
    :number(_) | :variable(_) => {
      operand = Operand { sum: @reduce(expression), exponent, is_divisor }
      proof operand_added(operands, operand)
      operands.push(operand)
    }
    :sum(_) | :absolute(_) | :call(_, _) => {
      // A lone term isn't settled yet, so the powers in (b^3 + 0)*b^3 still combine.
      written = @gathered(expression)
      sum = unsettled(written, tidy_sum(written, @limits), @limits)
      operand = Operand { sum, exponent, is_divisor, cleared_powers: small_powers_in(written) }
      proof operand_added(operands, operand)
      operands.push(operand)
    }
  }
}
