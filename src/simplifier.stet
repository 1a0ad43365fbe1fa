// Walks an expression from the inside out, and notes each divisor and each call before anything can
// cancel it. This file has the walk and its sums, and the parts have the rest:
//
// - reading_facts.stet and known_values.stet read the facts, before the walk.
// - multiplying.stet and matching.stet take the products, and calls.stet takes the calls.
// - conditions.stet keeps what's been noted, and lists it at the end.

part calls
part conditions
part known_values
part matching
part multiplying
part reading_facts
part proofs/calls
part proofs/multiplying
part proofs/simplifier

import ./choosing { Argument, Nest, nests_at }
import ./expr { Expr, values_of }
import ./extreme { Extreme }
import ./fact { Fact, hold_at }
import ./form { Base, Call, Factor, Term, factors_at, gather, multiply, product_at, sum_at }
import ./fraction { Fraction }
import ./knowledge { Knowledge, Premise }
import ./limits { Limits, Problem, max_nesting, to_exponent }
import ./number_sizes
import ./point { Point }
import ./rewriting { as_kept_term, cancel, cleared, settled, tidy_sum, unsettled }
import ./substitution {
  are_values_at, assignment_in, gives_value, has_variable, uses_any, with_values,
}
import ./value { Value, product, total }
import ./variable_index { VariableIndex, unknowns_in_sum }

// Each condition says that something isn't zero, or that a call has a value.
pub data Simplified { expression: Expr, conditions: List<Fact> }

pub Simplified is Shown {
  fn text(self) -> Text {
    if @conditions.is_empty() { return "{@expression}" }
    "{@expression} if {@conditions.map(condition => "{condition}").join(" and ")}"
  }
}

// The conditions hold just where the original has a value, and there the result has the same one.
pub spec fn Simplified.stands_for(self, original: Expr, point: Point) -> Bool {
  hold_at(@conditions, point) == original.at(point).is_defined()
    and original.at(point).is_kept_by(@expression.at(point))
}

pub spec fn Simplified.mentions(self, name: Text) -> Bool {
  has_variable(@expression, name) or any condition in @conditions {
    has_variable(condition.left, name) or has_variable(condition.right, name)
  }
}

pub fn simplify(expression: Expr, facts: [Fact], limits: Limits) -> Simplified
    fails Problem | TooDeep {
  claim if succeeds {
    every point: Point {
      if hold_at(facts, point) { result.stands_for(expression, point) }
    }
  }

  claim if fails Problem(problem) {
    problem.is_a_limit() or every point: Point {
      not (hold_at(facts, point) and expression.at(point).is_defined())
    }
  }

  claim if fails Problem.contradictory_facts {
    every point: Point { not hold_at(facts, point) }
  }

  claim if succeeds {
    every name: Text {
      if any given in facts { gives_value(given, name) } { not result.mentions(name) }
    }
  }

  check_depth(expression)
  var known = knowledge_from(facts, limits)
  values = values_given(facts, limits)

  // The facts still count as they were written, since values can hide a sign. They do in
  // (z - a)^2 + (z - b)^2, which is multiplied out once a and b are numbers.
  all_facts = facts + restated(facts, values, limits)
  if all_facts.size > facts.size { known = knowledge_from(all_facts, limits) }

  var simplifier = Simplifier { knowledge: known, limits }
  sum = simplifier.reduce(with_values(expression, values))
  simplifier.note_new_divisors(sum)
  simplifier.drop_implied_by(all_facts)
  tidy = Simplified { expression: form.render(sum), conditions: simplifier.conditions() }

  // The answer has to be accepted again, and it can be deeper than the question was, as
  // a - 2*(...) is than a + (-2)*(...).
  check_depth(tidy.expression)
  for condition in tidy.conditions { check_depth(condition.left) }
  tidy.check_free_of(values)
  tidy
}

// Every later recursion follows this tree, so one check covers them all.
fn check_depth(expression: Expr) {
  max_depth max_nesting

  match expression {
    :number(_) | :variable(_) => {}
    :sum(parts) | :product(parts) | :call(_, parts) => for part in parts { check_depth(part) }
    :negation(inner) | :power(inner, _) | :absolute(inner) => check_depth(inner)
  }
}

type Simplifier {
  knowledge: Knowledge,
  limits: Limits,
  assumed_nonzero: Set<Base> = Set(),
  assumed_defined: Set<Base> = Set(),
}

// The divisors and calls in the expression have been noted, and the sum has its value.
spec fn Simplifier.has_reduced(self, earlier: Simplifier, expression: Expr, sum: [Term]) -> Bool {
  every point: Point {
    if earlier.knowledge.holds_at(point) {
      @assumes_just(earlier, expression.at(point).is_defined(), point)
        and expression.at(point).is_kept_by(sum_at(sum, point))
    }
  }
}

// Unless a limit was reached, the expression has no value wherever the knowledge holds.
spec fn Simplifier.rightly_refuses(self, expression: Expr, problem: Problem) -> Bool {
  problem.is_a_limit()
    or (problem is :division_by_zero | :wrong_arguments(_) and every point: Point {
      if @knowledge.holds_at(point) { not expression.at(point).is_defined() }
    })
}

// allow(may-not-terminate): it only goes into the expression's parts, whose depth was checked.
fn Simplifier.reduce(edit self, expression: Expr) -> List<Term> {
  claim if succeeds { @has_reduced(old self, expression, result) }
  claim if fails problem { @rightly_refuses(expression, problem) }

  tidy_sum(@gathered(expression), @limits)
}

// The terms aren't settled yet.
fn Simplifier.gathered(edit self, expression: Expr) -> List<Term> {
  claim if succeeds { @has_reduced(old self, expression, result) }
  claim if fails problem { @rightly_refuses(expression, problem) }

  var terms = List<Term>()
  @collect_terms(expression, false, edit terms)
  gather(terms)
}

// Nested sums become one list, so it doesn't matter how their terms were grouped.
fn Simplifier.collect_terms(edit self, expression: Expr, is_negated: Bool, edit terms: List<Term>) {
  claim if succeeds {
    every point: Point {
      if @knowledge.holds_at(point) {
        @assumes_just(old self, expression.at(point).is_defined(), point)
          and sum_at(old terms, point)
            .plus(signed(expression.at(point), is_negated))
            .is_kept_by(sum_at(terms, point))
      }
    }
  }

  claim if fails problem { @rightly_refuses(expression, problem) }

  found: List<Term> = match expression {
    :sum(parts) => {
      for at, part in parts {
        invariant every point: Point {
          if @knowledge.holds_at(point) {
            @assumes_just(old self, total_of(parts[..at], point).is_defined(), point)
              and sum_at(old terms, point)
                .plus(signed(total_of(parts[..at], point), is_negated))
                .is_kept_by(sum_at(terms, point))
          }
        }

        proof next_part_added(old terms, parts, at, is_negated)
        @collect_terms(part, is_negated, edit terms)
      }

      return
    }
    :negation(inner) => {
      proof negated_twice(inner)
      return @collect_terms(inner, not is_negated, edit terms)
    }
    :number(coefficient) => [Term { coefficient }]
    :variable(name) => [Term.of(:variable(name))]
    :product(_) | :power(_, _) => @reduce_product(expression)
    :absolute(inner) => @knowledge.absolute(@gathered(inner), @limits)
    :call(name, arguments) => @reduce_call(name, arguments)
  }

  prove @has_reduced(old self, expression, found)
  terms.append(if is_negated { form.negated(found) } else { found })
}
