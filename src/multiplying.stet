// Flattens a product, with the powers and quotients in it, into a list of operands, and multiplies
// those.

part of simplifier

// One of the things that a product multiplies, with the powers that were cleared to settle it.
type Operand { sum: List<Term>, exponent: Int, is_divisor: Bool, cleared_powers: List<Factor> = [] }
  claim @exponent > 0 or (@exponent < 0 and @is_divisor)

fn Simplifier.reduce_product(edit self, expression: Expr) -> List<Term> {
  claim if succeeds { @has_reduced(old self, expression, result) }
  claim if fails problem { @rightly_refuses(expression, problem) }

  var operands = List<Operand>()
  @collect_operands(expression, 1, false, edit operands)
  spec collected = operands
  matched = with_powers_matched(operands, @limits)
  proof operands_rewritten(collected, matched)
  sum = @multiply_operands(matched)
  if sum is [only] { [@knowledge.with_large_powers_rechecked(only, @limits)] } else { sum }
}

// Nested products and powers become one list. The x in 1/(1/x) ends up with the exponent 1, but is
// still a divisor.
fn Simplifier.collect_operands(
  edit self,
  expression: Expr,
  exponent: Int,
  is_divisor: Bool,
  edit operands: List<Operand>,
) {
  proved require exponent > 0 or (exponent < 0 and is_divisor)
  claim if succeeds {
    every point: Point {
      if @knowledge.holds_at(point) {
        @assumes_just(old self, has_operands(expression, point), point)
          and if has_operands(expression, point) {
            is_multiplied_by(
              old operands,
              raised(expression.at(point), exponent, is_divisor),
              operands,
              point,
            )
          }
      }
    }
  }

  claim if fails problem { @rightly_refuses(expression, problem) }

  match expression {
    :product(parts) => {
      proof value.power_of_unit(exponent)
      for at, part in parts {
        invariant every point: Point {
          if @knowledge.holds_at(point) {
            @assumes_just(old self, all_have_operands(parts[..at], point), point)
              and if all_have_operands(parts[..at], point) {
                is_multiplied_by(
                  old operands,
                  raised(product_of(parts[..at], point), exponent, is_divisor),
                  operands,
                  point,
                )
              }
          }
        }

        proof next_part_multiplied(old operands, parts, at, exponent, is_divisor)
        @collect_operands(part, exponent, is_divisor, edit operands)
      }
    }
    :negation(inner) => {
      sign = Operand { sum: [Term {}.negated()], exponent, is_divisor }
      proof operand_added(operands, sign)
      proof sign_multiplied(operands, inner, exponent, is_divisor)
      operands.push(sign)
      @collect_operands(inner, exponent, is_divisor, edit operands)
    }
    // This is 1, but only where its base has a value, so the divisors in the base are noted.
    :power(base, 0) => {
      proof value.power_of_unit(exponent)
      _ = @reduce(base)
    }
    :power(base, power) => {
      combined = to_exponent(i128(exponent) * power)
      proof raised_twice(base, power, exponent, is_divisor)
      @collect_operands(base, combined, is_divisor or power < 0, edit operands)
    }
    :number(_) | :variable(_) => {
      operand = Operand { sum: @reduce(expression), exponent, is_divisor }
      proof operand_added(operands, operand)
      operands.push(operand)
    }
    :sum(_) | :absolute(_) | :call(_, _) => {
      // A lone term isn't settled yet, so the powers in (b^3 + 0)*b^3 still combine.
      written = @gathered(expression)
      sum = unsettled(written, tidy_sum(written, @limits), @limits)
      operand = Operand { sum, exponent, is_divisor, cleared_powers: small_powers_in(written) }
      proof operand_added(operands, operand)
      operands.push(operand)
    }
  }
}

fn Simplifier.multiply_operands(edit self, take operands: List<Operand>) -> List<Term> {
  claim if succeeds {
    every point: Point {
      @has_noted(old self, operands, point)
        and operands_at(operands, point).is_kept_by(sum_at(result, point))
    }
  }

  claim if fails problem {
    problem.is_a_limit()
      or (problem is :division_by_zero and every point: Point {
        if @knowledge.holds_at(point) { not operands_at(operands, point).is_defined() }
      })
  }

  // Sums wait until last. One that's only multiplied by numbers needn't become a single term.
  var factors = List<Term>(), sums = List<List<Term>>()
  for at, operand in take operands {
    invariant every point: Point { @has_noted(old self, (old operands)[..at], point) }
    invariant every point: Point {
      operands_at((old operands)[..at], point)
        .is_kept_by(product_at(factors, point).times(sums_at(sums, point)))
    }

    proof next_operand(old operands, at, factors, sums)
    if operand.sum.size > 1 and operand.exponent == 1 and not operand.is_divisor {
      sums.push(operand.sum)
    } else {
      base = as_kept_term(operand.sum, @limits)
      if operand.is_divisor { @note_divisor(base) }
      factors.push(base.power(operand.exponent, @limits))
    }
  }

  times_sums(multiply(factors), sums, @limits)
}

fn times_sums(take scale: Term, sums: [List<Term>], limits: Limits) -> List<Term> {
  claim if succeeds {
    every point: Point {
      scale.at(point).times(sums_at(sums, point)).is_kept_by(sum_at(result, point))
    }
  }

  claim if fails problem { problem.is_a_limit() }

  if sums is [only] and scale.factors.is_empty() { return form.scaled(only, scale.coefficient) }
  terms = sums.map(sum => as_kept_term(sum, limits))
  proof each_sum_kept(sums, terms)
  whole = multiply([copy scale] + terms)

  // A scale such as (2*x + 2)^2/(x + 1)^2 is a number too, unless it's part of a large power.
  if sums is [only]
      and scale.has_kept_sum()
      and settled(scale, limits) is Term { coefficient, factors: [] }
      and not settled(whole, limits).has_kept_sum() {
    return form.scaled(only, coefficient)
  }

  // Canceling would settle the term, so it waits for the sum that the term goes into.
  [if whole.has_kept_sum() { whole } else { cancel(whole, limits) }]
}
