// A sum is settled before it's multiplied, so the small powers in it have been cleared by then. One
// of those may come out of the sum and become part of a large power, as when (a/b^3 + c)/b^3
// divides by b^6. So such a product is also tried with those powers as they were written.

part of simplifier

import ./rewriting { as_term, for_small_powers, multiples_in, stays_inside, substituted }

// Returns the operands unchanged, unless that other way gives a tidier product.
fn with_powers_matched(take operands: List<Operand>, limits: Limits) -> List<Operand> {
  claim are_rewritten(operands, result)

  if operands.all(operand => operand.cleared_powers.is_empty()) { return operands }

  // Nothing comes out of a sum that's only multiplied by numbers.
  varying = operands.filter(operand => operand.sum.any(term => not term.factors.is_empty()))
  if varying is [only] and not only.is_divisor and only.exponent == 1 { return operands }
  if have_lone_powers(operands) { return operands }

  // This is only an attempt, so reaching a limit just ends it.
  better = tidier_operands(operands, limits) catch _ { none }
  better else operands
}

// Whether no power that was cleared has anything to combine with. Each would then keep the exponent
// 1 or -1, and be cleared again.
fn have_lone_powers(operands: [Operand]) -> Bool {
  var owners = Map<Base, Size>()
  for at, operand in operands {
    if operand.cleared_powers.is_empty() { continue }
    if operand.exponent.abs() > 1 { return false }
    if not are_lone_in(operand.cleared_powers, operand.sum) { return false }
    for unknown in unknowns_in_sum([Term { factors: operand.cleared_powers }]) {
      if owners.get_or_insert(unknown, at) != at { return false }
    }
  }

  for at, operand in operands {
    if owners.all((_, owner) => owner == at) { continue }
    if unknowns_in_sum(operand.sum).any(unknown => (owners.get(unknown) else at) != at) {
      return false
    }
  }

  true
}

fn tidier_operands(operands: [Operand], limits: Limits) -> List<Operand>? {
  claim if succeeds and result is some(matched) { are_rewritten(operands, matched) }

  matched = operands.map(operand => operand.as_written(limits))
  if matched == operands { return none }
  if not rewriting.is_tidier(trial(matched, limits), trial(operands, limits)) { return none }
  prove are_rewritten(operands, matched)
  List.filled_by(matched.size, at => matched[at].with_number_back(operands[at], limits))
}

// The product may yet be raised to a power, so the number that came out of a sum goes back in.
fn Operand.with_number_back(self, original: Operand, limits: Limits) -> Operand {
  claim if succeeds and @is_rewritten_from(original) { result.is_rewritten_from(original) }

  if self == original { return self }
  [term] = @sum else return self
  Operand { ..self, sum: [rewriting.with_number_inside(term, term.coefficient, limits)] }
}

fn Operand.as_written(self, limits: Limits) -> Operand {
  claim if succeeds { result.is_rewritten_from(self) }

  term = as_term_keeping(@sum, @cleared_powers, @exponent, limits) else return self
  Operand { ..self, sum: [term] }
}

// What the operands would multiply to. No divisor is noted, so it mustn't go into a result.
fn trial(operands: [Operand], limits: Limits) -> Term {
  powers =
    operands.map(operand => as_kept_term(operand.sum, limits).power(operand.exponent, limits))
  cancel(multiply(powers), limits)
}

// Returns the powers of kept sums that settling a sum of several terms would clear.
fn small_powers_in(sum: [Term]) -> List<Factor> {
  if sum.size < 2 { return [] }
  sum.flat_map(term => rewriting.small_kept_sums(term).map(base => Factor { base }))
}

// Whether the sum has no kept sum, and has each of these powers' groups at most once, with the
// exponent 1 or -1.
fn are_lone_in(powers: [Factor], sum: [Term]) -> Bool {
  if sum.any(term => term.has_kept_sum()) { return false }
  groups = multiples_in(powers).keys()
  factors = sum.flat_map(term => term.factors)
  groups.all(
    group => factors.filter(factor => factor.base == group) is []
      | [Factor { exponent: 1 | -1, .. }]
  )
}

// Like as_term, but these powers get their numbers back before they come out of the sum. Returns
// none if none of them comes out, or if the term's own number is too long for the exponent.
fn as_term_keeping(sum: [Term], powers: [Factor], exponent: Int, limits: Limits) -> Term?
    fails Problem {
  claim if succeeds and result is some(term) { form.keeps_value(sum, [term]) }

  if powers.is_empty() or sum.size < 2 { return none }
  multiples = multiples_in(powers)
  restored = sum.map(term => substituted(term, for_small_powers(term, multiples)))
  proof rewriting.each_term_kept(sum, restored)
  outside = rewriting.bases_taken_out(restored, limits)
  if not powers.any(power => outside.has(power.base)) { return none }
  term = as_term(restored, limits)
  if stays_inside(term.coefficient, exponent) { none } else { term }
}
