// A sum is settled before it's multiplied, so the small powers in it have been cleared by then. One
// of those may come out of the sum and become part of a large power, as when (a/b^3 + c)/b^3
// divides by b^6. So such a product is also tried with those powers as they were written.

part of simplifier

// Returns the operands unchanged, unless that other way gives a tidier product.
fn with_powers_matched(take operands: List<Operand>, limits: Limits) -> List<Operand> {
  claim are_rewritten(operands, result)

  if operands.all(operand => operand.cleared_powers.is_empty()) { return operands }

  // Nothing comes out of a sum that's only multiplied by numbers.
  varying = operands.filter(operand => operand.sum.any(term => not term.factors.is_empty()))
  if varying is [only] and not only.is_divisor and only.exponent == 1 { return operands }
  if have_lone_powers(operands) { return operands }

  // This is only an attempt, so reaching a limit just ends it.
  better = tidier_operands(operands, limits) catch _ { none }
  better else operands
}

// Whether no power that was cleared has anything to combine with. Each would then keep the exponent
// 1 or -1, and be cleared again.
fn have_lone_powers(operands: [Operand]) -> Bool {
  var owners = Map<Base, Size>()
  for at, operand in operands {
    if operand.cleared_powers.is_empty() { continue }
    if operand.exponent.abs() > 1 { return false }
    if not rewriting.are_lone_in(operand.cleared_powers, operand.sum) { return false }
    for unknown in unknowns_in_sum([Term { factors: operand.cleared_powers }]) {
      if owners.get_or_insert(unknown, at) != at { return false }
    }
  }

  for at, operand in operands {
    if owners.all((_, owner) => owner == at) { continue }
    if unknowns_in_sum(operand.sum).any(unknown => (owners.get(unknown) else at) != at) {
      return false
    }
  }

  true
}

fn tidier_operands(operands: [Operand], limits: Limits) -> List<Operand>? {
  claim if succeeds and result is some(matched) { are_rewritten(operands, matched) }

  matched = operands.map(operand => operand.as_written(limits))
  if matched == operands { return none }
  if not rewriting.is_tidier(trial(matched, limits), trial(operands, limits)) { return none }
  prove are_rewritten(operands, matched)
  List.filled_by(matched.size, at => matched[at].with_number_back(operands[at], limits))
}

// The product may yet be raised to a power, so the number that came out of a sum goes back in.
fn Operand.with_number_back(self, original: Operand, limits: Limits) -> Operand {
  claim if succeeds and @is_rewritten_from(original) { result.is_rewritten_from(original) }

  if self == original { return self }
  [term] = @sum else return self
  Operand { ..self, sum: [rewriting.with_number_inside(term, term.coefficient, limits)] }
}

fn Operand.as_written(self, limits: Limits) -> Operand {
  claim if succeeds { result.is_rewritten_from(self) }

  term = rewriting.as_term_keeping(@sum, @cleared_powers, @exponent, limits) else return self
  Operand { ..self, sum: [term] }
}

// What the operands would multiply to. No divisor is noted, so it mustn't go into a result.
fn trial(operands: [Operand], limits: Limits) -> Term {
  powers =
    operands.map(operand => as_kept_term(operand.sum, limits).power(operand.exponent, limits))
  cancel(multiply(powers), limits)
}
