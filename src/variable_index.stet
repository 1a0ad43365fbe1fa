// Finds the bases that share a variable or a call with another, since only those can have a common
// factor. Without it, a long product would try every factor against every divisor.

import ./extreme
import ./form { Base, Term }

pub type VariableIndex { positions: Map<Base, List<Size>> }

pub fn VariableIndex.new(bases: [Base]) -> VariableIndex {
  var positions = Map<Base, List<Size>>()
  for at, base in bases {
    for unknown in Set.of(unknowns_in(base)) { positions.get_or_insert(unknown, []).push(at) }
  }

  VariableIndex { positions }
}

// Returns their positions, in order.
pub fn VariableIndex.related_to(self, base: Base) -> List<Size> {
  var found = List<Size>()
  for unknown in Set.of(unknowns_in(base)) {
    if @positions.get(unknown) is some(positions) { found.extend(positions) }
  }

  found.sort()
  found.dedup()
  found
}

// The variables and the calls of the user's functions. All that's known of a base comes from these.
pub fn unknowns_in(base: Base) -> List<Base> {
  match base {
    :call(call) if extreme.named(call.name) is not none =>
      call.arguments.flat_map(argument => unknowns_in_sum(argument))
    :variable(_) | :call(_) => [base]
    :group(terms, _) | :kept(terms, _) => unknowns_in_sum(terms)
  }
}

pub fn unknowns_in_sum(sum: [Term]) -> List<Base> {
  sum.flat_map(term => term.factors.flat_map(factor => unknowns_in(factor.base)))
}
