// Finds the bases that share a variable or a call with another, since only those can have a common
// factor. Without it, a long product would try every factor against every divisor.

import ./form { Base }

pub type VariableIndex { positions: Map<Base, List<Size>> }

pub fn VariableIndex.new(bases: [Base]) -> VariableIndex {
  var positions = Map<Base, List<Size>>()
  for at, base in bases {
    for unknown in Set.of(unknowns_in(base)) { positions.get_or_insert(unknown, []).push(at) }
  }

  VariableIndex { positions }
}

// Returns their positions, in order.
pub fn VariableIndex.related_to(self, base: Base) -> List<Size> {
  var found = List<Size>()
  for unknown in Set.of(unknowns_in(base)) {
    if @positions.get(unknown) is some(positions) { found.extend(positions) }
  }

  found.sort()
  found.dedup()
  found
}

fn unknowns_in(base: Base) -> List<Base> {
  match base {
    :variable(_) | :call(_) => [base]
    :group(terms) | :kept(terms, _) =>
      terms.flat_map(term => term.factors.flat_map(factor => unknowns_in(factor.base)))
  }
}
