// Finds the bases that share a variable with another, since only those can have a common factor.
// Without it, a long product would try every factor against every divisor.

import ./form { Base }

pub type VariableIndex { positions: Map<Text, List<Size>> }

pub fn VariableIndex.new(bases: [Base]) -> VariableIndex {
  var positions = Map<Text, List<Size>>()
  for at, base in bases {
    for name in Set.of(names_in(base)) { positions.get_or_insert(name, []).push(at) }
  }

  VariableIndex { positions }
}

// Returns their positions, in order.
pub fn VariableIndex.related_to(self, base: Base) -> List<Size> {
  var found = List<Size>()
  for name in Set.of(names_in(base)) {
    if @positions.get(name) is some(positions) { found.extend(positions) }
  }

  found.sort()
  found.dedup()
  found
}

fn names_in(base: Base) -> List<Text> {
  match base {
    :variable(name) => [name]
    :group(terms) | :kept(terms, _) =>
      terms.flat_map(term => term.factors.flat_map(factor => names_in(factor.base)))
  }
}
