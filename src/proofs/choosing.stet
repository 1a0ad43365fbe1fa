// Why flattening a min or a max, or grouping its arguments, keeps its value.

part of choosing

// It only has a value if both its forms have that one.
pub spec fn Argument.at(self, point: Point) -> Value {
  if sum_at(@written, point) == sum_at(@sum, point) {
    sum_at(@sum, point)
  } else {
    value.undefined()
  }
}

pub spec fn extreme_at(kind: Extreme, arguments: [Argument], point: Point) -> Value {
  kind.of(arguments.map(argument => argument.at(point)))
}

pub spec fn Nest.at(self, kind: Extreme, point: Point) -> Value {
  match self {
    :plain(argument) => argument.at(point)
    :inner(nests) => kind.of(nests.map(nest => nest.at(kind, point)))
  }
}

pub spec fn nests_at(kind: Extreme, nests: [Nest], point: Point) -> Value {
  kind.of(nests.map(nest => nest.at(kind, point)))
}

spec fn parts_at(kind: Extreme, parts: [List<Argument>], point: Point) -> Value {
  kind.of(parts.map(part => extreme_at(kind, part, point)))
}

proof fn by_values(arguments: [Argument], point: Point) {
  spec values = arguments.map(argument => argument.at(point))
  claim have_values(arguments, point) == every item in values { item.is_defined() }
  claim if have_values(arguments, point) { values == values_at(arguments, point) }
}

pub proof fn each_kept(kind: Extreme, before: [Value], after: [Value]) {
  require before.size == after.size
  claim if every at in 0..before.size { before[at].is_kept_by(after[at]) } {
    kind.of(before).is_kept_by(kind.of(after))
  }
}

proof fn parts_joined(kind: Extreme, parts: [List<Argument>], point: Point) {
  decreases parts.size
  claim parts_at(kind, parts, point)
    .is_kept_by(extreme_at(kind, parts.flat_map(part => part), point))

  if parts.size > 0 and parts_at(kind, parts, point).is_defined() {
    earlier = parts[..parts.size - 1]
    last = parts[parts.size - 1]
    found = earlier.flat_map(part => part).map(argument => argument.at(point))
    more = last.map(argument => argument.at(point))
    extremes = earlier.map(part => extreme_at(kind, part, point))
    prove parts.flat_map(part => part).map(argument => argument.at(point)) == found + more
    prove parts.map(part => extreme_at(kind, part, point)) == extremes + [kind.of(more)]
    if earlier.size > 0 {
      parts_joined(kind, earlier, point)
      extreme.joined(kind, extremes, [kind.of(more)], found, more)
    }
  }
}
