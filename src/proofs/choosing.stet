// Why dropping, grouping or flattening the arguments of a min or a max keeps its value.

part of choosing

pub spec fn Nest.at(self, kind: Extreme, point: Point) -> Value {
  match self {
    :plain(argument) => argument.at(point)
    :inner(nests) => kind.of(nests.map(nest => nest.at(kind, point)))
  }
}

pub spec fn nests_at(kind: Extreme, nests: [Nest], point: Point) -> Value {
  kind.of(nests.map(nest => nest.at(kind, point)))
}

spec fn parts_at(kind: Extreme, parts: [List<Argument>], point: Point) -> Value {
  kind.of(parts.map(part => extreme_at(kind, part, point)))
}

pub proof fn each_kept(kind: Extreme, before: [Value], after: [Value]) {
  require before.size == after.size
  claim if every at in 0..before.size { before[at].is_kept_by(after[at]) } {
    kind.of(before).is_kept_by(kind.of(after))
  }
}

proof fn parts_joined(kind: Extreme, parts: [List<Argument>], point: Point) {
  decreases parts.size
  claim parts_at(kind, parts, point)
    .is_kept_by(extreme_at(kind, parts.flat_map(part => part), point))

  if parts.size > 0 and parts_at(kind, parts, point).is_defined() {
    earlier = parts[..parts.size - 1]
    last = parts[parts.size - 1]
    found = earlier.flat_map(part => part).map(argument => argument.at(point))
    more = last.map(argument => argument.at(point))
    extremes = earlier.map(part => extreme_at(kind, part, point))
    prove parts.flat_map(part => part).map(argument => argument.at(point)) == found + more
    prove parts.map(part => extreme_at(kind, part, point)) == extremes + [kind.of(more)]
    if earlier.size > 0 {
      parts_joined(kind, earlier, point)
      extreme.joined(kind, extremes, [kind.of(more)], found, more)
    }
  }
}

// Wherever the nest has a value, the min or the max of the part is the same.
spec fn Nest.is_kept_by(self, kind: Extreme, part: [Argument], point: Point) -> Bool {
  @at(kind, point).is_kept_by(extreme_at(kind, part, point))
}

proof fn nests_flattened(kind: Extreme, nests: [Nest], parts: [List<Argument>], point: Point) {
  require parts.size == nests.size
  require every at in 0..nests.size { nests[at].is_kept_by(kind, parts[at], point) }
  claim nests_at(kind, nests, point).is_kept_by(parts_at(kind, parts, point))
  claim nests_at(kind, nests, point)
    .is_kept_by(extreme_at(kind, parts.flat_map(part => part), point))

  each_kept(
    kind,
    nests.map(nest => nest.at(kind, point)),
    parts.map(part => extreme_at(kind, part, point)),
  )
  parts_joined(kind, parts, point)
}

proof fn covered_dropped(kind: Extreme, all: [Argument], left: [Argument], point: Point) {
  require extreme_at(kind, all, point).is_defined(), every argument in left { all.has(argument) }
  require every argument in all {
    any other in left { kind.covers(other.at(point), argument.at(point)) }
  }

  claim extreme_at(kind, left, point) == extreme_at(kind, all, point)

  extreme.covered_dropped(
    kind,
    all.map(argument => argument.at(point)),
    left.map(argument => argument.at(point)),
  )
}

proof fn covers_in_turn(contest: Contest, a: Int, b: Int, c: Int) {
  claim if contest.covers(a, b) and contest.covers(b, c) { contest.covers(a, c) }

  if contest.covers(a, b) and contest.covers(b, c) {
    prove every point: Point {
      if contest.knowledge.holds_at(point)
          and extreme_at(contest.kind, contest.arguments, point).is_defined() {
        contest.kind.covers(contest.arguments[a].at(point), contest.arguments[c].at(point))
      }
    }
  }
}
