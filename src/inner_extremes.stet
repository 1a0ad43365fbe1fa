// Compares a max inside a max as a whole, before it's flattened. A min mirrors all of this.

part of choosing

// What a max was given: a plain argument, or another max.
pub type Nest = plain(Argument) | inner(List<Nest>)

// An argument that simplifies to a max counts as one.
pub fn Nest.of(kind: Extreme, take argument: Argument) -> Nest {
  claim every point: Point { argument.at(point).is_kept_by(result.at(kind, point)) }

  [Term { coefficient, factors: [Factor { base: :call(call), is_absolute: false, exponent: 1 }] }] =
    argument.sum else return :plain(argument)
  if not coefficient.is_one() or extreme.named(call.name) != kind { return :plain(argument) }
  nests = call.arguments.map(sum => Nest.plain(Argument { written: sum, sum }))
  prove every point: Point {
    nests.map(nest => nest.at(kind, point)) == form.arguments_at(call.arguments, point)
  }

  prove every point: Point {
    sum_at(argument.sum, point) == kind.of(form.arguments_at(call.arguments, point))
  }

  :inner(nests)
}

// The min or the max of these arguments. It may yet be raised to a power, so a lone argument isn't
// settled.
pub fn combined(kind: Extreme, arguments: [Argument]) -> Argument {
  claim every point: Point {
    extreme_at(kind, arguments, point).is_kept_by(result.at(point))
  }

  if arguments is [only] { return only }
  call = Call { name: kind.name, arguments: arguments.map(argument => argument.sum) }
  prove every point: Point {
    if extreme_at(kind, arguments, point).is_defined() {
      form.arguments_at(call.arguments, point) == arguments.map(argument => argument.at(point))
    }
  }

  sum: List<Term> = [Term.of(:call(Frozen.of(call)))]
  Argument { written: sum, sum }
}

// Like `needed`, but an inner max also goes as a whole if another argument covers it, and makes
// those go that it covers.
pub fn needed_in(
  kind: Extreme,
  nests: [Nest],
  knowledge: Knowledge,
  limits: Limits,
) -> List<Argument> {
  claim every point: Point {
    if knowledge.holds_at(point) {
      nests_at(kind, nests, point).is_kept_by(extreme_at(kind, result, point))
    }
  }

  all = flattened(kind, nests)
  flat = needed(kind, all, knowledge, limits)
  if nests.all(nest => nest is :plain(_)) { return flat }
  clues = clues_to(kind, all, flat, knowledge, limits) else return flat
  needed(kind, compared_then_flattened(kind, nests, clues, knowledge, limits), knowledge, limits)
}

// All the plain arguments, however deep they are.
// allow(may-not-terminate): it only goes into the inner calls.
fn flattened(kind: Extreme, nests: [Nest]) -> List<Argument> {
  claim every point: Point {
    nests_at(kind, nests, point).is_kept_by(extreme_at(kind, result, point))
  }

  parts = nests.map(nest => match nest {
    :plain(argument) => [argument]
    :inner(inner) => flattened(kind, inner)
  })

  all = parts.flat_map(part => part)
  prove every at in 0..nests.size {
    every point: Point { nests[at].is_kept_by(kind, parts[at], point) }
  }

  prove every point: Point {
    nests_at(kind, nests, point).is_kept_by(extreme_at(kind, all, point))
  } by {
    nests_flattened(kind, nests, parts, point)
  }

  all
}

// Works from the inside out. Wherever the clues say that it might matter, each inner max is
// compared as a whole, and those that go are left out.
// allow(may-not-terminate): it only goes into the inner calls.
fn compared_then_flattened(
  kind: Extreme,
  nests: [Nest],
  clues: Clues,
  knowledge: Knowledge,
  limits: Limits,
) -> List<Argument> {
  claim every point: Point {
    if knowledge.holds_at(point) {
      nests_at(kind, nests, point).is_kept_by(extreme_at(kind, result, point))
    }
  }

  parts = nests.map(nest => match nest {
    :plain(argument) => [argument]
    :inner(inner) => compared_then_flattened(kind, inner, clues, knowledge, limits)
  })

  all = parts.flat_map(part => part)
  prove every at in 0..nests.size {
    every point: Point {
      if knowledge.holds_at(point) { nests[at].is_kept_by(kind, parts[at], point) }
    }
  }

  prove every point: Point {
    if knowledge.holds_at(point) {
      nests_at(kind, nests, point).is_kept_by(parts_at(kind, parts, point))
        and nests_at(kind, nests, point).is_kept_by(extreme_at(kind, all, point))
    }
  } by {
    nests_flattened(kind, nests, parts, point)
  }

  if not clues.might_order(parts) { return all }
  left = needed_whole(kind, parts, knowledge, limits)

  // Those that would go anyway stay for now, since they can still make others go.
  if sums_of(left).has_all(sums_of(needed(kind, all, knowledge, limits))) { all } else { left }
}

// Takes the max of each part as one argument, and flattens those that are needed.
fn needed_whole(
  kind: Extreme,
  parts: [List<Argument>],
  knowledge: Knowledge,
  limits: Limits,
) -> List<Argument> {
  claim every point: Point {
    if knowledge.holds_at(point) {
      parts_at(kind, parts, point).is_kept_by(extreme_at(kind, result, point))
    }
  }

  wholes = parts.map(part => combined(kind, needed(kind, part, knowledge, limits)))
  spec before = wholes
  left = needed(kind, wholes, knowledge, limits)
  nests = left.map(whole => Nest.of(kind, whole))
  prove every point: Point {
    if knowledge.holds_at(point) {
      parts_at(kind, parts, point).is_kept_by(nests_at(kind, nests, point))
    }
  } by {
    each_kept(
      kind,
      parts.map(part => extreme_at(kind, part, point)),
      before.map(whole => whole.at(point)),
    )
    each_kept(kind, left.map(whole => whole.at(point)), nests.map(nest => nest.at(kind, point)))
  }

  flattened(kind, nests)
}

type Sums = Set<List<Term>>

fn sums_of(arguments: [Argument]) -> Sums { Set.of(arguments.map(argument => argument.sum)) }

// Simplifying each inner max by itself would take minutes in a deep nest. But one only tells more
// than its arguments do if an argument or a fact has it in it, or else by its sign. These say where
// that might be.
type Clues {
  lasting: Sums,        // These stay when all are flattened, so they'd stay in an inner max too.
  named: List<Sums>,    // The arguments of each max that's in an argument or a fact.
  low: Sums = Set(),    // These are at most 0, and aren't plain 0.
  high: Sums = Set(),   // These are at least 0.
  mixed: Sums = Set(),  // These have terms of both signs, so their own is lost in a difference.
}

// Returns none if no inner max could matter.
fn clues_to(
  kind: Extreme,
  all: [Argument],
  flat: [Argument],
  knowledge: Knowledge,
  limits: Limits,
) -> Clues? {
  sums = sums_of(all)
  calls = all.flat_map(argument => calls_in(argument.sum)) + knowledge.calls()
  named = calls
    .filter(call => call.name == kind.name and call.arguments.all(sum => sums.has(sum)))
    .map(call => Set.of(call.arguments))
  var clues = Clues { lasting: sums_of(flat), named }
  for Argument { written, sum } in all {
    signs = knowledge.best_signs(written, limits)
    if not signs.is_one_sided() { continue }
    if kind.is_covered(signs) { clues.high.add(sum) }
    if kind.is_covered(signs.negated()) and not sum.is_empty() { clues.low.add(sum) }
    if is_mixed(written, knowledge) and is_mixed(sum, knowledge) { clues.mixed.add(sum) }
  }

  if clues.named.is_empty() and not clues.lasting.has_any(clues.low) { none } else { clues }
}

fn is_mixed(sum: [Term], knowledge: Knowledge) -> Bool {
  signs = sum.map(term => knowledge.signs_of_term(term))
  signs.any(of_term => of_term.negative) and signs.any(of_term => of_term.positive)
}

// Whether comparing these parts as wholes might drop more than comparing their arguments does. A
// wrong yes only costs time, but a wrong no would keep an argument that has to go.
//
// Once it's simplified, an inner max is a call with all of its part's lasting arguments, and
// perhaps some of its others. Nothing looks inside a call to find the sign of a difference, except
// to find the call's own sign. That leaves two ways for the difference of two parts to have a known
// sign:
//
// - The same call is in the other part, or in a fact. Then it's one of those that are named.
// - One part is at least 0, and the other is at most 0. A max is at least 0 if any argument is, and
//   at most 0 only if all are, which includes the lasting ones.
//
// A plain 0 isn't low, since a high argument makes it go with no help. And a part that's one mixed
// sum tells nothing, since the difference only has that sum's terms.
fn Clues.might_order(self, parts: [List<Argument>]) -> Bool {
  telling = parts.map(sums_of).filter(sums => sums.size > 1 or not sums.has_any(@mixed))
  has_high = telling.any(sums => sums.has_any(@high))
  telling.any(sums => (has_high and @might_be_low(sums)) or @might_be_named(sums))
}

fn Clues.might_be_low(self, part: Sums) -> Bool {
  part.has_any(@low) and @low.has_all(part.intersection(@lasting))
}

fn Clues.might_be_named(self, part: Sums) -> Bool {
  lasting = part.intersection(@lasting)
  @named.any(call => call.has_all(lasting) and part.has_all(call))
}
