// Compares a max inside a max as a whole, before it's flattened. A min mirrors all of this.

part of choosing

// What a max was given: a plain argument, or another max.
pub type Nest = plain(Argument) | inner(List<Nest>)

// An argument that simplifies to a max counts as one.
pub fn Nest.of(kind: Extreme, take argument: Argument) -> Nest {
  claim every point: Point { argument.at(point).is_kept_by(result.at(kind, point)) }

  [Term { coefficient, factors: [Factor { base: :call(call), is_absolute: false, exponent: 1 }] }] =
    argument.sum else return :plain(argument)
  if not coefficient.is_one() or extreme.named(call.name) != kind { return :plain(argument) }
  nests = call.arguments.map(sum => Nest.plain(Argument { written: sum, sum }))
  prove every point: Point {
    nests.map(nest => nest.at(kind, point)) == form.arguments_at(call.arguments, point)
  }

  prove every point: Point {
    sum_at(argument.sum, point) == kind.of(form.arguments_at(call.arguments, point))
  }

  :inner(nests)
}

// The min or the max of these arguments. It may yet be raised to a power, so a lone argument isn't
// settled.
pub fn combined(kind: Extreme, arguments: [Argument]) -> Argument {
  claim every point: Point {
    extreme_at(kind, arguments, point).is_kept_by(result.at(point))
  }

  if arguments is [only] { return only }
  call = Call { name: kind.name, arguments: arguments.map(argument => argument.sum) }
  prove every point: Point {
    if extreme_at(kind, arguments, point).is_defined() {
      form.arguments_at(call.arguments, point) == arguments.map(argument => argument.at(point))
    }
  }

  sum: List<Term> = [Term.of(:call(Frozen.of(call)))]
  Argument { written: sum, sum }
}

// Like `needed`, but an inner max also goes as a whole if another argument covers it, and makes
// those go that it covers.
pub fn needed_in(
  kind: Extreme,
  nests: [Nest],
  knowledge: Knowledge,
  limits: Limits,
) -> List<Argument> {
  claim every point: Point {
    if knowledge.holds_at(point) {
      nests_at(kind, nests, point).is_kept_by(extreme_at(kind, result, point))
    }
  }

  all = flattened(kind, nests, none, knowledge, limits)
  flat = needed(kind, all, knowledge, limits)
  if nests.all(nest => nest is :plain(_)) { return flat }
  clues = clues_to(kind, all, flat, knowledge, limits) else return flat
  needed(kind, flattened(kind, nests, clues, knowledge, limits), knowledge, limits)
}

// Flattens the arguments from the inside out. Given clues, it leaves out those that go before that.
// allow(may-not-terminate): it only goes into the inner calls.
fn flattened(
  kind: Extreme,
  nests: [Nest],
  clues: Clues?,
  knowledge: Knowledge,
  limits: Limits,
) -> List<Argument> {
  claim every point: Point {
    if knowledge.holds_at(point) {
      nests_at(kind, nests, point).is_kept_by(extreme_at(kind, result, point))
    }
  }

  var parts = List<List<Argument>>()
  for at, nest in nests {
    invariant parts.size == at
    invariant every point: Point {
      if knowledge.holds_at(point) {
        every done in 0..at {
          nests[done].at(kind, point).is_kept_by(extreme_at(kind, parts[done], point))
        }
      }
    }

    parts.push(match nest {
      :plain(argument) => [argument]
      :inner(inner) => flattened(kind, inner, clues, knowledge, limits)
    })
  }

  all = parts.flat_map(part => part)
  prove every point: Point {
    if knowledge.holds_at(point) {
      nests_at(kind, nests, point).is_kept_by(parts_at(kind, parts, point))
        and parts_at(kind, parts, point).is_kept_by(extreme_at(kind, all, point))
    }
  } by {
    each_kept(
      kind,
      nests.map(nest => nest.at(kind, point)),
      parts.map(part => extreme_at(kind, part, point)),
    )
    parts_joined(kind, parts, point)
  }

  if not (clues is some(given) and given.might_order(parts)) { return all }
  left = needed_whole(kind, parts, knowledge, limits)

  // Those that would go anyway stay for now, since they can still make others go.
  if sums_of(left).has_all(sums_of(needed(kind, all, knowledge, limits))) { all } else { left }
}

// Takes the max of each part as one argument, and flattens those that are needed.
fn needed_whole(
  kind: Extreme,
  parts: [List<Argument>],
  knowledge: Knowledge,
  limits: Limits,
) -> List<Argument> {
  claim every point: Point {
    if knowledge.holds_at(point) {
      parts_at(kind, parts, point).is_kept_by(extreme_at(kind, result, point))
    }
  }

  wholes = parts.map(part => combined(kind, needed(kind, part, knowledge, limits)))
  spec before = wholes
  left = needed(kind, wholes, knowledge, limits)
  nests = left.map(whole => Nest.of(kind, whole))
  prove every point: Point {
    if knowledge.holds_at(point) {
      parts_at(kind, parts, point).is_kept_by(nests_at(kind, nests, point))
    }
  } by {
    each_kept(
      kind,
      parts.map(part => extreme_at(kind, part, point)),
      before.map(whole => whole.at(point)),
    )
    each_kept(kind, left.map(whole => whole.at(point)), nests.map(nest => nest.at(kind, point)))
  }

  flattened(kind, nests, none, knowledge, limits)
}

type Sums = Set<List<Term>>

fn sums_of(arguments: [Argument]) -> Sums { Set.of(arguments.map(argument => argument.sum)) }

// Simplifying each inner max by itself would take minutes in a deep nest. But one only tells more
// than its arguments do if an argument or a fact has it in it, or else by its sign. These say where
// that might be.
type Clues {
  lasting: Sums,        // These stay when all are flattened, so they'd stay in an inner max too.
  named: List<Sums>,    // The arguments of each max that's in an argument or a fact.
  low: Sums = Set(),    // These are at most 0, and aren't plain 0.
  high: Sums = Set(),   // These are at least 0.
  mixed: Sums = Set(),  // These have terms of both signs, so their own is lost in a difference.
}

// Returns none if no inner max could matter.
fn clues_to(
  kind: Extreme,
  all: [Argument],
  flat: [Argument],
  knowledge: Knowledge,
  limits: Limits,
) -> Clues? {
  sums = sums_of(all)
  calls = all.flat_map(argument => calls_in(argument.sum)) + knowledge.calls()
  named = calls
    .filter(call => call.name == kind.name and call.arguments.all(sum => sums.has(sum)))
    .map(call => Set.of(call.arguments))
  var clues = Clues { lasting: sums_of(flat), named }
  for Argument { written, sum } in all {
    signs = knowledge.best_signs(written, limits)
    if not signs.is_one_sided() { continue }
    if kind.is_covered(signs) { clues.high.add(sum) }
    if kind.is_covered(signs.negated()) and not sum.is_empty() { clues.low.add(sum) }
    if is_mixed(written, knowledge) and is_mixed(sum, knowledge) { clues.mixed.add(sum) }
  }

  if clues.named.is_empty() and not clues.lasting.has_any(clues.low) { none } else { clues }
}

fn is_mixed(sum: [Term], knowledge: Knowledge) -> Bool {
  signs = sum.map(term => knowledge.signs_of_term(term))
  signs.any(of_term => of_term.negative) and signs.any(of_term => of_term.positive)
}

// Whether one of these might go before they're flattened.
fn Clues.might_order(self, parts: [List<Argument>]) -> Bool {
  telling = parts.map(sums_of).filter(sums => sums.size > 1 or not sums.has_any(@mixed))
  has_high = telling.any(sums => sums.has_any(@high))
  telling.any(sums => {
    lasting = sums.intersection(@lasting)
    (has_high and sums.has_any(@low) and @low.has_all(lasting))
      or @named.any(call => call.has_all(lasting) and sums.has_all(call))
  })
}
