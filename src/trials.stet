// Rules out most pairs of a min's or a max's arguments cheaply, by trying them on some numbers.
//
// If a is less than b at a point where the facts hold, a can't be known to cover b. So this saves
// time and never changes a result. Only the facts about a pair's own unknowns have to hold there,
// since no others are looked up for that pair.

import random
import ./extreme { Extreme }
import ./form { Base, Term }
import ./intervals { Interval }
import ./knowledge { Knowledge, Premise }
import ./variable_index { unknowns_in_sum }

// A set of trials is a u64, with a bit for each.
const trial_count = 64
const all_trials = u64.max_value()

// What something comes to in each trial.
type Outcomes = List<Interval>

// The variables and calls in something, by their positions in the Map of their outcomes.
type Unknowns = List<Size>

type Tried { outcomes: Outcomes, unknowns: Unknowns }
type Restriction { holds_in: u64, unknowns: Unknowns }
pub type Trials { arguments: List<Tried>, restrictions: List<Restriction> }

pub fn Trials.new(arguments: [List<Term>], knowledge: Knowledge) -> Trials {
  var positions = Map<Base, Size>()
  for unknown in arguments.flat_map(argument => unknowns_in_sum(argument)) {
    if not positions.has(unknown) { positions[unknown] = positions.size }
  }

  premises = knowledge.premises()
    .filter(premise => unknowns_in_sum(premise.sum).all(unknown => positions.has(unknown)))
  bounds = premises.group_by(bounded_unknown)
  var rng = random.new(0), values = Map<Base, Outcomes>(), fixed = Set<Base>()
  for unknown in positions.keys() {
    range = range_of(bounds.get(unknown) else [])
    if range.low == range.high { fixed.add(unknown) }
    values[unknown] = List.filled_by(trial_count, _ => drawn(edit rng, range))
  }

  // Floats can't show that x == 1/3 holds, but the interval for x has 1/3 in it.
  tested = premises.filter(
    premise => not (bounded_unknown(premise) is some(unknown) and fixed.has(unknown))
  )
  Trials {
    arguments: arguments.map(sum => Tried {
      outcomes: outcomes_of(sum, values),
      unknowns: positions_in(sum, positions),
    }),
    restrictions: tested.map(premise => Restriction {
      holds_in: holds_in(premise, values),
      unknowns: positions_in(premise.sum, positions),
    }),
  }
}

// Returns the arguments that might cover this one.
pub fn Trials.rivals(self, kind: Extreme, at: Size) -> List<Size> {
  own = Set.of(@arguments[at].unknowns)

  // A restriction waits for the first of its unknowns that the other argument has to bring.
  var usable = all_trials, waiting = Map<Size, List<Size>>()
  for index, restriction in @restrictions {
    if restriction.holds_in == all_trials { continue }
    match restriction.unknowns.first_where(unknown => not own.has(unknown)) {
      some(missing) => waiting.get_or_insert(missing, []).push(index)
      none => usable &= restriction.holds_in
    }
  }

  var rivals = List<Size>()
  for other, rival in @arguments {
    var trials = usable
    for unknown in rival.unknowns {
      indexes = waiting.get(unknown) else continue
      for index in indexes {
        restriction = @restrictions[index]
        if restriction.unknowns.all(needed => own.has(needed) or rival.unknowns.has(needed)) {
          trials &= restriction.holds_in
        }
      }
    }

    if not falls_short(kind, rival.outcomes, @arguments[at].outcomes, trials) { rivals.push(other) }
  }

  rivals
}

fn falls_short(kind: Extreme, a: [Interval], b: [Interval], trials: u64) -> Bool {
  for at in 0..trial_count {
    is_short = if kind == :max { a[at].high < b[at].low } else { a[at].low > b[at].high }
    if is_short and ((trials >> at) & 1) == 1 { return true }
  }

  false
}

fn positions_in(sum: [Term], positions: Map<Base, Size>) -> Unknowns {
  Set.of(unknowns_in_sum(sum).filter_map(unknown => positions.get(unknown))).keys()
}

fn holds_in(premise: Premise, values: Map<Base, Outcomes>) -> u64 {
  var trials: u64 = 0
  for at, outcome in outcomes_of(premise.sum, values) {
    if outcome.is_within(premise.signs) { trials |= u64(1) << at }
  }

  trials
}

// Returns x if the premise is about x plus a number.
fn bounded_unknown(premise: Premise) -> Base? {
  [first, _] = premise.sum else return none
  if first.factors is [only] and only.exponent == 1 and not only.is_absolute {
    only.base
  } else {
    none
  }
}

// Roughly where these premises let their unknown be.
fn range_of(premises: [Premise]) -> Interval {
  var low = -F64.infinity(), high = F64.infinity()
  for premise in premises {
    offset = premise.sum[1].coefficient
    end = -(offset.numerator.divide_to_float(offset.denominator) else continue)
    if not premise.signs.negative { low = max(low, end) }
    if not premise.signs.positive { high = min(high, end) }
  }

  Interval { low, high }
}

// The numbers are of very different sizes, so that each unknown gets to outweigh the others.
fn drawn(edit rng: random.Rng, range: Interval) -> Interval {
  if range.low == range.high { return range.plus(Interval.exactly(0.0)) }
  size = (rng.float() * 60.0 - 30.0).exp2()
  Interval.exactly(match (range.low.is_finite(), range.high.is_finite()) {
    (true, true) => range.low + (range.high - range.low) / (1.0 + size)
    (true, false) => range.low + size
    (false, true) => range.high - size
    (false, false) => if rng.chance(0.5) { size } else { -size }
  })
}

// allow(may-not-terminate): it only goes into the sum's own groups and calls.
fn outcomes_of(sum: [Term], values: Map<Base, Outcomes>) -> Outcomes {
  var totals = List.filled(trial_count, Interval.exactly(0.0))
  for term in sum {
    var products = List.filled(trial_count, Interval.of(term.coefficient))
    for factor in term.factors {
      for at, base in outcomes_of_base(factor.base, values) {
        products[at] = products[at].times(
          (if factor.is_absolute { base.abs() } else { base }).power(factor.exponent)
        )
      }
    }

    for at, product in products { totals[at] = totals[at].plus(product) }
  }

  totals
}

fn outcomes_of_base(base: Base, values: Map<Base, Outcomes>) -> Outcomes {
  match base {
    :call(call) if extreme.named(call.name) is some(kind) => {
      var best = outcomes_of(call.arguments[0], values)
      for argument in call.arguments[1..] {
        for at, next in outcomes_of(argument, values) { best[at] = best[at].extreme(kind, next) }
      }

      best
    }
    :variable(_) | :call(_) => values.get(base) else panic("each unknown has its values")
    :group(terms, _) | :kept(terms, _) => outcomes_of(terms, values)
  }
}
