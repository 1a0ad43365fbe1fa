// Decides which arguments of a min or a max are needed.

part inner_extremes, proofs/choosing

import ./extreme { Extreme }
import ./form { Call, Factor, Term, calls_in, compare_arguments, gather, sum_at }
import ./knowledge { Knowledge }
import ./limits { Limits }
import ./point { Point }
import ./trials { Trials }
import ./value { Value }

// An argument before and after it's simplified. Each can show a sign that the other hides.
pub data Argument { written: List<Term>, sum: List<Term> }

// It only has a value if both its forms have that one.
pub spec fn Argument.at(self, point: Point) -> Value {
  if sum_at(@written, point) == sum_at(@sum, point) {
    sum_at(@sum, point)
  } else {
    value.undefined()
  }
}

pub spec fn extreme_at(kind: Extreme, arguments: [Argument], point: Point) -> Value {
  kind.of(arguments.map(argument => argument.at(point)))
}

// Returns them in order, without any that another is known to cover.
//
// What's known isn't transitive. Given a >= b and b >= c, only b is known to cover c, so an
// argument that has gone can still make another go.
fn needed(
  kind: Extreme,
  take arguments: List<Argument>,
  knowledge: Knowledge,
  limits: Limits,
) -> List<Argument> {
  claim every point: Point {
    if knowledge.holds_at(point) {
      extreme_at(kind, arguments, point).is_kept_by(extreme_at(kind, result, point))
    }
  }

  arguments.sort_with(goes_before)
  contest = Contest { kind, arguments, knowledge, limits, trials: trials_for(arguments, knowledge) }
  stand_ins = contest.stand_ins()
  left = those_left(arguments, stand_ins)
  prove every at in 0..arguments.size { left.has(arguments[stand_ins[at]]) }
  prove every point: Point {
    if knowledge.holds_at(point) and extreme_at(kind, old arguments, point).is_defined() {
      extreme_at(kind, left, point) == extreme_at(kind, old arguments, point)
    }
  } by {
    prove extreme_at(kind, arguments, point).is_defined()
    covered_dropped(kind, old arguments, left, point)
  }

  left
}

fn those_left(arguments: [Argument], stand_ins: [Size]) -> List<Argument> {
  proved require stand_ins.size == arguments.size
  claim every argument in result { arguments.has(argument) }
  claim every at in 0..arguments.size { stand_ins[at] != at or result.has(arguments[at]) }

  var left = List<Argument>()
  for at, argument in arguments {
    if stand_ins[at] == at { left.push(argument) }
  }

  left
}

// With only a few arguments, it's quicker to compare every pair.
fn trials_for(arguments: [Argument], knowledge: Knowledge) -> Trials? {
  if arguments.size < 8 {
    none
  } else {
    Trials(arguments.map(argument => argument.written), knowledge)
  }
}

fn goes_before(a: Argument, b: Argument) -> Bool {
  by_sum = compare_arguments(a.sum, b.sum)
  if by_sum != 0 { by_sum < 0 } else { compare_arguments(a.written, b.written) < 0 }
}

type Contest {
  kind: Extreme,
  arguments: [Argument],
  knowledge: read Knowledge,
  limits: Limits,
  trials: Trials?,
}

// The first argument really covers the second, wherever the facts hold and they all have values.
spec fn Contest.covers(self, first: Int, second: Int) -> Bool {
  0 <= first < @arguments.size and 0 <= second < @arguments.size and every point: Point {
    if @knowledge.holds_at(point) and extreme_at(@kind, @arguments, point).is_defined() {
      @kind.covers(@arguments[first].at(point), @arguments[second].at(point))
    }
  }
}

spec fn Contest.are_stand_ins(self, stand_ins: [Size]) -> Bool {
  stand_ins.size == @arguments.size and every at in 0..stand_ins.size {
    stand_ins[at] < stand_ins.size
      and @covers(stand_ins[at], at)
      and stand_ins[stand_ins[at]] == stand_ins[at]
  }
}

// For each argument, returns one that covers it and stays. That may be the argument itself.
fn Contest.stand_ins(self) -> List<Size> {
  claim @are_stand_ins(result)

  var stand_ins = List.filled_by(@arguments.size, at => Size(at))
  for at in reverse 0..@arguments.size {
    other = @replacement(at, stand_ins) else continue
    prove every item in 0..stand_ins.size { stand_ins[item] != at or @covers(other, item) } by {
      covers_in_turn(self, other, at, item)
    }

    stand_ins = stand_ins.map(stand_in => if stand_in == at { other } else { stand_in })
  }

  stand_ins
}

// Finds another argument that hasn't gone, and that covers this one. If one that it stands in for
// covers it, the two are equal, so whatever covers that one will do too.
fn Contest.replacement(self, at: Size, stand_ins: [Size]) -> Size? {
  proved require at < @arguments.size, @are_stand_ins(stand_ins)
  claim if result is some(other) {
    @covers(other, at) and other != at and stand_ins[other] == other
  }

  var equals = Set.of([at]), waiting: List<Size> = [at]
  while not waiting.is_empty() {
    invariant every equal in waiting { @covers(equal, at) }

    equal = waiting.remove(waiting.size - 1)
    for other in @rivals(equal) {
      if equals.has(other) or not @is_known_to_cover(other, equal) { continue }
      proof covers_in_turn(self, other, equal, at)
      if stand_ins[other] != at { return stand_ins[other] }
      equals.add(other)
      waiting.push(other)
    }
  }

  none
}

// The nearest go first, since the arguments that can be compared tend to sort together.
fn Contest.rivals(self, at: Size) -> List<Size> {
  var others = match @trials {
    some(trials) => trials.rivals(@kind, at)
    none => List.filled_by(@arguments.size, other => Size(other))
  }

  others.sort_by_int(other => (other - at).abs())
  others
}

fn Contest.is_known_to_cover(self, first: Size, second: Size) -> Bool {
  claim if result { @covers(first, second) }

  a = @arguments[first]
  b = @arguments[second]
  @sum_covers(a.sum, b.sum)
    or ((a.written != a.sum or b.written != b.sum) and @sum_covers(a.written, b.written))
}

fn Contest.sum_covers(self, a: [Term], b: [Term]) -> Bool {
  claim every point: Point {
    if result
        and @knowledge.holds_at(point)
        and sum_at(a, point).is_defined()
        and sum_at(b, point).is_defined() {
      @kind.covers(sum_at(a, point), sum_at(b, point))
    }
  } by {
    extreme.covers_by_difference(@kind, sum_at(a, point), sum_at(b, point))
  }

  @kind.is_covered(@knowledge.best_signs(gather(a + form.negated(b)), @limits))
}
