// Decides which arguments of a min or a max are needed.

import ./extreme { Extreme }
import ./form { Term, compare_arguments, gather }
import ./knowledge { Knowledge }
import ./limits { Limits }

// An argument before and after it's simplified. Each can show a sign that the other hides.
pub data Argument { written: List<Term>, sum: List<Term> }

// Returns them in order, without any that another is known to cover.
//
// What's known isn't transitive. Given a >= b and b >= c, only b is known to cover c, so an
// argument that has gone can still make another go.
pub fn needed(
  kind: Extreme,
  take arguments: List<Argument>,
  knowledge: Knowledge,
  limits: Limits,
) -> List<Argument> {
  arguments.sort_with(goes_before)
  contest = Contest { kind, arguments, knowledge, limits }

  // For each argument, one that covers it and hasn't gone. That may be the argument itself.
  var stand_ins = List.filled_by(arguments.size, at => Size(at))
  for at in reverse 0..arguments.size {
    other = contest.replacement(at, stand_ins) else continue
    stand_ins = stand_ins.map(stand_in => if stand_in == at { other } else { stand_in })
  }

  List
    .filled_by(arguments.size, at => Size(at))
    .filter(at => stand_ins[at] == at)
    .map(at => arguments[at])
}

fn goes_before(a: Argument, b: Argument) -> Bool {
  by_sum = compare_arguments(a.sum, b.sum)
  if by_sum != 0 { by_sum < 0 } else { compare_arguments(a.written, b.written) < 0 }
}

type Contest { kind: Extreme, arguments: [Argument], knowledge: read Knowledge, limits: Limits }

// Finds another argument that hasn't gone, and that covers this one. If one that it stands in for
// covers it, the two are equal, so whatever covers that one will do too.
fn Contest.replacement(self, at: Size, stand_ins: [Size]) -> Size? {
  var equals = Set.of([at]), waiting: List<Size> = [at]
  while waiting.pop() is some(equal) {
    for other in @rivals(equal) {
      if equals.has(other) or not @is_known_to_cover(other, equal) { continue }
      if stand_ins[other] != at { return stand_ins[other] }
      equals.add(other)
      waiting.push(other)
    }
  }

  none
}

// The nearest go first, since the arguments that can be compared tend to sort together.
fn Contest.rivals(self, at: Size) -> List<Size> {
  var others = List.filled_by(@arguments.size, other => Size(other))
  others.sort_by_int(other => (other - at).abs())
  others
}

fn Contest.is_known_to_cover(self, first: Size, second: Size) -> Bool {
  a = @arguments[first]
  b = @arguments[second]
  @sum_covers(a.sum, b.sum)
    or ((a.written != a.sum or b.written != b.sum) and @sum_covers(a.written, b.written))
}

fn Contest.sum_covers(self, a: [Term], b: [Term]) -> Bool {
  @kind.is_covered(@knowledge.best_signs(gather(a + form.negated(b)), @limits))
}
