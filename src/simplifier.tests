// The rules in NOTES.md, tried on random expressions.

import random
import ./model
import ./parser { parse }
import ./samples { Range }

// Returns what went wrong with the case that this seed makes, if anything did.
fn broken_rule(seed: Int, range: Range, limits: Limits) -> Text? {
  var rng = random.new(seed)
  steps = 1 + rng.below(9)
  original = samples.expression(edit rng, range, steps)
  var points = List.filled_by(16, _ => samples.point(edit rng, range))
  facts = samples.facts(edit rng, range, original, points[0])
  points.retain(point => facts.all(given => model.holds(given, point)))
  has_value = points.any(point => model.value(original, point) is not none)
  tidy = simplify(original, facts, limits) catch Problem.division_by_zero {
    return if has_value { "{original} was refused, but has a value" } else { none }
  }

  report = "{original}, given {facts}, gave {tidy}"
  for point in points {
    value = model.value(original, point)
    is_allowed = tidy.conditions.all(condition => model.holds(condition, point))
    if is_allowed and value is none { return "{report}, which hides a zero divisor at {point}" }
    if not is_allowed and value is not none { return "{report}, which rules out {point}" }
    if is_allowed and model.value(tidy.expression, point) != value {
      return "{report}, which has another value at {point}"
    }
  }

  reordered = simplify(samples.reordered(edit rng, original), facts.reversed(), limits)
  if reordered != tidy { return "{report}, but reordered it gave {reordered}" }

  again = simplify(tidy.expression, facts, limits)
  is_settled = again.expression == tidy.expression
    and again.conditions.all(condition => tidy.conditions.has(condition))
  if not is_settled { return "{report}, and then {again}" }

  reread = simplify(parse("{tidy.expression}"), facts, limits)
  if reread != again { return "{report}, and by way of its text {reread}" }

  // The conditions can be passed back as facts, as long as some point meets them all.
  if not has_value { return none }
  assumed = simplify(tidy.expression, facts + tidy.conditions, limits)
  if assumed != Simplified { expression: tidy.expression, conditions: [] } {
    return "{report}, and with those conditions {assumed}"
  }

  none
}

test "the rules hold for any seed" (seed: Int, range: Range) {
  expect broken_rule(seed, range, Limits {}) == none
}

test "the rules hold for a run of seeds" {
  set_time_limit(120s)
  for seed in 0..3_000 { expect broken_rule(seed, :narrow, Limits {}) == none }
}

test "the rules hold when the limits cut the work short" {
  set_time_limit(120s)
  for seed in 3_000..6_000 {
    limits = Limits { max_growth: seed % 5, max_effort: seed % 7 * 60 }
    expect broken_rule(seed, :narrow, limits) == none
  }
}

test "the rules hold with more variables and larger numbers" {
  set_time_limit(120s)
  for seed in 0..2_000 {
    limits = if seed % 3 == 0 {
      Limits { max_growth: seed % 5, max_effort: seed % 7 * 60 }
    } else {
      Limits {}
    }

    expect broken_rule(seed, :wide, limits) == none
  }
}
