// The rules in NOTES.md, tried on random expressions.

import random
import ./fraction { Fraction }
import ./model
import ./parser { parse, parse_fact }
import ./samples { Range }

// Returns what went wrong with the case that this seed makes, if anything did. The variables in
// `known` are given their values.
fn broken_rule(seed: Int, range: Range, limits: Limits, known: [Text] = []) -> Text? {
  var rng = random.new(seed)
  steps = 1 + rng.below(9)
  original = samples.expression(edit rng, range, steps)
  var points = List.filled_by(16, _ => samples.point(edit rng, range))
  var facts = samples.facts(edit rng, range, original, points[0])
  for name in known {
    number = points[0].get(name) else panic("the point has every variable")
    facts.push(samples.assignment(edit rng, range, name, number))
    for edit point in points { point[name] = number }
  }

  points.retain(point => facts.all(given => model.holds(given, point)))
  has_value = points.any(point => model.value(original, point) is not none)
  tidy = simplify(original, facts, limits) catch Problem.division_by_zero {
    return if has_value { "{original} was refused, but has a value" } else { none }
  }

  report = "{original}, given {facts}, gave {tidy}"
  shown =
    [tidy.expression] + tidy.conditions.flat_map(condition => [condition.left, condition.right])
  for name in shown.flat_map(model.variables_in) {
    if known.has(name) { return "{report}, which still has {name}" }
  }

  for point in points {
    value = model.value(original, point)
    is_allowed = tidy.conditions.all(condition => model.holds(condition, point))
    if is_allowed and value is none {
      return "{report}, which hides that there's no value at {point}"
    }

    if not is_allowed and value is not none { return "{report}, which rules out {point}" }
    if is_allowed and model.value(tidy.expression, point) != value {
      return "{report}, which has another value at {point}"
    }
  }

  reordered = samples.reordered(edit rng, original)
  if instability(tidy, reordered, facts, limits) is some(change) { return "{report}, {change}" }

  // The conditions can be passed back as facts, as long as some point meets them all.
  if not has_value { return none }
  assumed = simplify(tidy.expression, facts + tidy.conditions, limits)
  if assumed != Simplified { expression: tidy.expression, conditions: [] } {
    return "{report}, and with those conditions {assumed}"
  }

  none
}

// Takes a formula's answer, and the formula in another order. Returns what went wrong if reordering
// it and its facts, or simplifying again, changes that answer.
fn instability(tidy: Simplified, reordered: Expr, facts: [Fact], limits: Limits) -> Text? {
  {
    other = simplify(reordered, facts.reversed(), limits)
    if other != tidy { return "but {reordered} gave {other}" }
    "and then {try second_thoughts(tidy, facts, limits)}"
  } catch e {
    "and then, reordered or simplified again, it failed with {e}"
  }
}

// Simplifies a result again, directly and by way of its text, and returns any answer that's new.
fn second_thoughts(tidy: Simplified, facts: [Fact], limits: Limits) -> Simplified? {
  again = simplify(tidy.expression, facts, limits)
  is_settled = again.expression == tidy.expression
    and again.conditions.all(condition => tidy.conditions.has(condition))
  if not is_settled { return again }

  reread = simplify(parse("{tidy.expression}"), facts, limits)
  if reread != again { reread } else { none }
}

// States the sign that a formula has at some point, among other facts that hold there. Returns what
// went wrong if that sign isn't used.
fn ignored_sign(seed: Int, range: Range) -> Text? {
  var rng = random.new(seed)
  steps = 1 + rng.below(7)
  subject = samples.expression(edit rng, range, steps)
  point = samples.point(edit rng, range)
  at_point = try model.value(subject, point)
  if at_point.is_zero() { return none }
  positive = if at_point.is_negative() { subject.negated() } else { subject }
  var facts = samples.facts(edit rng, range, subject, point)
  facts.push(Fact { left: positive, relation: :greater })

  plain = simplify(positive, facts, Limits {})
  barred = simplify(subject.abs(), facts, Limits {})
  if barred != plain {
    return "|{subject}|, given {facts}, gave {barred} and not {plain}"
  }

  // Dividing by the result needs no condition but those that it needs itself.
  divided = simplify(Expr.number(Fraction(0)).over(plain.expression), facts, Limits {})
  multiplied = simplify(Expr.number(Fraction(0)).times(plain.expression), facts, Limits {})
  if divided == multiplied { return none }
  "0/({plain.expression}), given {facts}, gave {divided}"
}

// Returns what went wrong if the bars around a difference go, but a max or a min keeps both sides.
fn missed_order(seed: Int, range: Range) -> Text? {
  var rng = random.new(seed)
  (left_steps, right_steps) = (rng.below(5), rng.below(3))
  a = samples.expression(edit rng, range, left_steps)
  b = samples.expression(edit rng, range, right_steps)
  point = samples.point(edit rng, range)
  _ = try model.value(a.minus(b), point)
  facts = samples.facts(edit rng, range, a.minus(b), point)
  missed_order_of(a, b, facts)
}

// The same, where one side is a min or a max, and the other has it too or is ordered by a fact.
fn missed_nested_order(seed: Int) -> Text? {
  var rng = random.new(seed)
  name = if seed % 2 == 0 { "min" } else { "max" }
  parts = List.filled_by(5, at => samples.expression(edit rng, :with_calls, (seed + at) % 3))
  var a = Expr.call(name, [parts[0], parts[1]])
  if rng.chance(0.3) { a = :call(name, [parts[2], a]) }
  b = match rng.below(4) {
    0 => a.plus(parts[3].abs())
    1 => a.minus(parts[3])
    2 => Expr.call(name, [parts[3], parts[4]])
    else => parts[3]
  }

  point = samples.point(edit rng, :with_calls)
  difference = try model.value(a.minus(b), point)
  var facts = samples.facts(edit rng, :with_calls, a.minus(b), point)
  relation: fact.Relation = if difference.is_negative() { :less } else { :at_least }
  if rng.chance(0.5) { facts.push(Fact { left: a, relation, right: b }) }
  if missed_order_of(a, b, facts) is some(missed) { return missed }
  nested = Expr.call(name, [a, b])
  tidy = simplify(nested, facts, Limits {})
  change = try instability(tidy, samples.reordered(edit rng, nested), facts, Limits {})
  "{nested}, given {facts}, gave {tidy}, {change}"
}

fn missed_order_of(a: Expr, b: Expr, facts: [Fact]) -> Text? {
  if result_of(a.minus(b).abs().minus(a.minus(b)), facts) != :number(Fraction(0)) { return none }
  sides: List<Expr> = [result_of(a, facts), result_of(b, facts)]
  for name in ["min", "max"] {
    kept = result_of(:call(name, [a, b]), facts)
    if not sides.has(kept) { return "{name}({a}, {b}), given {facts}, gave {kept}" }
  }

  none
}

fn result_of(formula: Expr, facts: [Fact]) -> Expr {
  simplify(formula, facts, Limits {}).expression
}

// Looks for instability alone, which needs no values, so the formula can be too large to evaluate.
// If one order is refused, the other has to be too.
fn order_or_repeat_matters(original: Expr, reordered: Expr, limits: Limits) -> Text? {
  tidy = simplify(original, [], limits) catch Problem(_) {
    _ = simplify(reordered, [], limits) catch Problem(_) { return none }
    return "{original} was refused, but {reordered} wasn't"
  }

  "{original} gave {tidy}, {try instability(tidy, reordered, [], limits)}"
}

// Limits that cut the work short, at a place that depends on the seed.
fn lowered_limits(seed: Size) -> Limits {
  Limits { max_growth: seed % 5, max_effort: seed % 7 * 60 }
}

test "the rules hold for any seed" (seed: Int, range: Range) {
  expect broken_rule(seed, range, Limits {}) == none
}

test "the rules hold for a run of seeds" {
  set_time_limit(120s)
  for seed in 0..3_000 { expect broken_rule(seed, :narrow, Limits {}) == none }
}

test "the rules hold when the limits cut the work short" {
  set_time_limit(120s)
  for seed in 3_000..6_000 {
    expect broken_rule(seed, :narrow, lowered_limits(seed)) == none
  }
}

test "the rules hold with more variables and larger numbers" {
  set_time_limit(120s)
  for seed in 0..2_000 {
    limits = if seed % 3 == 0 { lowered_limits(seed) } else { Limits {} }
    expect broken_rule(seed, :wide, limits) == none
  }
}

test "the rules hold on both sides of the six digits" {
  set_time_limit(120s)
  for seed in 0..600 {
    limits = if seed % 3 == 0 { lowered_limits(seed) } else { Limits {} }
    expect broken_rule(seed, :scaled, limits) == none
    expect ignored_sign(seed, :scaled) == none
  }
}

test "the rules hold with calls" {
  set_time_limit(480s)
  for seed in 0..2_000 {
    expect broken_rule(seed, :with_calls, Limits {}) == none
    expect ignored_sign(seed, :with_calls) == none
  }
}

test "the rules hold when some values are given" {
  set_time_limit(240s)
  names: List<Text> = ["x", "y", "z"]
  for seed in 0..2_000 {
    known = names[seed % 3..].first_items(if seed % 5 == 0 { 3 } else { 1 })
    expect broken_rule(seed, Range.all[seed % 4], Limits {}, known) == none
  }
}

test "an argument goes wherever the bars around its difference from another would" {
  set_time_limit(120s)
  for seed in 0..3_000 { expect missed_order(seed, Range.all[seed % 4]) == none }
}

test "a min inside a min, or a max inside a max, goes wherever the bars around a difference would" {
  set_time_limit(480s)
  for seed in 0..1_500 { expect missed_nested_order(seed) == none }
}

test "a sign that a fact states is used, whatever the other facts are" {
  set_time_limit(120s)
  for seed in 0..6_000 { expect ignored_sign(seed, Range.all[seed % 2]) == none }
}

test "order and repeating don't matter where exponents and powers are near their limits" {
  set_time_limit(120s)
  for seed in 0..3_000 {
    var rng = random.new(seed)
    steps = 1 + rng.below(8)
    ordinary = samples.expression(edit rng, :narrow, steps)
    original = samples.with_huge_powers(edit rng, ordinary)
    limits = Limits { max_power_bits: if seed % 2 == 0 { 4 } else { 1_000 } }
    expect order_or_repeat_matters(original, samples.reordered(edit rng, original), limits) == none
  }
}

test "order and repeating don't matter in a long sum" (seed: Int) {
  var rng = random.new(seed)
  original = Expr.sum(List.filled_by(60, at => samples.expression(edit rng, :wide, at % 4)))
  expect order_or_repeat_matters(original, samples.reordered(edit rng, original), Limits {}) == none
}

// Each of these gathers, expands, cancels or shares a divisor with some of the others.
const tangled: List<Text> = [
  "1", "-x", "x^2", "x*|x|", "-x*y", "x*(y + 1)", "-(x + 1)^2", "(x - 1)*(x + 1)", "1/x", "x/|x|",
  "1/(x + 1)", "x/(x + 1)", "-1/(x - 1)", "2/(x^2 - 1)", "(x^2 - 1)/(1 - x)", "|1 - x|/(x - 1)",
]

test "order and repeating don't matter for any three tangled terms" {
  set_time_limit(120s)
  terms = tangled.map(text => parse(text))
  for a in 0..terms.size {
    for b in a..terms.size {
      for c in b..terms.size {
        original = Expr.sum([terms[a], terms[b], terms[c]])
        for (i, j, k) in [(a, c, b), (b, a, c), (b, c, a), (c, a, b), (c, b, a)] {
          reordered = Expr.sum([terms[i], terms[j], terms[k]])
          expect order_or_repeat_matters(original, reordered, Limits {}) == none
        }

        inverted = Expr.sum([terms[c], terms[b], terms[a]]).pow(-1)
        expect order_or_repeat_matters(original.pow(-1), inverted, Limits {}) == none
      }
    }
  }
}

// Each place where a sum can be turned into a single term, with S for the sum.
const places: List<Text> = [
  "S", "w*S", "S^2", "1/S", "w/(x + 1) + S", "|S|", "w + |S|", "w*|S|", "1/|S|", "|w*S|", "|1/S|",
]

// As n grows, canceling x - b makes the sum shorter, then longer, and then too long to be worth it.
test "a factor that a sum hides is never left for a second call to cancel" {
  set_time_limit(120s)
  for n in 2..=9 {
    for b in ["1", "(-1)", "y", "(-y)"] {
      signs: List<List<Text>> = [
        [],
        ["x > 1", "y > 0"],
        ["x^{n} > {b}^{n}", "x > {b}"],
        ["(x^{n} - {b}^{n})*(x - {b}) > 0"],
      ]
      for c in ["1", "z", "z*w"] {
        sum = "({c}*x^{n}/(x - {b}) - {c}*{b}^{n}/(x - {b}))"
        for place in places {
          for given in signs {
            facts = given.map(text => parse_fact(text))
            tidy = simplify(parse(place.replace("S", sum)), facts, Limits {})
            change = second_thoughts(tidy, facts, Limits {})
            expect change.map(again => "{tidy}, and then {again}") == none
          }
        }
      }
    }
  }
}
