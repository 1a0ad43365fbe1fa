// Runs the kinds of formula that once took minutes, and checks that each is answered in seconds.

import algebra { Fraction, Limits, Simplified }
import ./helpers { Failed, joined, nested, run }

// The owner allows 10 s. This leaves room for a slow or busy machine.
const longest_wait = 20s

// How many bytes the results of check_months and check_days had before they were made quick. They
// may get shorter, but speed mustn't be bought with a longer result.
const longest_months_result = 122_017
const longest_days_result = 294_990

fn answered_in_time(name: Str, text: Str, given: [Text] = []) -> Simplified {
  timed = run(name, text, given)
  if timed.wait > longest_wait { fail Failed { what: "{name} took {timed.wait}" } }
  timed.tidy
}

// Discounts a period at a time, as in ((0 + c2)/(1 + r2/12) + c1)/(1 + r1/12).
fn discounted(periods: Size, flow: fn(Int) -> Text, rate: fn(Int) -> Text) -> Text {
  steps = List.filled_by(periods, at => " + {flow(periods - at)})/(1 + {rate(periods - at)})")
  "{"(".repeat(periods)}0{steps.join("")}"
}

fn check_months() {
  tidy = answered_in_time("360 months", discounted(360, n => "c{n}", n => "r{n}/12"))
  wanted = List.filled_by(360, at => "r{at + 1} + 12 != 0")
  if tidy.conditions.map(condition => "{condition}").sorted() != wanted.sorted() {
    fail Failed { what: "the months have the conditions {tidy.conditions}" }
  }

  var values = Map<Text, Fraction>()
  for n in 1..=360 {
    values["c{n}"] = Fraction(1)
    values["r{n}"] = Fraction(12)
  }

  if tidy.expression.evaluate(values) != Fraction(1).minus(Fraction(1, 2).power(360)) {
    fail Failed { what: "the months have the wrong value" }
  }

  if "{tidy.expression}".size > longest_months_result {
    fail Failed { what: "the months got longer" }
  }

  if algebra.simplify(tidy.expression) != tidy { fail Failed { what: "the months changed again" } }
}

fn check_days() {
  text = discounted(730, n => "c{n}", n => "r{n}/365")
  tidy = answered_in_time("730 days", text)
  if "{tidy.expression}".size > longest_days_result { fail Failed { what: "the days got longer" } }
  short = run("730 nested days", text, [], Limits { max_growth: 0 }).tidy
  if "{short.expression}".size > 2 * text.size { fail Failed { what: "the nested days grew" } }
}

// It mustn't matter how the flows and the rates are written.
fn check_other_discounting() {
  flows: List<Text> = ["c", "100", "aN - bN", "p*qN"]
  rates: List<Text> = ["rN", "rN/1200", "(r + sN)/12"]
  for at, flow in flows {
    rate = rates[at % rates.size]
    text = discounted(360, n => flow.replace("N", "{n}"), n => rate.replace("N", "{n}"))
    _ = answered_in_time("{flow} at {rate}", text)
  }

  positive = List.filled_by(360, at => "r{at + 1} > 0")
  _ = answered_in_time("positive rates", discounted(360, n => "c{n}", n => "r{n}/12"), positive)
}

// Only the innermost max has anything to be compared with, so the others mustn't each take a turn.
fn check_nested_max() {
  text = nested(2_000, n => "max(x{n - 1}, ", ")", "max(max(a, b), c)")
  tidy = answered_in_time("max in max", text, ["max(a, b) <= c"])
  if "{tidy}".count(",") != 2_000 { fail Failed { what: "the innermost max didn't go" } }
}

// Passes a long fact that the formula doesn't need, along with the values in it.
fn check_needless(name: Str, long_fact: Text, values: [Text] = ["r == 0.0437"]) {
  tidy = answered_in_time(name, "|x|", ["x > 0", long_fact] + values)
  if "{tidy}" != "x" { fail Failed { what: "{name} gave {tidy}" } }
}

fn daily_flows(days: Size) -> Text { joined(days, " + ", n => "c{n}/(1 + r/365)^{n}") }

// Values can make long numbers by powers, by products, by nesting, or by many different divisors.
// Each way is tried at sizes on both sides of the limit.
fn check_long_facts() {
  for count in [1_300, 500, 250, 60] {
    flows = daily_flows(count)
    check_needless("one power of {35 * count}", "P*(1 + r/365)^{35 * count} > T")
    check_needless("{count} flows in a max", "max(0, {flows}) > y")
    check_needless("{count} flows about x", "x > {flows}")
    balance = "{"(".repeat(count)}P{joined(count, "", n => "*q + c{n})")}"
    check_needless("{count} nested flows", "{balance} > 0", ["q == 1 + 0.0437/365"])
    check_needless("{4 * count} factors", "P*{joined(4 * count, "*", _ => "(1 + r/365)")} > T")
    simple = joined(3 * count, " + ", n => "c{n}/(1 + r*{n}/365)")
    check_needless("{3 * count} flows at simple interest", "{simple} > 0")
    curve = joined(count, " + ", n => "c{n}/(1 + r{n}/12)^{n}")
    rates = List.filled_by(count, at => "r{at + 1} == {4_001 + at}/100000")
    check_needless("a curve of {count} rates", "{curve} > 0", rates)
  }
}

// Thirty years of months are within the limit, so the value still goes into the fact.
fn check_needed_fact() {
  flows = joined(360, " + ", n => "c{n}/(1 + r/12)^{n}")
  tidy = answered_in_time("a needed fact", "|{flows}|", ["r == 0.0437", "{flows} > 0"])
  if "{tidy}".contains("|") { fail Failed { what: "the needed fact wasn't used" } }
}

fn main() {
  check_needed_fact()
  check_long_facts()
  check_needless("ten years of flows", "{daily_flows(3_650)} > 0")
  check_nested_max()
  check_other_discounting()
  check_months()
  check_days()
}
