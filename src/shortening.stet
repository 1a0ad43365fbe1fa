// Finds the like terms that parentheses and fractions hide. A rewrite is only kept if it makes the
// sum shorter, so the search ends, and it ends on a sum that a second search would leave alone.

part of rewriting

import graph
import ./polynomial

// Takes a sum that's been gathered, so that the outcome can't depend on how it was written.
pub fn shorten(take sum: List<Term>, limits: Limits) -> List<Term> fails Problem {
  claim if succeeds { keeps_value(sum, result) }
  claim if fails problem { problem.is_a_limit() }

  while sum.size > 1 {
    shorter = multiplied_out(sum, limits) else fractions_added(sum, limits) else break
    sum = shorter
  }

  sum
}

fn if_shorter(take rewritten: List<Term>, original: [Term], limits: Limits) -> List<Term>? {
  claim if succeeds and result is some(shorter) { keeps_value(rewritten, shorter) }
  claim if fails problem { problem.is_a_limit() }

  gathered = gather(rewritten)
  if length(gathered) >= length(original) { return none }

  // Every term has to be left in lowest terms, and that can make it longer again.
  canceled = gathered.map(term => cancel(term, limits))
  proof each_term_kept(gathered, canceled)
  sum = settled_sum(gather(canceled), limits)
  if length(sum) < length(original) { sum } else { none }
}

fn if_tidier(take rewritten: List<Term>, original: [Term], limits: Limits) -> List<Term>? {
  claim if succeeds and result is some(shorter) { keeps_value(rewritten, shorter) }
  claim if fails problem { problem.is_a_limit() }

  shorter = try if_shorter(rewritten, original, limits)
  if spills_numbers(original, shorter) { none } else { shorter }
}

fn multiplied_out(sum: [Term], limits: Limits) -> List<Term>? {
  claim if succeeds and result is some(shorter) { keeps_value(sum, shorter) }
  claim if fails problem { problem.is_a_limit() }

  if not sum.any(is_expandable) { return none }
  too_high = too_high_to_expand(sum)
  if multiplied_out_except(sum, too_high, limits) is some(shorter) { return shorter }

  // The squares and cubes may have been held back by the numbers of a higher power beside them.
  if not sum.any(hides_kept_sum) or not sum.any(hides_high_power) { return none }
  high = Set.of(List.filled_by(sum.size, at => Size(at)).filter(at => expands_past_cube(sum[at])))
  if high.size == too_high.size or high.size == sum.count(is_expandable) { return none }
  multiplied_out_except(sum, high, limits)
}

fn is_expandable(term: Term) -> Bool { term.factors.any(polynomial.is_expandable) }

fn expands_past_cube(term: Term) -> Bool {
  term.factors.any(
    factor => polynomial.is_expandable(factor)
      and (is_past_cube(factor.exponent) or factor.base.terms().any(expands_past_cube))
  )
}

// Nothing gets shorter with a sprawling term in it. So unless the other terms get shorter by
// themselves, there's no need to multiply it out.
fn multiplied_out_except(sum: [Term], left_alone: Set<Size>, limits: Limits) -> List<Term>? {
  proved require sum.size > 0
  claim if succeeds and result is some(shorter) { keeps_value(sum, shorter) }
  claim if fails problem { problem.is_a_limit() }

  if sum.any(is_wide) {
    tried = List.filled_by(sum.size, at => Size(at)).filter(at => not left_alone.has(at))
    others = without_sprawling(tried.map(at => sum[at]), limits)
    if others.size < 2 { return none }
    if others.size < tried.size and overlaps_added(others, Set(), limits) is none { return none }
  }

  overlaps_added(sum, left_alone, limits)
}

// A term sprawls if what's sure to be left of it, once it's multiplied out and added to the
// narrower terms, is as long as they and it are now. A wider term could cancel that, so those have
// to sprawl too. This also leaves out the terms that are too large to multiply out.
fn without_sprawling(take terms: List<Term>, limits: Limits) -> List<Term> {
  terms.sort_by_int(width)
  var narrower = List<Term>(), needed: Size = 0
  var unknowns = Set<Base>(), total_length = 0
  for term in take terms {
    if not is_wide(term) or lasting_length(term, unknowns) < total_length + term.length() {
      if polynomial.expanded(term, limits) is none { continue }
      needed = narrower.size + 1
    }

    unknowns.extend(unknowns_in_sum([term]))
    total_length += term.length()
    narrower.push(term)
  }

  narrower.truncate(needed)
  narrower
}

fn width(term: Term) -> Int { term.factors.count(polynomial.is_expandable) }

// Fewer sums than this are quick to multiply out.
fn is_wide(term: Term) -> Bool { width(term) >= 5 }

// The least that's left of a term once it's multiplied out and added to terms in these unknowns.
// With n doublings, another unknown is in 2^(n - 1) terms, whose length is n/2 on average.
fn lasting_length(term: Term, others: Set<Base>) -> Int {
  if unknowns_in_sum([term]).all(unknown => others.has(unknown)) { return 0 }
  doublings = min(polynomial.doublings(term), 50)
  doublings * (1 << doublings) / 4
}

// Terms whose expansions overlap are tried together. So x*(y + 1) - x*y becomes x, while a
// (a + b)^5 beside it stays as it is.
fn overlaps_added(sum: [Term], left_alone: Set<Size>, limits: Limits) -> List<Term>? {
  proved require sum.size > 0
  claim if succeeds and result is some(shorter) { keeps_value(sum, shorter) }
  claim if fails problem { problem.is_a_limit() }

  expansions: List<List<Term>> = List.filled_by(sum.size, at => if left_alone.has(at) {
    [sum[at]]
  } else {
    expansion_of(sum[at], limits)
  })

  sets = overlapping(expansions)
  proof all_picked(sum, sets.flat_map(members => members))
  var rewritten = List<Term>()
  for done, members in sets {
    invariant keeps_value(picked(sum, sets[..done].flat_map(set => set)), rewritten)

    proof next_set_picked(sum, sets, done)
    original = members.map(at => sum[at])
    prove original == picked(sum, members)
    if members.size == 1 {
      rewritten.append(original)
      continue
    }

    expanded = members.flat_map(at => expansions[at])
    proof picks_expanded(sum, expansions, members)
    prove keeps_value(original, expanded)
    shorter = if members.any(at => not left_alone.has(at) and expands_past_cube(sum[at])) {
      if_tidier(expanded, original, limits)
    } else {
      if_shorter(expanded, original, limits)
    }

    rewritten.append(shorter else original)
  }

  if_shorter(rewritten, sum, limits)
}

// A term that's too large to multiply out stands for itself.
fn expansion_of(term: Term, limits: Limits) -> List<Term> {
  claim if succeeds { keeps_value([term], result) }
  claim if fails problem { problem.is_a_limit() }

  merged(polynomial.expanded(term, limits) else return [term])
}

// Finds the terms that are high powers of a kept sum, or of its group, and whose degree is too high
// for the other terms to cancel. Multiplying those out could only make long numbers.
fn too_high_to_expand(sum: [Term]) -> Set<Size> {
  var found = Set<Size>()
  if not sum.any(term => term.has_kept_sum()) { return found }
  multiples = multiples_in(sum.flat_map(term => term.factors))
  highest = highest_shared_degree(sum)
  for at, term in sum {
    if not expands_past_cube(term) { continue }
    expanded = term.factors.filter(polynomial.is_expandable).map(factor => factor.base)
    if expanded.any(base => base is :kept(_, _) or multiples.has(base)) and degree(term) > highest {
      found.add(at)
    }
  }

  found
}

// The highest degree that two of the terms have, or 0 if there's none.
fn highest_shared_degree(sum: [Term]) -> Int {
  degrees = sum.map(degree).sorted()
  degrees.chunks_by(it => it).filter(run => run.size > 1).map(run => run[0]).max() else 0
}

// The degree of what's above the line, once it's multiplied out. Any that's past the largest Int
// counts as that, since no such term can be multiplied out.
fn degree(term: Term) -> Int {
  var total = 0
  for factor in term.factors {
    if factor.exponent < 0 { continue }
    each_power = if polynomial.is_expandable(factor) {
      factor.base.terms().map(degree).max() else 0
    } else {
      1
    }

    total = total.saturating_add(each_power.saturating_mul(factor.exponent))
  }

  total
}

// Groups the positions of the sums that are linked by like terms.
fn overlapping(sums: [List<Term>]) -> List<List<Size>> {
  claim is_permutation(result.flat_map(members => members), range_list(0, sums.size))

  var links = graph.UnionFind(), first_with = Map<List<Factor>, Size>()
  for at, sum in sums {
    for term in sum {
      _ = links.union(at, first_with.get_or_insert(term.factors, at))
    }
  }

  roots = links.labels(sums.size)
  in_sets(List.filled_by(sums.size, at => Size(at)), at => roots.get(at))
}

// Puts the items that have the same key in a list of their own.
fn in_sets<T: Copy, K: Key + Copy>(items: [T], key: fn(T) -> K) -> List<List<T>> {
  claim is_permutation(result.flat_map(set => set), items)

  groups = items.group_by(key)
  proof groups_are_complete(items, key, groups)
  groups.values()
}

// Tries the fractions that share a divisor, then all the fractions, and then the whole sum. Only
// a divisor that's a group counts, since like terms over plain variables have been added already.
fn fractions_added(sum: [Term], limits: Limits) -> List<Term>? {
  claim if succeeds and result is some(shorter) { keeps_value(sum, shorter) }
  claim if fails problem { problem.is_a_limit() }

  if sum.all(term => dividing_groups(term).is_empty()) { return none }
  added_in_sets(sum, in_sets(sum, dividing_groups), limits)
    else added_in_sets(sum, in_sets(sum, term => dividing_groups(term).is_empty()), limits)
    else as_shorter_fraction(sum, limits)
}

// Returns none if no set gets shorter.
fn added_in_sets(sum: [Term], sets: [List<Term>], limits: Limits) -> List<Term>? {
  proved require is_permutation(sets.flat_map(terms => terms), sum)
  claim if succeeds and result is some(shorter) { keeps_value(sum, shorter) }
  claim if fails problem { problem.is_a_limit() }

  proof form.terms_reordered(sets.flat_map(terms => terms), sum)
  var rewritten = List<Term>()
  for done, terms in sets {
    invariant keeps_value(sets[..done].flat_map(set => set), rewritten)

    rewritten.append(as_shorter_fraction(terms, limits) else terms)
  }

  if_shorter(rewritten, sum, limits)
}

fn as_shorter_fraction(terms: [Term], limits: Limits) -> List<Term>? {
  claim if succeeds and result is some(shorter) { keeps_value(terms, shorter) }
  claim if fails problem { problem.is_a_limit() }

  if terms.size == 1 or terms.all(term => dividing_groups(term).is_empty()) { return none }

  // Without a common denominator, as_term would shorten these same terms, and never end.
  if common_denominator(terms, limits) is none { return none }
  if_tidier([cancel(as_term(terms, limits), limits)], terms, limits)
}

fn dividing_groups(term: Term) -> List<Base> {
  term.divisors().map(factor => factor.base).filter(base => base.is_sum())
}
