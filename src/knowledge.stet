// What the caller's facts say about signs, and about the functions that always have a value.
// bars.stet resolves absolute values by those signs.
//
// An answer may include a sign that can't occur, which only costs a simplification. It must never
// leave out one that can.

part bars, proofs/bars, proofs/knowledge

import ./point { Point }
import ./extreme { Extreme }
import ./form { Base, Call, Factor, Term, factors_at, gather, sum_at }
import ./fraction { Fraction }
import ./limits { Limits, Problem }
import ./rewriting {
  as_kept_term, as_term, cancel, cleared, kept_whole, rebuilt, settled, settled_sum, shorten,
  small_kept_sums, unsettled, with_base, with_new_number_inside, with_number_inside,
}
import ./signs { Signs, no_value_is_missed, nonzero, unknown }
import ./value { Value }
import ./variable_index { VariableIndex }

// Facts are filed by shape, so that x > 1 answers questions about x, x + 3 and 2 - 2*x.
pub type Knowledge {
  by_shape: Map<List<Term>, List<Bound>>,
  defined_everywhere: Set<Text> = Set(),
  limits: Limits,
}

// The signs of a shape plus this offset.
type Bound { offset: Fraction, signs: Signs }

// Everything that's known is true at the point.
pub spec fn Knowledge.holds_at(self, point: Point) -> Bool {
  (every name in @defined_everywhere { point.is_defined_everywhere(name) })
    and every shape, bounds in @by_shape {
      every bound in bounds {
        bound.signs.include(sum_at(shape, point).plus(bound.offset.value()))
      }
    }
}

// A sum, written as scale*(shape + offset). The shape's first coefficient is 1.
type Split { scale: Fraction, shape: List<Term>, offset: Fraction }

// Returns none if the sum is just a number.
fn split(sum: [Term]) -> Split? {
  claim if result is some(parts) {
    parts.scale.value().is_nonzero() and every point: Point {
      sum_at(sum, point)
        == parts.scale.value().times(sum_at(parts.shape, point).plus(parts.offset.value()))
    }
  }

  var varying = List<Term>(), constant = Fraction(0)
  for at, term in sum {
    invariant every point: Point {
      sum_at(sum[..at], point) == sum_at(varying, point).plus(constant.value())
    }

    proof next_term_sorted(sum, at, varying, constant.value())
    if term.factors.is_empty() {
      constant = constant.plus(term.coefficient)
    } else {
      varying.push(term)
    }
  }

  scale = (try varying.first()).coefficient
  inverse = Fraction(1).over(scale) else panic("a sum has no zero terms")
  proof scale_taken_out(varying, constant.value(), scale.value())
  Split { scale, shape: form.scaled(varying, inverse), offset: constant.times(inverse) }
}

// Says that a sum has a value, with one of these signs.
pub data Premise { sum: List<Term>, signs: Signs }

pub spec fn Premise.holds_at(self, point: Point) -> Bool { @signs.include(sum_at(@sum, point)) }

pub spec fn all_hold(premises: [Premise], point: Point) -> Bool {
  every premise in premises { premise.holds_at(point) }
}

// The knowledge is true wherever the premises are.
pub spec fn Knowledge.follows_from(self, premises: [Premise]) -> Bool {
  every point: Point {
    if all_hold(premises, point) { @holds_at(point) }
  }
}

// The knowledge is true wherever the earlier knowledge is, and the sum has one of the signs.
spec fn Knowledge.adds_only(self, earlier: Knowledge, sum: [Term], signs: Signs) -> Bool {
  every point: Point {
    if earlier.holds_at(point) and signs.include(sum_at(sum, point)) { @holds_at(point) }
  }
}

pub fn Knowledge.new(premises: [Premise], limits: Limits) -> Knowledge fails Problem {
  claim if succeeds { result.follows_from(premises) }
  claim if fails {
    fails :contradictory_facts and every point: Point { not all_hold(premises, point) }
  }

  var known = Knowledge { by_shape: Map(), limits }
  for premise in premises { known.learn(premise.sum, premise.signs, limits) }

  known.follow_chains(premises, limits)

  // Anything would follow from facts that can't all hold, and they're surely a mistake.
  for premise in premises {
    possible = known.signs_of_sum(premise.sum).intersection(premise.signs)
    if possible.is_impossible() { fail :contradictory_facts }
  }

  known
}

// All that's known of signs. Each sum ends in its constant, even if that's 0.
pub fn Knowledge.premises(self) -> List<Premise> {
  var premises = List<Premise>()
  for shape, bounds in @by_shape {
    for bound in bounds {
      premises.push(Premise {
        sum: shape + [Term { coefficient: bound.offset }],
        signs: bound.signs,
      })
    }
  }

  premises
}

// The calls that something is known about.
pub fn Knowledge.calls(self) -> List<Frozen<Call>> {
  var calls = List<Frozen<Call>>()
  for shape, _ in @by_shape { calls.append(form.calls_in(shape)) }
  calls
}

pub fn Knowledge.learn_defined_everywhere(edit self, name: Text) {
  claim every point: Point {
    if (old self).holds_at(point) and point.is_defined_everywhere(name) { @holds_at(point) }
  }

  @defined_everywhere.add(name)
}

pub fn Knowledge.is_defined_everywhere(self, name: Text) -> Bool {
  claim every point: Point {
    if result and @holds_at(point) { point.is_defined_everywhere(name) }
  }

  @defined_everywhere.has(name)
}

// Works out each term's sign from the rest of its premise, so b > a and a > 0 give b > 0. A premise
// is only looked at again after something new is found, and a term has only eight sets of signs.
fn Knowledge.follow_chains(edit self, premises: [Premise], limits: Limits) {
  proved require @follows_from(premises)
  claim @follows_from(premises)

  chains = premises.filter(premise => premise.sum.count(term => not term.factors.is_empty()) > 1)
  index = VariableIndex(chains.map(premise => Base.in_parentheses(premise.sum)))
  var waiting = Set.of(List.filled_by(chains.size, at => Size(at)))
  var found = Set<(List<Factor>, Signs)>()
  while not waiting.is_empty() {
    for at in replace(edit waiting, Set()) {
      for (factors, signs) in @implied_signs(chains[at]) {
        if signs == unknown or found.has((factors, signs)) { continue }
        found.add((factors, signs))

        @learn_implied(Term { factors }, signs, limits)
        for factor in factors { waiting.extend(index.related_to(factor.base)) }
      }
    }
  }
}

// Which side of zero a term is on, and whether it can be zero, are learned apart. Otherwise a
// condition that's passed back as a fact could resolve an absolute value, and change the result.
fn Knowledge.learn_implied(edit self, term: Term, signs: Signs, limits: Limits) {
  claim @adds_only(old self, [term], signs)

  @learn([term], Signs { ..signs, zero: true }, limits)
  if not signs.zero { @learn([term], nonzero, limits) }
}

// Returns each term's factors, with the signs that the premise leaves for their product.
fn Knowledge.implied_signs(self, premise: Premise) -> List<(List<Factor>, Signs)> {
  claim every (factors, signs) in result {
    every point: Point {
      if @holds_at(point) and premise.holds_at(point) { signs.include(factors_at(factors, point)) }
    }
  }

  opposites = premise.sum.map(term => @signs_of_term(term.negated()))
  List.filled_by(
    premise.sum.size,
    at => (premise.sum[at].factors, premise.signs_left_for(at, opposites)),
  )
}

// Moves the other terms to the other side, given the signs of their negations.
fn Premise.signs_left_for(self, at: Size, opposites: [Signs]) -> Signs {
  require at < @sum.size, opposites.size == @sum.size
  claim every point: Point {
    if @holds_at(point) and are_opposites(@sum, opposites, point) {
      result.include(factors_at(@sum[at].factors, point))
    }
  }

  var signs = @signs
  for other, opposite in opposites {
    invariant every point: Point {
      if @holds_at(point) and are_opposites(@sum, opposites, point) {
        signs.include(unmoved(@sum, at, other, point))
      }
    }

    proof next_term_moved(@sum, at, other, signs, opposite)
    if other != at { signs = signs.plus(opposite) }
  }

  signs.over(@sum[at].coefficient)
}

fn Knowledge.learn(edit self, sum: [Term], signs: Signs, limits: Limits) {
  claim @adds_only(old self, sum, signs)

  parts = split(sum) else return
  @record(sum, signs)
  @learn_factors(sum, signs, limits)

  // x*y > 1 also says that x*y > 0.
  unscaled = signs.over(parts.scale)
  shift = Signs.of(parts.offset.negated())
  proof offset_removed(parts.shape, parts.offset.value(), unscaled, shift)
  @learn_factors(parts.shape, unscaled.plus(shift), limits)
}

fn Knowledge.learn_factors(edit self, sum: [Term], signs: Signs, limits: Limits) {
  claim @adds_only(old self, sum, signs)

  // Factoring only fails on a limit, and the fact is still of use without its factors.
  term = without_kept_sums(as_term(sum, limits), limits) catch _ { return }
  for factor in term.factors {
    invariant @adds_only(old self, sum, signs)

    proof base_is_nonzero(term, factor)
    if factor.exponent < 0 or (factor.exponent > 0 and not signs.zero) {
      @record(factor.base.terms(), nonzero)
    }
  }

  // x^2*y >= 0 says nothing about y, since x may be 0.
  if signs.zero and term.numerator().any(hides_sign) { return }
  proof signed_part_decides(term, signs)
  @record(signed_part(term), signs.over(term.coefficient))
}

fn Knowledge.record(edit self, sum: [Term], signs: Signs) {
  claim @adds_only(old self, sum, signs)

  parts = split(sum) else return
  bound = Bound { offset: parts.offset, signs: signs.over(parts.scale) }
  @by_shape.get_or_insert(parts.shape, []).push_unique(bound)
}

// Wherever the knowledge holds and a value is defined, it has one of the signs.
pub spec fn Knowledge.vouches_for(self, signs: Signs, value: Value, point: Point) -> Bool {
  not @holds_at(point) or not value.is_defined() or signs.include(value)
}

pub fn Knowledge.signs_of_sum(self, sum: [Term]) -> Signs {
  claim every point: Point { @vouches_for(result, sum_at(sum, point), point) }

  var signs = Signs { zero: true }
  for at, term in sum {
    of_term = @signs_of_term(term)
    proof next_term_signed(sum, at, signs, of_term)
    signs = signs.plus(of_term)
  }

  signs.intersection(@recorded(sum))
}

pub fn Knowledge.signs_of_term(self, term: Term) -> Signs {
  claim every point: Point { @vouches_for(result, term.at(point), point) }

  signs = @signs_of_product(term, term.factors.map(factor => @signs_of_base(factor.base)))
  if not term.has_kept_sum() or @by_shape.is_empty() { return signs }

  // Facts are filed by the factors of a kept sum. Those repeat its divisors, so looking inside them
  // too would take exponential time.
  factored = without_kept_sums(term, @limits) catch _ { return signs }
  of_bases = factored.factors.map(factor => @recorded(factor.base.terms()))
  signs.intersection(@signs_of_product(factored, of_bases))
}

// Only the term's sign is kept. This lets a fact about one power of a sum settle any other.
fn without_kept_sums(take term: Term, limits: Limits) -> Term {
  claim if succeeds {
    every point: Point { keeps_sign(term.at(point), result.at(point)) }
  }

  while term.has_kept_sum() {
    parts = term.factors.map(factor => without_number(factor, limits))
    proof parts_keep_sign(term, parts)
    term = rebuilt(term, parts)
  }

  term
}

fn without_number(factor: Factor, limits: Limits) -> Term {
  claim if succeeds {
    every point: Point { keeps_sign(factor.at(point), result.at(point)) }
  }

  base = cleared(factor.base, limits)
  spec signed = base
  unit = Term { ..base, coefficient: Fraction(if base.coefficient.is_negative() { -1 } else { 1 }) }
  prove every point: Point {
    keeps_sign(factor.at(point), rewriting.power_of(unit.at(point), factor))
  } by {
    value.sign_of_product(signed.coefficient.value(), factors_at(unit.factors, point))
    value.zero_by_top(signed.coefficient.value())
    power_keeps_sign(factor, unit.at(point), point)
  }

  with_base(factor, unit)
}

// Returns a term's signs, given those of each factor's base.
fn Knowledge.signs_of_product(self, term: Term, of_bases: [Signs]) -> Signs {
  proved require of_bases.size == term.factors.size
  proved require every at in 0..of_bases.size {
    every point: Point {
      @vouches_for(of_bases[at], term.factors[at].base.at(point), point)
    }
  }

  claim every point: Point { @vouches_for(result, term.at(point), point) }

  var signed = Signs { positive: true }, rest = Signs.of(term.coefficient)
  for at, factor in term.factors {
    invariant every point: Point {
      if @holds_at(point) and term.at(point).is_defined() {
        are_signs_up_to(term, at, signed, rest, point)
      }
    }

    if factor.exponent == 0 { continue }
    var signs = of_bases[at]

    // Only the points where the term has a value matter.
    if factor.exponent < 0 { signs = signs.intersection(nonzero) }
    proof next_factor_signed(term, at, signed, rest, signs)
    if hides_sign(factor) { rest = rest.times(signs.abs()) } else { signed = signed.times(signs) }
  }

  proof sign_by_parts(term)
  signed.intersection(@recorded(signed_part(term))).times(rest)
}

pub fn Knowledge.signs_of_base(self, base: Base) -> Signs {
  claim every point: Point { @vouches_for(result, base.at(point), point) }

  match base {
    :call(call) if extreme.named(call.name) is some(kind) =>
      @signs_of_extreme(kind, call.arguments).intersection(@recorded(base.terms()))
    :variable(_) | :call(_) => @recorded(base.terms())
    :group(terms, _) | :kept(terms, _) => @signs_of_sum(terms)
  }
}

fn Knowledge.signs_of_extreme(self, kind: Extreme, arguments: [List<Term>]) -> Signs {
  claim every point: Point {
    @vouches_for(result, kind.of(form.arguments_at(arguments, point)), point)
  }

  var signs = @signs_of_argument(arguments[0])
  for at in 1..arguments.size {
    invariant every point: Point {
      @vouches_for(signs, kind.of(form.arguments_at(arguments, point)[..at]), point)
    }

    next = @signs_of_argument(arguments[at])

    signs = kind.signs(signs, next)
  }

  signs
}

// best_signs looks at a sum in several forms, so it would take exponential time on nested calls.
fn Knowledge.signs_of_argument(self, argument: [Term]) -> Signs {
  claim every point: Point { @vouches_for(result, sum_at(argument, point), point) }

  if has_extreme(argument) { @signs_of_sum(argument) } else { @best_signs(argument, @limits) }
}

fn has_extreme(sum: [Term]) -> Bool {
  sum.any(term => term.factors.any(factor => match factor.base {
    :variable(_) => false
    :call(call) => extreme.named(call.name) is not none
    :group(terms, _) | :kept(terms, _) => has_extreme(terms)
  }))
}

fn Knowledge.recorded(self, sum: [Term]) -> Signs {
  claim every point: Point { @vouches_for(result, sum_at(sum, point), point) }

  if @by_shape.is_empty() { return unknown }
  parts = split(sum) else return unknown
  bounds = @by_shape.get(parts.shape) else return unknown
  var signs = unknown
  for bound in bounds {
    invariant every point: Point {
      @vouches_for(signs, sum_at(parts.shape, point).plus(parts.offset.value()), point)
    }

    shift = Signs.of(parts.offset.minus(bound.offset))
    proof offset_changed(parts.shape, bound, parts.offset.value(), shift)
    signs = signs.intersection(bound.signs.plus(shift))
  }

  of_scale = Signs.of(parts.scale)
  prove every point: Point {
    @vouches_for(of_scale.times(signs), sum_at(sum, point), point)
  } by {
    no_value_is_missed(
      of_scale,
      signs,
      parts.scale.value(),
      sum_at(parts.shape, point).plus(parts.offset.value()),
    )
  }

  of_scale.times(signs)
}

fn hides_sign(factor: Factor) -> Bool { factor.is_absolute or factor.exponent % 2 == 0 }

// The product of the bases that give a term its sign. For 5*x^3*z^2/y, that's x*y.
fn signed_part(term: Term) -> List<Term> {
  claim every point: Point {
    signed_product(term.factors, point).is_kept_by(sum_at(result, point))
  }

  factors = term.factors.filter(factor => not hides_sign(factor)).map(factor => factor.unknown())
  proof signed_factors_multiply(term.factors)
  gather([Term { factors }])
}
