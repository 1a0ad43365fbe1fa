// How the values of lists of terms and factors follow from those of their parts.

part of form

proof fn factors_by_item(factors: [Factor], point: Point) {
  about factors_at(factors, point)
  claim factors_at(factors, point).is_defined()
    == every factor in factors { factor.at(point).is_defined() }
  claim factors_at(factors, point).is_nonzero()
    == every factor in factors { factor.at(point).is_nonzero() }
  claim if factors.size == 0 { factors_at(factors, point) == value.one() }
  claim if factors.size == 1 { factors_at(factors, point) == factors[0].at(point) }
}

proof fn sum_by_item(terms: [Term], point: Point) {
  about sum_at(terms, point)
  claim sum_at(terms, point).is_defined() == every term in terms { term.at(point).is_defined() }
  claim if terms.size == 0 { sum_at(terms, point) == value.zero() }
  claim if terms.size == 1 { sum_at(terms, point) == terms[0].at(point) }
}

proof fn product_by_item(terms: [Term], point: Point) {
  about product_at(terms, point)
  claim product_at(terms, point).is_defined() == every term in terms { term.at(point).is_defined() }
  claim if terms.size == 0 { product_at(terms, point) == value.one() }
  claim if terms.size == 1 { product_at(terms, point) == terms[0].at(point) }
  claim if terms.size == 2 {
    product_at(terms, point) == terms[0].at(point).times(terms[1].at(point))
  }
}

proof fn factors_joined(a: [Factor], b: [Factor], point: Point) {
  about factors_at(a + b, point)
  claim factors_at(a + b, point) == factors_at(a, point).times(factors_at(b, point))

  value.joined(a.map(factor => factor.at(point)), b.map(factor => factor.at(point)))
}

proof fn terms_joined(a: [Term], b: [Term], point: Point) {
  about sum_at(a + b, point)
  about product_at(a + b, point)
  claim sum_at(a + b, point) == sum_at(a, point).plus(sum_at(b, point))
  claim product_at(a + b, point) == product_at(a, point).times(product_at(b, point))

  value.joined(a.map(term => term.at(point)), b.map(term => term.at(point)))
}

pub proof fn next_term(terms: [Term], at: Int) {
  require 0 <= at < terms.size
  claim every point: Point {
    sum_at(terms[..at + 1], point) == sum_at(terms[..at], point).plus(terms[at].at(point))
  } by {
    prove terms[..at + 1] == terms[..at] + [terms[at]]
  }
}

pub proof fn terms_reordered(a: [Term], b: [Term]) {
  require is_permutation(a, b)
  claim every point: Point { sum_at(a, point) == sum_at(b, point) } by {
    value.order_is_ignored(a.map(term => term.at(point)), b.map(term => term.at(point)))
  }
}

pub proof fn factors_reordered(a: [Factor], b: [Factor]) {
  require is_permutation(a, b)
  claim every point: Point { factors_at(a, point) == factors_at(b, point) } by {
    value.order_is_ignored(a.map(factor => factor.at(point)), b.map(factor => factor.at(point)))
  }
}

pub proof fn terms_scaled(before: [Term], after: [Term], scale: Value, point: Point) {
  require before.size == after.size, scale.is_defined()
  require every at in 0..before.size { after[at].at(point) == scale.times(before[at].at(point)) }
  claim sum_at(after, point) == scale.times(sum_at(before, point))

  value.each_scaled(before.map(term => term.at(point)), after.map(term => term.at(point)), scale)
}

proof fn zeros_dropped(terms: [Term]) {
  decreases terms.size
  claim keeps_value(terms, terms.filter(term => term.coefficient.top() != 0))

  if terms.size > 0 {
    zeros_dropped(terms[..terms.size - 1])
    next_term(terms, terms.size - 1)
  }
}

proof fn like_term_added(before: [Term], term: Term, after: [Term]) {
  spec end = before.size - 1

  require end >= 0, after.size == before.size, after[..end] == before[..end]
  require after[end].factors == term.factors, before[end].factors == term.factors
  require after[end].coefficient.value()
    == before[end].coefficient.value().plus(term.coefficient.value())

  claim every point: Point {
    sum_at(after, point) == sum_at(before, point).plus(term.at(point))
  } by {
    next_term(before, end)
    next_term(after, end)
    value.times_distributes(
      factors_at(term.factors, point),
      before[end].coefficient.value(),
      term.coefficient.value(),
    )
    value.plus_associates(sum_at(before[..end], point), before[end].at(point), term.at(point))
  }
}
