// Why putting bars around a term's factors gives its absolute value.

part of knowledge

// Wherever the knowledge holds, the first term is the absolute value of the second.
spec fn Knowledge.is_absolute_of(self, barred: Term, term: Term) -> Bool {
  every point: Point {
    if @holds_at(point) { term.at(point).abs().is_kept_by(barred.at(point)) }
  }
}

pub spec fn Knowledge.keeps_value(self, before: Term, after: Term) -> Bool {
  every point: Point {
    if @holds_at(point) { before.at(point).is_kept_by(after.at(point)) }
  }
}

proof fn bars_shared_out(whole: Term, known: Term, open: Term) {
  require known.coefficient == whole.coefficient, open.coefficient.value() == value.one()
  require is_permutation(known.factors + open.factors, whole.factors)
  claim every point: Point {
    whole.at(point).abs() == known.at(point).abs().times(open.at(point).abs())
  } by {
    form.factors_shared_out(whole, known.factors, open.factors)
    value.abs_of_product(known.at(point), open.at(point))
  }
}

proof fn each_made_absolute(term: Term, parts: [Term], point: Point) {
  require parts.size == term.factors.size

  spec are_absolute = every at in 0..parts.size {
    term.factors[at].at(point).abs().is_kept_by(parts[at].at(point))
  }

  claim if are_absolute {
    term.at(point)
      .abs()
      .is_kept_by(term.coefficient.value().abs().times(form.product_at(parts, point)))
  }

  if are_absolute {
    sizes = term.factors.map(factor => factor.at(point).abs())
    value.each_absolute(term.factors.map(factor => factor.at(point)), sizes)
    value.each_kept(sizes, parts.map(part => part.at(point)))
    value.abs_of_product(term.coefficient.value(), factors_at(term.factors, point))
  }
}
