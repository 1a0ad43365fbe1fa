// Why putting bars around a term's factors gives its absolute value.

part of knowledge

// Wherever the knowledge holds, the first term is the absolute value of the second.
spec fn Knowledge.is_absolute_of(self, barred: Term, term: Term) -> Bool {
  every point: Point {
    if @holds_at(point) { term.at(point).abs().is_kept_by(barred.at(point)) }
  }
}

pub spec fn Knowledge.keeps_value(self, before: Term, after: Term) -> Bool {
  every point: Point {
    if @holds_at(point) { before.at(point).is_kept_by(after.at(point)) }
  }
}

spec fn Knowledge.is_absolute_of_factor(self, barred: Term, factor: Factor) -> Bool {
  every point: Point {
    if @holds_at(point) { factor.at(point).abs().is_kept_by(barred.at(point)) }
  }
}

spec fn Knowledge.keeps_factor(self, before: Factor, after: Term) -> Bool {
  every point: Point {
    if @holds_at(point) { before.at(point).is_kept_by(after.at(point)) }
  }
}

proof fn bars_shared_out(whole: Term, known: Term, open: Term) {
  require known.coefficient == whole.coefficient, open.coefficient.value() == value.one()
  require is_permutation(known.factors + open.factors, whole.factors)
  claim every point: Point {
    whole.at(point).abs() == known.at(point).abs().times(open.at(point).abs())
  } by {
    form.factors_shared_out(whole, known.factors, open.factors)
    value.abs_of_product(known.at(point), open.at(point))
  }
}

proof fn each_made_absolute(known: Knowledge, term: Term, parts: [Term]) {
  require parts.size == term.factors.size
  require every at in 0..parts.size { known.is_absolute_of_factor(parts[at], term.factors[at]) }
  claim every point: Point {
    if known.holds_at(point) {
      term.at(point)
        .abs()
        .is_kept_by(term.coefficient.value().abs().times(form.product_at(parts, point)))
    }
  } by {
    if known.holds_at(point) {
      sizes = term.factors.map(factor => factor.at(point).abs())
      value.each_absolute(term.factors.map(factor => factor.at(point)), sizes)
      value.each_kept(sizes, parts.map(part => part.at(point)))
      value.abs_of_product(term.coefficient.value(), factors_at(term.factors, point))
    }
  }
}

proof fn each_factor_kept(known: Knowledge, term: Term, parts: [Term]) {
  require parts.size == term.factors.size
  require every at in 0..parts.size { known.keeps_factor(term.factors[at], parts[at]) }
  claim every point: Point {
    if known.holds_at(point) {
      term.at(point).is_kept_by(term.coefficient.value().times(form.product_at(parts, point)))
    }
  } by {
    rewriting.factors_replaced(term, parts, point)
  }
}
