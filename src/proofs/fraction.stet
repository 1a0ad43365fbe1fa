// Ties a fraction's two integers to its Value.

part of fraction

proof fn has_ratio(number: Fraction, top: Int, bottom: Int) {
  require bottom != 0, number.top() * bottom == top * number.bottom()
  claim number.value() == values.ratio(top, bottom)

  values.same_ratio(number.top(), number.bottom(), top, bottom)
}

proof fn negates(a: Fraction, b: Fraction) {
  claim if b.top() == -a.top() and b.bottom() == a.bottom() { b.value() == a.value().negated() }

  values.product_of_ratios(-1, 1, a.top(), a.bottom())
}

proof fn power_of_ratio(top: Int, bottom: Int, n: Int) {
  require bottom > 0, n >= 0
  claim values.ratio(top, bottom).power(n) == values.ratio(big.power(top, n), big.power(bottom, n))

  if n > 0 {
    power_of_ratio(top, bottom, n - 1)
    values.product_of_ratios(big.power(top, n - 1), big.power(bottom, n - 1), top, bottom)
  }
}
