// The laws of min and max, from the order of the values.

part of extreme

proof fn is_an_order(kind: Extreme, a: Value, b: Value) {
  require a.is_defined(), b.is_defined()
  claim kind.covers(a, b) or kind.covers(b, a)
  claim if kind.covers(a, b) and kind.covers(b, a) { a == b }

  if kind.covers(a, b) and kind.covers(b, a) { value.same_by_crossing(a, b) }
}

pub proof fn covers_by_difference(kind: Extreme, a: Value, b: Value) {
  spec sign = a.plus(b.negated()).sign()
  claim kind.covers(a, b)
    == (a.is_defined() and b.is_defined() and if kind == :max { sign >= 0 } else { sign <= 0 })

  if a.is_defined() and b.is_defined() {
    value.is_own_ratio(b)
    value.product_of_ratios(-1, 1, b.top, b.bottom)
    value.sum_of_ratios(a.top, a.bottom, -b.top, b.bottom)
    value.sign_of_ratio(a.top * b.bottom - b.top * a.bottom, a.bottom * b.bottom)
  }
}

// The max is one of the values, and none is larger.
pub proof fn is_the_extreme(kind: Extreme, values: [Value]) {
  require kind.of(values).is_defined()
  decreases values.size
  claim values.has(kind.of(values))
  claim every item in values { kind.covers(kind.of(values), item) }

  if values.size > 1 {
    rest = values[..values.size - 1]
    is_the_extreme(kind, rest)
  }
}

pub proof fn is_the_only_one(kind: Extreme, values: [Value], found: Value) {
  require values.has(found), every item in values { kind.covers(found, item) }
  claim kind.of(values) == found

  is_the_extreme(kind, values)
  is_an_order(kind, found, kind.of(values))
}

// A value can go if one that stays covers it.
pub proof fn covered_dropped(kind: Extreme, all: [Value], left: [Value]) {
  require kind.of(all).is_defined(), every item in left { all.has(item) }
  require every item in all {
    any other in left { kind.covers(other, item) }
  }

  claim kind.of(left) == kind.of(all)

  best = kind.of(all)
  is_the_extreme(kind, all)
  prove every other in left { not kind.covers(other, best) or other == best }

  is_the_only_one(kind, left, best)
}

// Values can be replaced by others that have the same extreme.
pub proof fn part_replaced(kind: Extreme, start: [Value], part: [Value]) {
  require part.size > 0
  decreases part.size
  claim kind.of(start + part) == kind.of(start + [kind.of(part)])

  if kind.of(start + part).is_defined() {
    inner = kind.of(part)
    is_the_extreme(kind, part)
    covered_dropped(kind, start + part, start + [inner])
  }
}

pub proof fn joined(kind: Extreme, a: [Value], b: [Value], c: [Value], d: [Value]) {
  require a.size > 0,
    b.size > 0,
    c.size > 0,
    d.size > 0,
    kind.of(a) == kind.of(c),
    kind.of(b) == kind.of(d)
  claim kind.of(a + b) == kind.of(c + d)

  part_replaced(kind, a, b)
  part_replaced(kind, c, d)
}

pub proof fn no_sign_is_missed(kind: Extreme, left: Signs, right: Signs, a: Value, b: Value) {
  claim if left.include(a) and right.include(b) {
    kind.signs(left, right).include(if kind.covers(b, a) { b } else { a })
  }
}
