// The laws of sums and products of any number of values.

part of value

pub proof fn one_value(a: Value) { claim total([a]) == a and product([a]) == a }

proof fn few_values(values: [Value]) {
  about total(values)
  about product(values)
  claim if values.size == 1 { total(values) == values[0] and product(values) == values[0] }
}

pub proof fn joined(a: [Value], b: [Value]) {
  decreases b.size
  claim total(a + b) == total(a).plus(total(b))
  claim product(a + b) == product(a).times(product(b))

  if b.last() is some(last) {
    rest = b[..b.size - 1]
    joined(a, rest)
    plus_associates(total(a), total(rest), last)
    times_associates(product(a), product(rest), last)
  }
}

pub proof fn taken_out(values: [Value], at: Int) {
  require 0 <= at < values.size
  claim total(values) == total(values.without(at)).plus(values[at])
  claim product(values) == product(values.without(at)).times(values[at])

  front = values[..at]
  back = values[at + 1..]
  joined([values[at]], back)
  joined(front, [values[at]] + back)
  joined(front, back)
  plus_associates(total(front), total(back), values[at])
  times_associates(product(front), product(back), values[at])
}

pub proof fn order_is_ignored(a: [Value], b: [Value]) {
  require is_permutation(a, b)
  decreases a.size
  claim total(a) == total(b) and product(a) == product(b)

  if a.size > 0 {
    if b.find(a[0]) is some(at) {
      order_is_ignored(a.without(0), b.without(at))
      taken_out(a, 0)
      taken_out(b, at)
    }
  }
}

pub proof fn each_kept(before: [Value], after: [Value]) {
  require before.size == after.size, every at in 0..before.size { before[at].is_kept_by(after[at]) }
  claim total(before).is_kept_by(total(after)) and product(before).is_kept_by(product(after))
}

pub proof fn each_scaled(before: [Value], after: [Value], scale: Value) {
  require before.size == after.size, scale.is_defined()
  require every at in 0..before.size { after[at] == scale.times(before[at]) }
  decreases before.size
  claim total(after) == scale.times(total(before))

  if before.size > 0 {
    last = before.size - 1
    each_scaled(before[..last], after[..last], scale)
    times_distributes(scale, total(before[..last]), before[last])
  }
}

pub proof fn each_raised(before: [Value], after: [Value], exponent: Int) {
  require before.size == after.size
  require every at in 0..before.size { before[at].power(exponent).is_kept_by(after[at]) }
  decreases before.size
  claim product(before).power(exponent).is_kept_by(product(after))

  power_of_unit(exponent)
  if before.size > 0 {
    last = before.size - 1
    each_raised(before[..last], after[..last], exponent)
    power_of_times(product(before[..last]), before[last], exponent)
  }
}

pub proof fn each_absolute(before: [Value], after: [Value]) {
  require before.size == after.size, every at in 0..before.size { after[at] == before[at].abs() }
  decreases before.size
  claim product(after) == product(before).abs()

  if before.size > 0 {
    last = before.size - 1
    each_absolute(before[..last], after[..last])
    abs_of_product(product(before[..last]), before[last])
  }
}
