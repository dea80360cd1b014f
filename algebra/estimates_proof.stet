// Why each estimate's error covers its exact number.
part of estimates

// The number `value / scale`.
spec data Exact { value: Int, scale: Int } where scale > 0

spec fn Exact.is_within(self, error: Int, center: Int) -> Bool {
  is_at_most(@value - @scale * center, @scale * error)
}

spec fn is_at_most(n: Int, bound: Int) -> Bool { -bound <= n <= bound }

spec fn Exact.times(self, other: Exact) -> Exact {
  Exact { value: @value * other.value, scale: @scale * other.scale }
}

// Returns this over `other`, times `unit`.
spec fn Exact.over(self, other: Exact, unit: Int) -> Exact {
  require other.value > 0

  Exact { value: @value * other.scale * unit, scale: @scale * other.value }
}

// Returns `self - other * above / pivot`, where `above` has this scale and `pivot` that of `other`.
spec fn Exact.less_multiple(self, other: Exact, above: Exact, pivot: Exact) -> Exact {
  require pivot.value > 0

  Exact { value: pivot.value * @value - above.value * other.value, scale: pivot.value * @scale }
}

proof fn product_is_at_most(a: Int, a_bound: Int, b: Int, b_bound: Int) {
  require is_at_most(a, a_bound), is_at_most(b, b_bound)
  claim is_at_most(a * b, a_bound * b_bound)
}

proof fn product_is_within(
  a: Exact,
  a_center: Int,
  a_error: Int,
  b: Exact,
  b_center: Int,
  b_error: Int,
) {
  require a.is_within(a_error, a_center), b.is_within(b_error, b_center)
  claim a.times(b)
    .is_within(a_center.abs() * b_error + a_error * (b_center.abs() + b_error), a_center * b_center)

  (a_off, b_off) = (a.value - a.scale * a_center, b.value - b.scale * b_center)
  product_is_at_most(a.scale * a_center, a.scale * a_center.abs(), b_off, b.scale * b_error)
  product_is_at_most(
    a_off,
    a.scale * a_error,
    b.value,
    b.scale * b_center.abs() + b.scale * b_error,
  )
}

// `center` is the quotient of the centers, rounded down.
proof fn quotient_is_within(above: Estimate, pivot: Estimate, unit: Int, center: Int, error: Int) {
  spec (a, a_center, a_error) = (above.exact, above.center.value(), above.error.value())
  spec (p, p_center, p_error) = (pivot.exact, pivot.center.value(), pivot.error.value())
  spec miss = p_center + a_error * unit + center.abs() * p_error

  require unit > 0, p.value > 0, p_center > p_error
  require 0 <= a_center * unit - center * p_center < p_center
  require miss <= error * (p_center - p_error)

  claim a.over(p, unit).is_within(error, center)

  (a_off, p_off) = (a.value - a.scale * a_center, p.value - p.scale * p_center)
  both = a.scale * p.scale
  product_is_at_most(both, both, a_center * unit - center * p_center, p_center)
  product_is_at_most(p.scale * unit, p.scale * unit, a_off, a.scale * a_error)
  product_is_at_most(a.scale * center, a.scale * center.abs(), p_off, p.scale * p_error)
  scale_both(miss, error * (p_center - p_error), both)
}

proof fn difference_is_within(
  own: Estimate,
  multiple: Estimate,
  other: Exact,
  above: Exact,
  pivot: Exact,
  unit: Int,
) {
  require unit > 0, pivot.value > 0, own.exact.scale == above.scale, other.scale == pivot.scale
  require multiple.exact.value == above.over(pivot, unit).times(other).value
  require multiple.exact.scale == above.over(pivot, unit).times(other).scale * unit
  claim own.exact.less_multiple(other, above, pivot).is_within(
    own.error.value() + multiple.error.value(),
    own.center.value() - multiple.center.value(),
  )

  scale = pivot.value * above.scale
  same_number_is_within(
    multiple.exact,
    Exact { value: above.value * other.value, scale },
    pivot.scale * unit,
    multiple.center.value(),
    multiple.error.value(),
  )
}

proof fn same_number_is_within(a: Exact, b: Exact, factor: Int, center: Int, error: Int) {
  require factor > 0, a.value == b.value * factor, a.scale == b.scale * factor
  claim a.is_within(error, center) == b.is_within(error, center)
}
