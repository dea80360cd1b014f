// Why Routh's test never passes a polynomial that has a root on or right of the imaginary axis.
//
// At any point there, the last two rows are a positive number and zero. So as complex numbers they
// don't point against each other, and aren't both small. Going back up the table, each step with a
// positive pivot keeps that so. The polynomial is the sum of the first two, so it isn't small
// either.
part of routh

// The same as `scaled_value`, for the exact numbers that a row of the table estimates.
spec fn row_value(row: Row, point: ComplexFraction, count: Int) -> Complex {
  if count <= 0 { return Complex { real: 0, imaginary: 0 } }
  last = point.top.power(count - 1).scaled(row.term(count - 1))
  row_value(row, point, count - 1).scaled(point.bottom).plus(last)
}

// What holds of the values of two rows, one above the other. The last part says that the lower one
// is the smaller far from the origin, which is what lets one margin serve for every point.
spec fn are_clear(
  upper: Complex,
  lower: Complex,
  point: ComplexFraction,
  one: Int,
  margin: Int,
) -> Bool {
  total = upper.norm() + lower.norm()
  upper.dot(lower) >= 0
    and margin * total >= one
    and point.top.norm() * lower.norm() <= margin * (point.bottom * point.bottom) * total
}

spec fn rows_have_margin(upper: Row, lower: Row, count: Int, margin: Int) -> Bool {
  margin > 0 and every point: ComplexFraction {
    if point.lies(:on_or_right_of_axis) {
      are_clear(
        row_value(upper, point, count),
        row_value(lower, point, count),
        point,
        unit(point, count),
        margin,
      )
    }
  }
}

spec fn rows_are_clear(upper: Row, lower: Row, count: Int) -> Bool {
  opaque

  any margin: Whole { rows_have_margin(upper, lower, count, margin.value) }
}

// A row has only the powers `degree`, `degree - 2` and so on.
spec fn is_row(row: Row, degree: Int) -> Bool {
  every power: Int {
    if power > degree or (degree - power) % 2 != 0 { row.term(power) == 0 }
  }
}

proof fn first_rows_decide(polynomial: IntPolynomial, upper: Row, lower: Row, factor: Int) {
  spec count = polynomial.coefficients.size

  require factor != 0, rows_are_clear(upper, lower, count)
  require every power in 0..count {
    polynomial.term(power) == factor * (upper.term(power) + lower.term(power))
  }

  claim has_no_unstable_root(polynomial)

  prove every margin: Whole {
    if rows_have_margin(upper, lower, count, margin.value) {
      has_margin(polynomial, :on_or_right_of_axis, margin.value)
    }
  } by {
    prove every point: ComplexFraction {
      if point.lies(:on_or_right_of_axis) {
        margin.value * scaled_value(polynomial, point, count).norm() >= unit(point, count)
      }
    } by {
      rows_add_up(polynomial, upper, lower, factor, point, count)
      sum_is_not_small(
        row_value(upper, point, count),
        row_value(lower, point, count),
        factor,
        margin.value,
        unit(point, count),
      )
    }
  }
}

proof fn sum_is_not_small(a: Complex, b: Complex, factor: Int, margin: Int, one: Int) {
  require factor != 0, margin > 0, a.dot(b) >= 0, margin * (a.norm() + b.norm()) >= one
  claim margin * a.plus(b).scaled(factor).norm() >= one

  prove a.plus(b).norm() >= a.norm() + b.norm()
  prove a.plus(b).scaled(factor).norm() == factor * factor * a.plus(b).norm()
}

proof fn rows_add_up(
  polynomial: IntPolynomial,
  upper: Row,
  lower: Row,
  factor: Int,
  point: ComplexFraction,
  count: Int,
) {
  require every power in 0..count {
    polynomial.term(power) == factor * (upper.term(power) + lower.term(power))
  }

  claim scaled_value(polynomial, point, count)
    == row_value(upper, point, count).plus(row_value(lower, point, count)).scaled(factor)

  if count > 0 {
    rows_add_up(polynomial, upper, lower, factor, point, count - 1)
  }
}

// One step of the table: `next` is `pivot * upper - above * x * lower`.
spec data Step { upper: Row, lower: Row, next: Row, pivot: Int, above: Int }

spec fn Step.holds_for(self, power: Int) -> Bool {
  @next.term(power) == @pivot * @upper.term(power) - @above * @lower.term(power - 1)
}

proof fn step_at_point(step: Step, point: ComplexFraction, count: Int) {
  require count >= 0, every power in 0..=count { step.holds_for(power) }
  claim row_value(step.next, point, count + 1)
    == row_value(step.upper, point, count + 1)
      .scaled(step.pivot)
      .plus(point.top.times(row_value(step.lower, point, count)).scaled(-step.above))

  if count > 0 {
    step_at_point(step, point, count - 1)
    step_at_next_term(
      step,
      point,
      row_value(step.upper, point, count),
      row_value(step.lower, point, count - 1),
      row_value(step.next, point, count),
      point.top.power(count - 1),
      count,
    )
  }
}

proof fn step_at_next_term(
  step: Step,
  point: ComplexFraction,
  upper: Complex,
  lower: Complex,
  next: Complex,
  raised: Complex,
  power: Int,
) {
  spec higher = point.top.times(raised)

  require step.holds_for(power)
  require next == upper.scaled(step.pivot).plus(point.top.times(lower).scaled(-step.above))

  claim next.scaled(point.bottom).plus(higher.scaled(step.next.term(power)))
    == upper.scaled(point.bottom)
      .plus(higher.scaled(step.upper.term(power)))
      .scaled(step.pivot)
      .plus(
        point.top.times(lower.scaled(point.bottom).plus(raised.scaled(step.lower.term(power - 1))))
          .scaled(-step.above)
      )
}

// The norms of the lower two rows add up to at most this many times those of the upper two.
spec fn Step.growth(self, margin: Int) -> Int {
  1 + 2 * @pivot * @pivot + 4 * @above * @above * margin
}

// The margin of the upper two rows, given that of the lower two.
spec fn Step.margin_above(self, margin: Int) -> Int {
  (margin + 2) * @growth(margin) + 2 * @pivot * @pivot
}

proof fn step_keeps_rows_clear(step: Step, count: Int) {
  require count >= 1, step.pivot > 0, step.above > 0
  require every power in 0..count { step.holds_for(power) }
  require step.lower.term(count - 1) == 0, rows_are_clear(step.lower, step.next, count)
  claim rows_are_clear(step.upper, step.lower, count)

  prove every margin: Whole {
    if rows_have_margin(step.lower, step.next, count, margin.value) {
      rows_are_clear(step.upper, step.lower, count)
    }
  } by {
    above = Whole { value: step.margin_above(margin.value) }
    prove every point: ComplexFraction {
      if point.lies(:on_or_right_of_axis) {
        are_clear(
          row_value(step.upper, point, count),
          row_value(step.lower, point, count),
          point,
          unit(point, count),
          above.value,
        )
      }
    } by {
      step_at_point(step, point, count - 1)
      lower = row_value(step.lower, point, count - 1)
      stays_clear(
        step,
        row_value(step.upper, point, count),
        lower,
        row_value(step.next, point, count),
        point,
        unit(point, count),
        margin.value,
      )
    }
  }
}

// The lower row's value is `short * point.bottom`.
proof fn stays_clear(
  step: Step,
  upper: Complex,
  short: Complex,
  next: Complex,
  point: ComplexFraction,
  one: Int,
  margin: Int,
) {
  spec lower = short.scaled(point.bottom)

  require point.lies(:on_or_right_of_axis), step.pivot > 0, step.above > 0, margin > 0
  require next == upper.scaled(step.pivot).plus(point.top.times(short).scaled(-step.above))
  require are_clear(lower, next, point, one, margin)

  claim are_clear(upper, lower, point, one, step.margin_above(margin))

  prove step.pivot * upper.dot(lower)
    == lower.dot(next) + step.above * point.top.real * point.bottom * short.norm()

  // So the upper two rows don't point against each other. The rest is about their sizes.
  prove upper.dot(lower) >= 0
  shifted = point.top.times(short)
  norms_of_a_difference(upper, step.pivot, shifted, step.above, next)
  norms = Norms {
    upper: upper.norm(),
    lower: lower.norm(),
    next: next.norm(),
    shifted: shifted.norm(),
    top: point.top.norm(),
    bottom: point.bottom * point.bottom,
  }

  lower_rows_are_bounded(step, norms, margin)
  margin_carries_up(step, norms, one, margin)
}

proof fn norms_of_a_difference(a: Complex, p: Int, b: Complex, q: Int, c: Complex) {
  require c == a.scaled(p).plus(b.scaled(-q))
  claim c.norm() <= 2 * p * p * a.norm() + 2 * q * q * b.norm()
  claim q * q * b.norm() <= 2 * p * p * a.norm() + 2 * c.norm()

  norm_of_a_sum(a.scaled(p), b.scaled(-q))
  norm_of_a_sum(a.scaled(p), c.scaled(-1))
  prove a.scaled(p).plus(c.scaled(-1)).norm() == q * q * b.norm()
}

// The norms of three rows at a point, of x times the lower one, and of the point's own two parts.
spec data Norms { upper: Int, lower: Int, next: Int, shifted: Int, top: Int, bottom: Int }
  where upper >= 0 and lower >= 0 and next >= 0 and shifted >= 0 and top >= 0 and bottom > 0

proof fn lower_rows_are_bounded(step: Step, norms: Norms, margin: Int) {
  spec (upper, lower, next) = (norms.upper, norms.lower, norms.next)
  spec (shifted, top, bottom) = (norms.shifted, norms.top, norms.bottom)

  require margin > 0, bottom * shifted == top * lower
  require next <= 2 * step.pivot * step.pivot * upper + 2 * step.above * step.above * shifted
  require top * next <= margin * bottom * (lower + next)

  claim lower + next <= step.growth(margin) * (upper + lower)

  if top >= 2 * margin * bottom {
    // Far from the origin, the next row is the smaller.
    scale_both(2 * margin * bottom, top, next)
  } else {
    // Near it, multiplying by x can't add much.
    scale_both(top, 2 * margin * bottom, lower)
    prove shifted <= 2 * margin * lower
  }
}

proof fn margin_carries_up(step: Step, norms: Norms, one: Int, margin: Int) {
  spec (upper, lower, next) = (norms.upper, norms.lower, norms.next)
  spec (shifted, top, bottom) = (norms.shifted, norms.top, norms.bottom)

  require margin > 0, step.above > 0, bottom * shifted == top * lower
  require step.above * step.above * shifted <= 2 * step.pivot * step.pivot * upper + 2 * next
  require lower + next <= step.growth(margin) * (upper + lower), margin * (lower + next) >= one

  claim step.margin_above(margin) * (upper + lower) >= one
  claim top * lower <= step.margin_above(margin) * bottom * (upper + lower)

  bound = step.growth(margin) * (upper + lower)
  scale_both(0, bound, 2)
  scale_both(shifted, step.margin_above(margin) * (upper + lower), bottom)
}

proof fn last_rows_are_clear(upper: Row, lower: Row, count: Int) {
  require count >= 1, upper.term(0) > 0, is_row(upper, 0), is_row(lower, -1)
  claim rows_are_clear(upper, lower, count)

  prove every point: ComplexFraction {
    if point.lies(:on_or_right_of_axis) {
      are_clear(
        row_value(upper, point, count),
        row_value(lower, point, count),
        point,
        unit(point, count),
        1,
      )
    }
  } by {
    constant_at_point(upper, point, count)
    constant_at_point(lower, point, count)
  }
}

proof fn constant_at_point(row: Row, point: ComplexFraction, count: Int) {
  require count >= 1, every power in 1..count { row.term(power) == 0 }
  claim row_value(row, point, count)
    == Complex { real: row.term(0) * point.bottom.power(count - 1), imaginary: 0 }

  if count > 1 { constant_at_point(row, point, count - 1) }
}
