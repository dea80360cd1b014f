// Why the test for sampled filters never passes a polynomial that has a root on or outside the unit
// circle.
//
// Read a row backward as a polynomial, and forward as its mirror image. At any point on or outside
// the circle, the last row is a number that isn't 0 either way. So the polynomial isn't small, and
// is at least as large as its mirror image. Going back up the table, each step that leaves a
// positive number first keeps that so.
part of schur_cohn

spec fn square(n: Int) -> Int { n * n }

// The same as `scaled_value`, where the coefficients are the exact numbers that a row estimates.
// The lowest is at `from`, and the others follow in the direction of `step`.
spec fn row_value(row: Row, from: Int, step: Int, z: ComplexFraction, degree: Int) -> Complex {
  if degree < 0 { return real(0) }
  higher = row_value(row, from + step, step, z, degree - 1)
  z.top.times(higher).plus(real(row.term(from) * z.bottom.power(degree)))
}

spec fn backward(row: Row, z: ComplexFraction, degree: Int) -> Complex {
  row_value(row, degree, -1, z, degree)
}

spec fn forward(row: Row, z: ComplexFraction, degree: Int) -> Complex {
  row_value(row, 0, 1, z, degree)
}

spec fn is_clear_at(row: Row, degree: Int, margin: Int, z: ComplexFraction) -> Bool {
  norm = backward(row, z, degree).norm()
  forward(row, z, degree).norm() <= norm and margin * norm >= square(z.bottom.power(degree))
}

spec fn row_has_margin(row: Row, degree: Int, margin: Int) -> Bool {
  margin > 0 and every z: ComplexFraction {
    if z.lies(:on_or_outside_circle) { is_clear_at(row, degree, margin, z) }
  }
}

spec fn is_clear(row: Row, degree: Int) -> Bool {
  opaque

  any margin: Whole { row_has_margin(row, degree, margin.value) }
}

proof fn first_row_decides(polynomial: IntPolynomial, row: Row) {
  spec degree = polynomial.degree()

  require degree >= 0, is_clear(row, degree)
  require every power in 0..=degree { row.term(power) == polynomial.term(degree - power) }

  claim has_no_outer_root(polynomial)

  prove every margin: Whole {
    if row_has_margin(row, degree, margin.value) {
      has_margin(polynomial, :on_or_outside_circle, margin.value)
    }
  } by {
    prove every z: ComplexFraction {
      if z.lies(:on_or_outside_circle) {
        margin.value * scaled_value(polynomial, z, degree + 1).norm() >= unit(z, degree + 1)
      }
    } by {
      first_row_value(polynomial, row, z, degree)
    }
  }
}

// Read backward from its end, the first row has the polynomial's terms up to x^last.
proof fn first_row_value(polynomial: IntPolynomial, row: Row, z: ComplexFraction, last: Int) {
  spec degree = polynomial.degree()

  decreases last + 1
  require -1 <= last <= degree
  require every power in 0..=degree { row.term(power) == polynomial.term(degree - power) }

  claim scaled_value(polynomial, z, last + 1) == row_value(row, degree, -1, z, last)

  if last >= 0 {
    first_row_value(polynomial, row, z, last - 1)
    highest_term_is_added(row, degree, -1, z, last)
  }
}

proof fn highest_term_is_added(row: Row, from: Int, step: Int, z: ComplexFraction, degree: Int) {
  decreases degree
  require degree >= 0
  claim row_value(row, from, step, z, degree)
    == row_value(row, from, step, z, degree - 1)
      .scaled(z.bottom)
      .plus(z.top.power(degree).scaled(row.term(from + step * degree)))

  if degree > 0 { highest_term_is_added(row, from + step, step, z, degree - 1) }
}

// One step of the table: `next` is `first` times the row, less `last` times its mirror image.
spec data Step { row: Row, next: Row, degree: Int, first: Int, last: Int }

spec fn Step.holds(self) -> Bool {
  every power in 0..=@degree {
    @next.term(power) == @first * @row.term(power) - @last * @row.term(@degree - power)
  }
}

proof fn step_at_point(step: Step, from: Int, direction: Int, z: ComplexFraction, degree: Int) {
  decreases degree + 1
  require step.holds(), -1 <= degree <= step.degree
  require (direction == 1 and from == step.degree - degree) or (direction == -1 and from == degree)
  claim row_value(step.next, from, direction, z, degree)
    == row_value(step.row, from, direction, z, degree)
      .scaled(step.first)
      .plus(row_value(step.row, step.degree - from, -direction, z, degree).scaled(-step.last))

  if degree >= 0 {
    step_at_point(step, from + direction, direction, z, degree - 1)
  }
}

proof fn step_keeps_row_clear(step: Step) {
  spec degree = step.degree

  require degree >= 1, step.holds(), step.next.term(degree) == 0
  require square(step.first) > square(step.last), is_clear(step.next, degree - 1)

  claim is_clear(step.row, degree)

  prove every margin: Whole {
    if row_has_margin(step.next, degree - 1, margin.value) { is_clear(step.row, degree) }
  } by {
    above = Whole { value: 4 * square(step.first) * margin.value }
    prove every z: ComplexFraction {
      if z.lies(:on_or_outside_circle) { is_clear_at(step.row, degree, above.value, z) }
    } by {
      prove is_clear_at(step.next, degree - 1, margin.value, z)
      step_at_point(step, degree, -1, z, degree)
      step_at_point(step, 0, 1, z, degree)
      highest_term_is_added(step.next, 0, 1, z, degree)
      stays_clear(
        step,
        Values { backward: backward(step.row, z, degree), forward: forward(step.row, z, degree) },
        Values {
          backward: backward(step.next, z, degree - 1),
          forward: forward(step.next, z, degree - 1),
        },
        z,
        z.bottom.power(degree - 1),
        margin.value,
      )
    }
  }
}

// A row's values at a point, read each way.
spec data Values { backward: Complex, forward: Complex }

proof fn stays_clear(
  step: Step,
  row: Values,
  next: Values,
  z: ComplexFraction,
  scale: Int,
  margin: Int,
) {
  spec (a, b) = (step.first, step.last)

  require z.lies(:on_or_outside_circle), square(a) > square(b), margin > 0
  require z.top.times(next.backward) == row.backward.scaled(a).plus(row.forward.scaled(-b))
  require next.forward.scaled(z.bottom) == row.forward.scaled(a).plus(row.backward.scaled(-b))
  require next.forward.norm() <= next.backward.norm(),
    margin * next.backward.norm() >= square(scale)

  claim row.forward.norm() <= row.backward.norm()
  claim 4 * square(a) * margin * row.backward.norm() >= square(z.bottom * scale)

  (large, small) = (z.top.times(next.backward).norm(), next.forward.scaled(z.bottom).norm())
  prove large == z.top.norm() * next.backward.norm()
  prove small == square(z.bottom) * next.forward.norm()
  scale_both(square(z.bottom), z.top.norm(), next.backward.norm())
  scale_both(next.forward.norm(), next.backward.norm(), square(z.bottom))

  // The step multiplies the gap between the two norms by a positive number.
  gap_is_scaled(row.backward, row.forward, a, b)

  difference_is_bounded(row.backward, row.forward, a, b)
  scale_both(square(z.bottom) * next.backward.norm(), 4 * square(a) * row.backward.norm(), margin)
  scale_both(square(scale), margin * next.backward.norm(), square(z.bottom))
}

proof fn gap_is_scaled(p: Complex, q: Complex, a: Int, b: Int) {
  claim p.scaled(a).plus(q.scaled(-b)).norm() - q.scaled(a).plus(p.scaled(-b)).norm()
    == (square(a) - square(b)) * (p.norm() - q.norm())
}

proof fn difference_is_bounded(p: Complex, q: Complex, a: Int, b: Int) {
  require square(a) > square(b), q.norm() <= p.norm()
  claim p.scaled(a).plus(q.scaled(-b)).norm() <= 4 * square(a) * p.norm()

  norm_of_a_sum(p.scaled(a), q.scaled(-b))
  scale_both(square(b), square(a), q.norm())
}

proof fn last_row_is_clear(row: Row) {
  require row.term(0) != 0
  claim is_clear(row, 0)

  margin = Whole { value: 1 }
  prove every z: ComplexFraction {
    if z.lies(:on_or_outside_circle) { is_clear_at(row, 0, margin.value, z) }
  }
}
