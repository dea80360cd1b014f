// Why Routh's test never passes a polynomial that has a root on or right of the imaginary axis.
//
// At such a root the first two rows add up to zero, so as complex numbers they point against each
// other, or are both zero. Each step with a positive pivot keeps that so. But the last two rows are
// a positive number and zero.
part of routh

spec data Complex { real: Int, imaginary: Int }

spec fn Complex.is_zero(self) -> Bool { @real == 0 and @imaginary == 0 }

spec fn Complex.plus(self, other: Complex) -> Complex {
  Complex { real: @real + other.real, imaginary: @imaginary + other.imaginary }
}

spec fn Complex.scaled(self, factor: Int) -> Complex {
  Complex { real: @real * factor, imaginary: @imaginary * factor }
}

spec fn Complex.times(self, other: Complex) -> Complex {
  Complex {
    real: @real * other.real - @imaginary * other.imaginary,
    imaginary: @real * other.imaginary + @imaginary * other.real,
  }
}

spec fn Complex.power(self, exponent: Int) -> Complex {
  if exponent <= 0 { Complex { real: 1, imaginary: 0 } } else { @times(@power(exponent - 1)) }
}

spec fn Complex.dot(self, other: Complex) -> Int {
  @real * other.real + @imaginary * other.imaginary
}

// The number `top / bottom`, whose real part isn't negative.
spec data UnstablePoint { top: Complex, bottom: Int } where top.real >= 0 and bottom > 0

// The sum of the lowest `count` terms at the point, times `point.bottom^(count - 1)`.
spec fn scaled_value(row: IntPolynomial, point: UnstablePoint, count: Int) -> Complex {
  if count <= 0 { return Complex { real: 0, imaginary: 0 } }
  last = point.top.power(count - 1).scaled(row.term(count - 1))
  scaled_value(row, point, count - 1).scaled(point.bottom).plus(last)
}

spec fn is_root(polynomial: IntPolynomial, point: UnstablePoint) -> Bool {
  scaled_value(polynomial, point, polynomial.coefficients.size).is_zero()
}

pub spec fn has_no_unstable_root(polynomial: IntPolynomial) -> Bool {
  every point: UnstablePoint { not is_root(polynomial, point) }
}

spec fn are_opposed(a: Complex, b: Complex) -> Bool {
  a.dot(b) < 0 or (a.is_zero() and b.is_zero())
}

// `degree` is that of the upper row.
spec fn rows_are_opposed(
  upper: IntPolynomial,
  lower: IntPolynomial,
  degree: Int,
  point: UnstablePoint,
) -> Bool {
  are_opposed(scaled_value(upper, point, degree + 1), scaled_value(lower, point, degree))
}

// A row has only the powers `degree`, `degree - 2` and so on.
spec fn is_row(row: IntPolynomial, degree: Int) -> Bool {
  every power: Int {
    if power > degree or (degree - power) % 2 != 0 { row.term(power) == 0 }
  }
}

proof fn first_rows_are_opposed(
  polynomial: IntPolynomial,
  upper: IntPolynomial,
  lower: IntPolynomial,
  factor: Int,
  point: UnstablePoint,
) {
  require not polynomial.is_zero(), is_root(polynomial, point), factor != 0
  require lower.term(polynomial.degree()) == 0
  require every power in 0..polynomial.coefficients.size {
    polynomial.term(power) == factor * (upper.term(power) + lower.term(power))
  }

  claim rows_are_opposed(upper, lower, polynomial.degree(), point)

  degree = polynomial.degree()
  rows_add_up(polynomial, upper, lower, factor, point, degree + 1)
  opposites(
    scaled_value(upper, point, degree + 1),
    scaled_value(lower, point, degree),
    point.bottom,
    factor,
  )
}

proof fn opposites(a: Complex, b: Complex, weight: Int, factor: Int) {
  require weight > 0, factor != 0, a.plus(b.scaled(weight)).scaled(factor).is_zero()
  claim are_opposed(a, b)

  prove a.plus(b.scaled(weight)).is_zero()
}

proof fn rows_add_up(
  polynomial: IntPolynomial,
  upper: IntPolynomial,
  lower: IntPolynomial,
  factor: Int,
  point: UnstablePoint,
  count: Int,
) {
  require every power in 0..count {
    polynomial.term(power) == factor * (upper.term(power) + lower.term(power))
  }

  claim scaled_value(polynomial, point, count)
    == scaled_value(upper, point, count).plus(scaled_value(lower, point, count)).scaled(factor)

  if count > 0 {
    rows_add_up(polynomial, upper, lower, factor, point, count - 1)
    prove polynomial.term(count - 1) == factor * (upper.term(count - 1) + lower.term(count - 1))
  }
}

// One step of the table: `divisor * next` is `pivot * upper - above * x * lower`.
spec data Step {
  upper: IntPolynomial,
  lower: IntPolynomial,
  next: IntPolynomial,
  pivot: Int,
  above: Int,
  divisor: Int,
}

spec fn Step.holds_for(self, power: Int) -> Bool {
  @divisor * @next.term(power) == @pivot * @upper.term(power) - @above * @lower.term(power - 1)
}

proof fn step_at_point(step: Step, point: UnstablePoint, count: Int) {
  require count >= 0, every power in 0..=count { step.holds_for(power) }
  claim scaled_value(step.next, point, count + 1).scaled(step.divisor)
    == scaled_value(step.upper, point, count + 1)
      .scaled(step.pivot)
      .plus(point.top.times(scaled_value(step.lower, point, count)).scaled(-step.above))

  prove step.holds_for(count)

  if count > 0 { step_at_point(step, point, count - 1) }
}

proof fn step_keeps_rows_opposed(step: Step, degree: Int, point: UnstablePoint) {
  require degree >= 1, step.pivot > 0, step.above > 0, step.divisor > 0
  require every power in 0..=degree { step.holds_for(power) }
  require step.next.term(degree) == 0, step.next.term(degree - 1) == 0
  require rows_are_opposed(step.upper, step.lower, degree, point)
  claim rows_are_opposed(step.lower, step.next, degree - 1, point)

  step_at_point(step, point, degree)
  upper = scaled_value(step.upper, point, degree + 1)
  lower = scaled_value(step.lower, point, degree)
  next = scaled_value(step.next, point, degree - 1)
  prove scaled_value(step.next, point, degree) == next.scaled(point.bottom)
  prove scaled_value(step.next, point, degree + 1) == next.scaled(point.bottom).scaled(point.bottom)
  stays_opposed(
    upper,
    lower,
    next,
    point.top,
    step.pivot,
    step.above,
    point.bottom * point.bottom * step.divisor,
  )
}

proof fn stays_opposed(
  upper: Complex,
  lower: Complex,
  next: Complex,
  z: Complex,
  pivot: Int,
  above: Int,
  weight: Int,
) {
  require pivot > 0, above > 0, weight > 0, z.real >= 0, are_opposed(upper, lower)
  require next.scaled(weight) == upper.scaled(pivot).plus(z.times(lower).scaled(-above))
  claim are_opposed(lower, next)

  prove weight * lower.dot(next) == pivot * upper.dot(lower) - above * z.real * lower.dot(lower)
}

proof fn last_rows_are_not_opposed(
  upper: IntPolynomial,
  lower: IntPolynomial,
  point: UnstablePoint,
) {
  require upper.term(0) > 0
  claim not rows_are_opposed(upper, lower, 0, point)
}

// A check on the definitions above: they do find a root of x^2 + n^2, even if n is beyond an Int.
pub proof fn a_root_on_the_axis_is_unstable(polynomial: IntPolynomial, n: Integer) {
  require polynomial.degree() == 2, n.value() > 1 << 64
  require polynomial.term(2) == 1,
    polynomial.term(1) == 0,
    polynomial.term(0) == n.value() * n.value()
  claim not has_no_unstable_root(polynomial)

  point = UnstablePoint { top: Complex { real: 0, imaginary: n.value() }, bottom: 1 }
  prove point.top.power(2) == point.top.times(point.top)
  prove scaled_value(polynomial, point, 2) == Complex { real: polynomial.term(0), imaginary: 0 }
  prove is_root(polynomial, point)
}
