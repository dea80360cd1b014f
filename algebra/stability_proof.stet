// Checks on the two definitions, which show that they don't pass a root that they should find.
part of stability

// `has_no_unstable_root` finds a root of x^2 + n^2, even if n is beyond an Int.
pub proof fn a_root_on_the_axis_is_unstable(polynomial: IntPolynomial, n: Integer) {
  require polynomial.degree() == 2, n.value() > 1 << 64
  require polynomial.term(2) == 1,
    polynomial.term(1) == 0,
    polynomial.term(0) == n.value() * n.value()
  claim not has_no_unstable_root(polynomial)

  point = ComplexFraction { top: Complex { real: 0, imaginary: n.value() }, bottom: 1 }
  prove scaled_value(polynomial, point, 3).norm() == 0
}

// It also finds ±i√2, which aren't among the points, as roots of x^2 + 2.
pub proof fn an_irrational_root_on_the_axis_is_unstable(polynomial: IntPolynomial) {
  require polynomial.degree() == 2
  require polynomial.term(2) == 1, polynomial.term(1) == 0, polynomial.term(0) == 2
  claim not has_no_unstable_root(polynomial)

  prove every margin: Whole {
    not has_margin(polynomial, :on_or_right_of_axis, margin.value)
  } by {
    nearer_points_break_the_margin(polynomial, margin.value, 3, 2)
  }
}

// `top / bottom` is one of the fractions 3/2, 17/12, 99/70 and so on, which approach √2.
proof fn nearer_points_break_the_margin(
  polynomial: IntPolynomial,
  margin: Int,
  top: Int,
  bottom: Int,
) {
  decreases max(0, margin + 1 - bottom)
  require polynomial.degree() == 2
  require polynomial.term(2) == 1, polynomial.term(1) == 0, polynomial.term(0) == 2
  require top > 0, bottom > 0, top * top - 2 * bottom * bottom == 1
  claim not has_margin(polynomial, :on_or_right_of_axis, margin)

  if bottom <= margin {
    nearer_points_break_the_margin(polynomial, margin, 3 * top + 4 * bottom, 2 * top + 3 * bottom)
  } else {
    point = ComplexFraction { top: Complex { real: 0, imaginary: top }, bottom }
    prove point.top.power(2) == point.top.times(point.top)
    prove scaled_value(polynomial, point, 2) == Complex { real: 2 * bottom, imaginary: 0 }
  }
}

// `has_no_outer_root` finds the root of any az + b that's on or outside the circle, however
// narrowly.
pub proof fn a_real_outer_root_is_found(polynomial: IntPolynomial) {
  spec (a, b) = (polynomial.term(1), polynomial.term(0))

  require polynomial.degree() == 1, a > 0, b >= a or b <= -a

  claim not has_no_outer_root(polynomial)

  point = ComplexFraction { top: real(-b), bottom: a }
  prove point.lies(:on_or_outside_circle) and scaled_value(polynomial, point, 2) == real(0)
}
