// What it means for a polynomial to have no root on or outside the unit circle.
part of schur_cohn

// The number `top / bottom`, which is at least 1 from the origin.
spec data OuterPoint { top: Complex, bottom: Int }
  where bottom > 0 and top.norm() >= bottom * bottom

spec fn real(value: Int) -> Complex { Complex { real: value, imaginary: 0 } }

// The value at `top / bottom` times `bottom^degree`, where no term is higher than `degree`.
spec fn value_over(a: Formal, top: Complex, bottom: Int, degree: Int) -> Complex {
  :terms(lowest, rest) = a else return real(0)
  top.times(value_over(rest, top, bottom, degree - 1)).plus(real(lowest * bottom.power(degree)))
}

// As with `has_no_unstable_root`, this says that at the points a + bi with fractions a and b, on or
// outside the circle, the square of the value is never less than some 1 / margin.
pub spec fn has_no_outer_root(polynomial: IntPolynomial) -> Bool {
  opaque

  any margin: Whole { has_outer_margin(polynomial.formal(), margin.value) }
}

spec fn has_outer_margin(a: Formal, margin: Int) -> Bool {
  degree = a.size() - 1
  every z: OuterPoint {
    margin * value_over(a, z.top, z.bottom, degree).norm() >= square(z.bottom.power(degree))
  }
}

spec fn square(n: Int) -> Int { n * n }

// This is a check on the definition of `has_no_outer_root`. It finds the root of any az + b that's
// on or outside the circle, however narrowly.
pub proof fn a_real_outer_root_is_found(polynomial: IntPolynomial) {
  spec (a, b) = (polynomial.term(1), polynomial.term(0))

  require polynomial.degree() == 1, a > 0, b >= a or b <= -a

  claim not has_no_outer_root(polynomial)

  z = OuterPoint { top: real(-b), bottom: a }
  prove polynomial.formal() == :terms(b, :terms(a, :zero))
  prove value_over(polynomial.formal(), z.top, z.bottom, 1) == real(0)
}
