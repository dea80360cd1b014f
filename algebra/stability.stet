// What "stable" means in every claim, in s and in z. Nothing here is ever run, and it shares
// nothing with routh.stet and schur_cohn.stet, which are proved against it.
part stability_proof

import big { Integer }
import ./complex { Complex, real }
import ./formal { Whole }
import ./int_polynomial { IntPolynomial }

// What `is_stable` promises, in s.
pub spec fn has_no_unstable_root(polynomial: IntPolynomial) -> Bool {
  opaque

  any margin: Whole { has_margin(polynomial, :on_or_right_of_axis, margin.value) }
}

// What `is_stable_sampled` promises, in z.
pub spec fn has_no_outer_root(polynomial: IntPolynomial) -> Bool {
  opaque

  any margin: Whole { has_margin(polynomial, :on_or_outside_circle, margin.value) }
}

// The number `top / bottom`, which can be any a + bi where a and b are fractions.
pub spec data ComplexFraction { top: Complex, bottom: Int } where bottom > 0

// Where a stable polynomial has no root.
pub spec type Region = on_or_right_of_axis | on_or_outside_circle

pub spec fn ComplexFraction.lies(self, region: Region) -> Bool {
  match region {
    :on_or_right_of_axis => @top.real >= 0
    :on_or_outside_circle => @top.norm() >= @bottom * @bottom
  }
}

// A proof has no irrational numbers, so this says that at every complex fraction in the region, the
// square of the value's size is at least 1 / margin. That rules out irrational roots there too,
// since such points come as near to one as you like.
pub spec fn has_margin(polynomial: IntPolynomial, region: Region, margin: Int) -> Bool {
  count = polynomial.coefficients.size
  every point: ComplexFraction {
    if point.lies(region) {
      margin * scaled_value(polynomial, point, count).norm() >= unit(point, count)
    }
  }
}

// The sum of the lowest `count` terms at the point, times `point.bottom^(count - 1)`.
pub spec fn scaled_value(polynomial: IntPolynomial, point: ComplexFraction, count: Int) -> Complex {
  if count <= 0 { return real(0) }
  last = point.top.power(count - 1).scaled(polynomial.term(count - 1))
  scaled_value(polynomial, point, count - 1).scaled(point.bottom).plus(last)
}

// The norm that `scaled_value` gives a value of 1.
pub spec fn unit(point: ComplexFraction, count: Int) -> Int {
  claim result > 0

  point.bottom.power(count - 1) * point.bottom.power(count - 1)
}
