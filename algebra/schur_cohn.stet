// Schur and Cohn's test for sampled filters, in whole numbers.
part unit_circle_proof

import ./complex { Complex }
import ./formal { Formal, Whole }
import ./int_polynomial { IntPolynomial }

// Returns true if every root is inside the unit circle.
//
// The first row is the polynomial written backward, so a root at 0 just makes it shorter. Each row
// is the one before, less the multiple of its mirror image that cancels its highest power. The
// roots are all inside exactly when each row starts with a positive number. A delay line's long run
// of zeros is in every row, and costs next to nothing.
pub fn is_stable(polynomial: IntPolynomial) -> Bool {
  claim if result { has_no_outer_root(polynomial) }

  if polynomial.is_zero() { return false }
  var row = mirrored(polynomial.primitive())
  while row.degree() > 0 {
    next = row.scale(row.coefficient(0)).add_multiple(mirrored(row), row.leading().neg())
    if next.coefficient(0).sign() <= 0 { return false }
    row = next.primitive()
  }

  true
}

fn mirrored(polynomial: IntPolynomial) -> IntPolynomial {
  IntPolynomial.new(polynomial.coefficients.reversed())
}
