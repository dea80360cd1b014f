// Schur and Cohn's test for sampled filters.
part schur_cohn_proof

import ./complex { Complex, norm_of_a_sum, real }
import ./estimates { Attempt, Row, settle }
import ./factors { common_factor }
import ./formal { Whole }
import ./int_polynomial { IntPolynomial }
import ./integers { scale_both }
import ./stability { ComplexFraction, has_margin, has_no_outer_root, scaled_value, unit }

// Returns true if every root is inside the unit circle.
pub fn is_stable(polynomial: IntPolynomial) -> Bool {
  claim if result { has_no_outer_root(polynomial) }

  if polynomial.is_zero() { return false }
  settle(
    polynomial.degree(),
    bits => try_table(polynomial, bits),
    () => has_reciprocal_roots(polynomial),
  )
}

// Returns true if the product of two roots is 1, or the square of one is. They can't then all be
// inside. This finds any root on the circle.
fn has_reciprocal_roots(polynomial: IntPolynomial) -> Bool {
  backward = IntPolynomial.new(polynomial.coefficients.reversed())
  not common_factor(polynomial, backward).factor.is_constant()
}

// The first row is the polynomial written backward. Each row is the one before, less the multiple
// of its mirror image that cancels its highest power. The roots are all inside exactly when each
// new row starts with a positive number. A delay line's long run of zeros is in every row, and
// costs next to nothing.
fn try_table(polynomial: IntPolynomial, bits: Size) -> Attempt {
  require not polynomial.is_zero()
  claim if result is :settled(true) { has_no_outer_root(polynomial) }

  // Only a row's first entry has to keep its bits. No other's sign is read, and a step depends only
  // on the others' ratios to it, so any that are far smaller can be rounded away.
  var row = Row.of(polynomial).mirrored(polynomial.degree()).rounded(bits, 1)
  prove if is_clear(row, polynomial.degree()) { has_no_outer_root(polynomial) } by {
    first_row_decides(polynomial, row)
  }

  for below in reverse 0..polynomial.degree() {
    // The question passes down the table, until the last row answers it.
    invariant if is_clear(row, below) { has_no_outer_root(polynomial) }

    // A root at 0 leaves nothing to cancel.
    degree = below + 1
    if row.is_surely_zero(degree) {
      proof if is_clear(row, below) {
        step_keeps_row_clear(Step { row, next: row, degree, first: 1, last: 0 })
      }

      continue
    }

    next = row.eliminated(degree, row.mirrored(degree), 0).rounded(bits, 1)
    is_positive = next.is_positive(0) else return :unsure(polynomial.degree() - degree)
    if not is_positive { return :settled(false) }
    proof if is_clear(next, below) {
      step_keeps_row_clear(Step { row, next, degree, first: row.term(0), last: row.term(degree) })
    }

    row = next
  }

  proof last_row_is_clear(row)
  :settled(true)
}
