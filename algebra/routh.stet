// Routh's test.
part routh_proof

import big { Integer }
import ./complex { Complex, norm_of_a_sum }
import ./estimates { Attempt, Row, settle }
import ./factors { common_factor }
import ./formal { Whole }
import ./int_polynomial { IntPolynomial }
import ./integers { scale_both }
import ./stability { ComplexFraction, has_margin, has_no_unstable_root, scaled_value, unit }

// Returns true if every root has a negative real part.
pub fn is_stable(polynomial: IntPolynomial) -> Bool {
  claim if result { has_no_unstable_root(polynomial) }

  if polynomial.is_zero() { return false }
  settle(
    polynomial.degree(),
    bits => try_table(polynomial, bits),
    () => has_opposite_roots(polynomial),
  )
}

// Returns true if some root's negative is a root too. They can't then both be on the left. This
// finds any root on the axis.
fn has_opposite_roots(polynomial: IntPolynomial) -> Bool {
  degree = polynomial.degree()
  common =
    common_factor(every_other_term(polynomial, degree), every_other_term(polynomial, degree - 1))
  not common.factor.is_constant()
}

// Each row of Routh's table is kept as a polynomial with every other power. The roots are all on
// the left exactly when each row leads with a positive number. So a zero there settles the
// question, and needs none of the usual repairs, which only serve to count the other roots.
fn try_table(polynomial: IntPolynomial, bits: Size) -> Attempt {
  require not polynomial.is_zero()
  claim if result is :settled(true) { has_no_unstable_root(polynomial) }

  positive = polynomial.scale(Integer.from_int(polynomial.leading().sign()))
  degree = polynomial.degree()

  // A row's entries can differ in size by any amount, so each of them has to keep its bits.
  var upper = Row.of(every_other_term(positive, degree)).rounded(bits, degree + 1)
  var lower = Row.of(every_other_term(positive, degree - 1)).rounded(bits, degree)
  spec count = polynomial.coefficients.size
  prove if rows_are_clear(upper, lower, count) { has_no_unstable_root(polynomial) } by {
    first_rows_decide(polynomial, upper, lower, polynomial.leading().sign())
  }

  for power in reverse 0..degree {
    invariant is_row(upper, power) and is_row(lower, power - 1) and upper.term(power) > 0

    // The question passes down the table, until the last rows answer it.
    invariant if rows_are_clear(upper, lower, count) { has_no_unstable_root(polynomial) }

    is_positive = lower.is_positive(power) else return :unsure(degree - 1 - power)
    if not is_positive { return :settled(false) }
    next = upper.eliminated(power + 1, lower, 1).rounded(bits, power)
    spec step = Step { upper, lower, next, pivot: lower.term(power), above: upper.term(power + 1) }
    prove if rows_are_clear(lower, next, count) { rows_are_clear(upper, lower, count) } by {
      step_keeps_rows_clear(step, count)
    }

    upper = lower
    lower = next
  }

  proof last_rows_are_clear(upper, lower, count)
  :settled(true)
}

// Keeps the powers `highest`, `highest - 2` and so on.
fn every_other_term(polynomial: IntPolynomial, highest: Int) -> IntPolynomial {
  claim every power: Int {
    result.term(power) == if (highest - power) % 2 == 0 { polynomial.term(power) } else { 0 }
  }

  IntPolynomial.new(List.filled_by(polynomial.coefficients.size, power => {
    if (highest - power) % 2 == 0 { polynomial.coefficients[power] } else { Integer.from_int(0) }
  }))
}
