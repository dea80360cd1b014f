// Routh's test, in whole numbers.
part routh_proof

import big { Integer }
import ./complex { Complex, norm_of_a_sum, scale_both }
import ./formal { Whole }
import ./int_polynomial { IntPolynomial }

// Returns true if every root has a negative real part.
//
// Each row of Routh's table is kept as a polynomial with every other power. The roots are all on
// the left exactly when each row leads with a positive number. So a zero there settles the
// question, and needs none of the usual repairs, which only serve to count the other roots.
pub fn is_stable(polynomial: IntPolynomial) -> Bool {
  claim if result { has_no_unstable_root(polynomial) }

  if polynomial.is_zero() { return false }
  positive = polynomial.primitive()
  degree = positive.degree()
  var upper = every_other_term(positive, degree % 2)
  var lower = every_other_term(positive, 1 - degree % 2)

  // A new row is a multiple of the number that led the row three above it, unless that's the top
  // row. Dividing by it keeps the numbers from doubling in length at each step.
  var divisor = Integer.from_int(1)
  spec count = polynomial.coefficients.size
  prove if rows_are_clear(upper, lower, count) { has_no_unstable_root(polynomial) } by {
    first_rows_decide(polynomial, upper, lower, polynomial.content().value())
  }

  for power in reverse 0..degree {
    invariant is_row(upper, power) and is_row(lower, power - 1)
    invariant upper.term(power) > 0 and divisor.value() > 0
    invariant if rows_are_clear(upper, lower, count) { has_no_unstable_root(polynomial) }

    pivot = lower.coefficient(power)
    if pivot.sign() <= 0 { return false }
    above = upper.coefficient(power + 1)
    next = upper.scale(pivot).add_multiple(lower, above.neg(), 1).unscale(divisor)
    spec step = Step {
      upper,
      lower,
      next,
      pivot: pivot.value(),
      above: above.value(),
      divisor: divisor.value(),
    }

    prove every i in 0..count { step.holds_for(i) }
    prove is_row(next, power - 1)
    prove if rows_are_clear(lower, next, count) { rows_are_clear(upper, lower, count) } by {
      step_keeps_rows_clear(step, count)
    }

    if power + 1 < degree { divisor = above }
    upper = lower
    lower = next
  }

  proof last_rows_are_clear(upper, lower, count)
  true
}

// Keeps the even powers if `parity` is 0, and the odd ones if it's 1.
fn every_other_term(polynomial: IntPolynomial, parity: Int) -> IntPolynomial {
  claim every power: Int {
    result.term(power) == if power % 2 == parity { polynomial.term(power) } else { 0 }
  }

  IntPolynomial.new(List.filled_by(polynomial.coefficients.size, power => {
    if power % 2 == parity { polynomial.coefficients[power] } else { Integer.from_int(0) }
  }))
}
