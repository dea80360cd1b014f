// Routh's test, in whole numbers.
import big { Integer }
import ./int_polynomial { IntPolynomial }

// Returns true if every root has a negative real part.
//
// Each row of Routh's table is kept as a polynomial with every other power. The roots are all on
// the left exactly when each row leads with a positive number. So a zero there settles the
// question, and needs none of the usual repairs, which only serve to count the other roots.
pub fn is_stable(polynomial: IntPolynomial) -> Bool {
  if polynomial.is_zero() { return false }
  positive = polynomial.primitive()
  degree = positive.degree()
  var upper = every_other_term(positive, degree % 2)
  var lower = every_other_term(positive, 1 - degree % 2)

  // A new row is a multiple of the number that led the row three above it, unless that's the top
  // row. Dividing by it keeps the numbers from doubling in length at each step.
  var divisor = Integer.from_int(1)
  for power in reverse 0..degree {
    pivot = lower.coefficient(power)
    if pivot.sign() <= 0 { return false }
    above = upper.coefficient(power + 1)
    next = upper.scale(pivot).add_multiple(lower, above.neg(), 1).unscale(divisor)
    if power + 1 < degree { divisor = above }
    upper = lower
    lower = next
  }

  true
}

// Keeps the even powers if `parity` is 0, and the odd ones if it's 1.
fn every_other_term(polynomial: IntPolynomial, parity: Int) -> IntPolynomial {
  IntPolynomial.new(List.filled_by(polynomial.coefficients.size, power => {
    if power % 2 == parity { polynomial.coefficients[power] } else { Integer.from_int(0) }
  }))
}
