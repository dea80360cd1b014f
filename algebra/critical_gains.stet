// Routh's table again, with a gain that's left unknown. So each entry is a polynomial in the gain.
import ./int_polynomial { IntPolynomial }

// Returns a polynomial in K whose real roots are the only gains at which `bottom + K * top` can
// become stable or stop being so. At each of them it's unstable, or has lost its highest power. The
// polynomial is zero if that's so at every gain.
//
// As K varies, the roots move continuously. So one can only leave the left half of the plane
// through infinity, where the highest coefficient is zero, or across the axis, where the table's
// last entry is. By Orlando's formula, that entry is zero just when a root is zero or two roots add
// up to zero, and then they aren't all on the left.
pub fn critical_gains(bottom: IntPolynomial, top: IntPolynomial) -> IntPolynomial {
  require not bottom.is_zero(), top.degree() <= bottom.degree()

  degree = bottom.degree()
  var upper = first_row(bottom, top, degree), lower = first_row(bottom, top, degree - 1)
  highest = copy upper[0]

  // Cross-multiplying keeps fractions out of the table, but leaves a factor in each row from the
  // fifth on: the entry that led the row three above it. Dividing that out, as Bareiss's method
  // does, keeps the entries short, and keeps its roots out of the last one.
  var divisor = IntPolynomial.one()
  for row in 0..degree {
    if lower[0].is_zero() { return IntPolynomial.zero() }
    next = next_row(upper, lower, divisor)
    if row > 0 { divisor = upper[0] }
    upper = lower
    lower = next
  }

  highest.mul(upper[0])
}

// Returns the coefficients of every other power, from `highest` down.
fn first_row(bottom: IntPolynomial, top: IntPolynomial, highest: Int) -> List<IntPolynomial> {
  List.filled_by((highest + 2) / 2, at => {
    power = highest - 2 * at
    IntPolynomial.new([bottom.coefficient(power), top.coefficient(power)])
  })
}

fn next_row(
  upper: [IntPolynomial],
  lower: [IntPolynomial],
  divisor: IntPolynomial,
) -> List<IntPolynomial> {
  List.filled_by(upper.size - 1, at => {
    var entry = lower[0].mul(upper[at + 1])
    if at + 1 < lower.size { entry = entry.sub(upper[0].mul(lower[at + 1])) }
    entry.checked_div(divisor) else panic("a row of Routh's table divides exactly")
  })
}
