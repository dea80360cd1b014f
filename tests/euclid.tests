// Euclid's algorithm, which shares nothing with the way that the package finds a common factor.
import polyratio { Polynomial }
import ./samples { product }

// Returns the greatest common factor, scaled to lead with 1.
pub fn plain_gcd(a: Polynomial, b: Polynomial) -> Polynomial {
  if b.is_zero() { monic(a) } else { plain_gcd(b, monic(a.div_rem(b).1)) }
}

// Scales a polynomial to lead with 1, unless it's zero.
pub fn monic(polynomial: Polynomial) -> Polynomial {
  leading = polynomial.coefficients().first() else return polynomial
  polynomial.div_rem(Polynomial.new([leading])).0
}

test "the gcd has just the roots that are shared" {
  a = product([([2, -2], 2), ([1, 3], 1)])
  expect plain_gcd(a, Polynomial.from_ints([3, 0, -3])) == Polynomial.from_ints([1, -1])
  expect plain_gcd(a, Polynomial.from_ints([3, 0, 3])) == Polynomial.from_ints([1])
}
