// Arithmetic modulo a prime, where numbers never grow. It only makes guesses, which the caller
// checks by dividing.
import big { Integer }
import ./int_polynomial { IntPolynomial }

// The product of two residues has to fit in an Int.
pub const prime_limit = 1 << 31

// Returns the greatest prime that's less than `limit`, which has to be well above the bases.
pub fn prime_below(limit: Int) -> Int {
  require 100 <= limit <= prime_limit

  var candidate = limit - 1
  while candidate % 2 == 0 or not bases.all(base => is_probable_prime(candidate, base)) {
    candidate -= 1
  }

  candidate
}

// No composite number below 2^32 passes Miller and Rabin's test with all of these.
const bases: List<Int> = [2, 7, 61]

fn is_probable_prime(odd: Int, base: Int) -> Bool {
  twos = (odd - 1).trailing_zeros()
  var value = raised(base, (odd - 1) >> twos, odd)
  if value == 1 { return true }
  for _ in 0..twos {
    if value == odd - 1 { return true }
    value = value * value % odd
  }

  false
}

fn raised(base: Int, exponent: Int, modulus: Int) -> Int {
  var total = 1, square = base, left = exponent
  while left > 0 {
    if left % 2 == 1 { total = total * square % modulus }
    square = square * square % modulus
    left /= 2
  }

  total
}

// By Fermat's little theorem.
pub fn inverse(value: Int, prime: Int) -> Int {
  require 0 < value < prime

  raised(value, prime - 2, prime)
}

// Returns the number from 0 to `prime - 1` that differs from n by a multiple of the prime.
pub fn residue(n: Integer, prime: Int) -> Int {
  division = n.div_rem_floor(Integer.from_int(prime)) else panic("a prime is never zero")
  division.remainder.to_int() else panic("a remainder is less than its divisor")
}

// Returns the gcd modulo the prime, by Euclid's algorithm, scaled so that it leads with `leading`.
// The lowest power comes first. Neither polynomial may be zero, and the prime mustn't divide both.
pub fn polynomial_gcd(a: IntPolynomial, b: IntPolynomial, leading: Int, prime: Int) -> List<Int> {
  // The powers of x are set aside, since Euclid's algorithm would take a pass for each of them.
  (a_power, b_power) = (a.lowest_power(), b.lowest_power())
  var previous = residues(a.shifted_down_view(a_power), prime)
  var current = residues(b.shifted_down_view(b_power), prime)
  while not current.is_empty() {
    keep_remainder(edit previous, current, prime)
    swap(edit previous, edit current)
  }

  scale = leading * inverse(previous[previous.size - 1], prime) % prime
  List.filled(min(a_power, b_power), 0) + previous.map(coefficient => coefficient * scale % prime)
}

fn residues(numbers: [Integer], prime: Int) -> List<Int> {
  var coefficients = numbers.map(coefficient => residue(coefficient, prime))
  drop_leading_zeros(edit coefficients)
  coefficients
}

fn keep_remainder(edit dividend: List<Int>, divisor: [Int], prime: Int) {
  scale = inverse(divisor[divisor.size - 1], prime)
  while dividend.size >= divisor.size {
    shift = dividend.size - divisor.size
    factor = prime - dividend[dividend.size - 1] * scale % prime
    for power, coefficient in divisor {
      dividend[shift + power] = (dividend[shift + power] + factor * coefficient) % prime
    }

    drop_leading_zeros(edit dividend)
  }
}

fn drop_leading_zeros(edit coefficients: List<Int>) {
  while coefficients.last() == 0 { _ = coefficients.pop() }
}
