// Writes one polynomial over another in rising powers of a third, much as a number is written in a
// base. If the base is x, this is the quotient's power series.
part expansion_proof

import big { Integer }
import ./formal
import ./int_polynomial { IntPolynomial }
import ./polynomial {
  Polynomial, divide, divide_by_factor, divisor_of, from_whole, inverse_modulo, over_powers_of,
  whole_of,
}
import ./rational { Rational, whole_number }

// With n digits, `numerator / denominator` is
//
//     digits[0] + digits[1] * base + ... + (rest / denominator) * base^n
//
// Each digit has a lower degree than the base.
pub data Expansion { digits: List<Polynomial>, rest: Polynomial }

pub spec data Quotient { numerator: Polynomial, denominator: IntPolynomial }

// True if that equation holds at x, once it's multiplied by the denominator. `rest` and `base` are
// the values there.
pub spec fn Quotient.is_sum(self, digits: [Polynomial], rest: Rational, base: Int, x: Int) -> Bool {
  digits_at(digits, base, x)
    .times(whole_number(@denominator.at(x)))
    .plus(rest.times(whole_number(base.power(digits.size))))
    .equals(@numerator.at(x))
}

pub spec fn digits_at(digits: [Polynomial], base: Int, x: Int) -> Rational {
  claim result.is_defined()

  last = digits.last() else return whole_number(0)
  lower = digits[..digits.size - 1]
  digits_at(lower, base, x).plus(last.at(x).times(whole_number(base.power(lower.size))))
}

// Returns the lowest `count` digits. The denominator and the base must have no common factor.
pub fn expand(
  numerator: Polynomial,
  denominator: IntPolynomial,
  base: IntPolynomial,
  count: Size,
) -> Expansion {
  spec goal = Quotient { numerator, denominator }

  claim result.digits.size == count
  claim every x: Int { goal.is_sum(result.digits, result.rest.at(x), base.at(x), x) }

  if base.is_variable() { return power_series(numerator, denominator, count) }

  modulus = from_whole(base)
  inverse = inverse_modulo(from_whole(denominator), modulus)
  var digits = List<Polynomial>(), rest = numerator
  for at in 0..count {
    invariant digits.size == at and every x: Int { goal.is_sum(digits, rest.at(x), base.at(x), x) }

    // Taking away this multiple of the denominator leaves a multiple of the base.
    digit = divide(divide(rest, modulus).1.mul(inverse), modulus).1
    next = rest_after(rest, digit, denominator, modulus)
    prove every x: Int { goal.is_sum(digits + [digit], next.at(x), base.at(x), x) } by {
      digit_is_taken(goal, digits, digit, rest.at(x), next.at(x), base.at(x), x)
    }

    digits.push(digit)
    rest = next
  }

  Expansion { digits, rest }
}

// Returns `(rest - digit * denominator) / base`.
fn rest_after(
  rest: Polynomial,
  digit: Polynomial,
  denominator: IntPolynomial,
  base: Polynomial,
) -> Polynomial {
  claim every x: Int {
    result.at(x)
      .times(base.at(x))
      .equals(rest.at(x).minus(digit.at(x).times(whole_number(denominator.at(x)))))
  }

  product = digit.mul(from_whole(denominator))
  difference = rest.sub(product)
  prove every x: Int {
    difference.at(x).equals(rest.at(x).minus(digit.at(x).times(whole_number(denominator.at(x)))))
  } by {
    exact = digit.at(x).times(whole_number(denominator.at(x)))
    rational.plus_keeps_equality(rest.at(x), rest.at(x), product.at(x).negated(), exact.negated())
  }

  divide_by_factor(difference, base)
}

// In powers of x, a digit depends only on the lowest coefficient that's left. So the numerator,
// which may be thousands of a filter's taps, is read one tap at a time.
fn power_series(numerator: Polynomial, denominator: IntPolynomial, count: Size) -> Expansion {
  spec goal = Quotient { numerator, denominator }

  claim result.digits.size == count
  claim every x: Int { goal.is_sum(result.digits, result.rest.at(x), x, x) }

  // The rest is `carry` plus the taps that haven't been read, over `divisor`.
  (taps, divisor) = (whole_of(numerator), divisor_of(numerator))
  var digits = List<Polynomial>(), carry = Polynomial.from_ints([])
  proof nothing_is_carried(goal, carry)
  for at in 0..count {
    invariant digits.size == at and goal.is_carried(digits, carry)

    (digit, next) = take_lowest(carry, taps.coefficient(at), divisor, denominator)
    proof tap_is_read(goal, digits, carry, digit, next)
    digits.push(digit)
    carry = next
  }

  whole = whole_of(carry).add_multiple(taps.shifted_down(count), divisor_of(carry))
  rest = polynomial.over(whole, divisor_of(carry).mul(divisor))
  proof carry_becomes_rest(goal, digits, carry, rest)
  Expansion { digits, rest }
}

// Returns the digit and the next carry. The digit is the number that makes
// `carry + tap - divisor * digit * denominator` a multiple of x, and the next carry is that over x.
fn take_lowest(
  carry: Polynomial,
  tap: Integer,
  divisor: Integer,
  denominator: IntPolynomial,
) -> (Polynomial, Polynomial) {
  spec step = Step { carry, tap: tap.value(), divisor: divisor.value(), denominator }

  proved require divisor.value() > 0
  claim every x: Int { step.gives(result.0, result.1, x) }

  lowest = denominator.coefficient(0)
  low = whole_of(carry).add_multiple(IntPolynomial.constant(tap), divisor_of(carry))
  (top, bottom) = (low.coefficient(0), divisor_of(carry).mul(lowest))
  left = low.scale(lowest).add_multiple(denominator, top.neg())
  shifted = left.shifted_down(1)

  // Each carry's divisor is longer than the last, but they all have only the primes of `lowest`.
  digit = over_powers_of(lowest.mul(divisor), IntPolynomial.constant(top), bottom.mul(divisor))
  next = over_powers_of(lowest, shifted, bottom)
  prove left.has_no_term_below(1)
  proof lowest_is_taken(step, low, shifted, digit, next)
  (digit, next)
}
