// Polynomials with whole-number coefficients. The rest of the package does its heavy work on these,
// since they need no gcd after each step, as fractions do.
import big { Integer }
import ./fraction { Fraction, lowest_terms }
import ./integers { exact_quotient, gcd, is_one }

// The coefficient of x^i is at index i. The last isn't 0, so `==` compares values.
pub type IntPolynomial { pub readonly coefficients: List<Integer> }

pub IntPolynomial is Equal

pub fn IntPolynomial.new(take coefficients: List<Integer>) -> IntPolynomial {
  while coefficients.last() is some(last) and last.is_zero() { _ = coefficients.pop() }
  IntPolynomial { coefficients }
}

pub fn IntPolynomial.constant(take value: Integer) -> IntPolynomial { IntPolynomial.new([value]) }

pub fn IntPolynomial.zero() -> IntPolynomial { IntPolynomial { coefficients: [] } }

pub fn IntPolynomial.one() -> IntPolynomial { IntPolynomial.constant(Integer.from_int(1)) }

pub fn IntPolynomial.is_zero(self) -> Bool { @coefficients.is_empty() }

pub fn IntPolynomial.is_constant(self) -> Bool { @coefficients.size <= 1 }

// The zero polynomial's degree is -1.
pub fn IntPolynomial.degree(self) -> Int { @coefficients.size - 1 }

pub fn IntPolynomial.coefficient(self, power: Size) -> Integer {
  if power < @coefficients.size { @coefficients[power] } else { Integer.from_int(0) }
}

// Returns the coefficient of the highest power, which is 0 only for the zero polynomial.
pub fn IntPolynomial.leading(self) -> Integer {
  if @is_zero() { Integer.from_int(0) } else { @coefficients[@degree()] }
}

fn zeros(count: Size) -> List<Integer> { List.filled(count, Integer.from_int(0)) }

// Adds `factor * x^shift * terms` to `total`.
fn add_multiple(edit total: List<Integer>, terms: [Integer], factor: Integer, shift: Size) {
  require shift + terms.size <= total.size

  if factor.is_zero() { return }
  for power, term in terms {
    if not term.is_zero() {
      total[shift + power] = total[shift + power].add(term.mul(factor))
    }
  }
}

// Returns this polynomial plus `factor * x^shift * other`.
pub fn IntPolynomial.add_multiple(
  self,
  other: IntPolynomial,
  factor: Integer,
  shift: Size = 0,
) -> IntPolynomial {
  var total = copy @coefficients
  total.grow_to(shift + other.coefficients.size, Integer.from_int(0))
  add_multiple(edit total, other.coefficients, factor, shift)
  IntPolynomial.new(total)
}

pub fn IntPolynomial.add(self, other: IntPolynomial) -> IntPolynomial {
  @add_multiple(other, Integer.from_int(1))
}

pub fn IntPolynomial.sub(self, other: IntPolynomial) -> IntPolynomial {
  @add_multiple(other, Integer.from_int(-1))
}

pub fn IntPolynomial.scale(self, factor: Integer) -> IntPolynomial {
  IntPolynomial.new(@coefficients.map(coefficient => coefficient.mul(factor)))
}

pub fn IntPolynomial.neg(self) -> IntPolynomial { @scale(Integer.from_int(-1)) }

pub fn IntPolynomial.mul(self, other: IntPolynomial) -> IntPolynomial {
  var product = zeros(@coefficients.size + other.coefficients.size)
  for power, coefficient in @coefficients {
    add_multiple(edit product, other.coefficients, coefficient, power)
  }

  IntPolynomial.new(product)
}

pub fn IntPolynomial.pow(self, exponent: Size) -> IntPolynomial {
  var total = IntPolynomial.one(), square = self, left = exponent
  while left > 0 {
    if left % 2 == 1 { total = total.mul(square) }
    left /= 2
    if left > 0 { square = square.mul(square) }
  }

  total
}

pub fn IntPolynomial.derivative(self) -> IntPolynomial {
  if @is_zero() { return self }
  IntPolynomial.new(List.filled_by(@degree(), power => @coefficients[power + 1].mul_int(power + 1)))
}

// Returns the gcd of `number` and all the coefficients.
pub fn IntPolynomial.common_divisor(self, number: Integer) -> Integer {
  var common = number.abs()
  for coefficient in @coefficients {
    if is_one(common) { break }
    common = gcd(common, coefficient)
  }

  common
}

// Returns the gcd of the coefficients, with the sign of the leading one.
pub fn IntPolynomial.content(self) -> Integer {
  @common_divisor(@leading()).mul_int(@leading().sign())
}

// Divides by a number that the caller knows to be a factor of every coefficient.
pub fn IntPolynomial.unscale(self, factor: Integer) -> IntPolynomial {
  if is_one(factor) { return self }
  IntPolynomial.new(@coefficients.map(coefficient => exact_quotient(coefficient, factor)))
}

// Returns the smallest multiple that has whole coefficients and a positive leading one.
pub fn IntPolynomial.primitive(self) -> IntPolynomial { @unscale(@content()) }

pub data Division { quotient: IntPolynomial, remainder: IntPolynomial }

// Long division, which stops early at a coefficient that the divisor's leading one doesn't divide.
// If it doesn't stop early, the remainder has a lower degree than the divisor.
pub fn IntPolynomial.div_rem(self, divisor: IntPolynomial) -> Division {
  require not divisor.is_zero()

  leading = divisor.leading()
  var remainder = copy @coefficients
  var quotient = zeros(max(0, @degree() - divisor.degree() + 1))
  for power in reverse 0..quotient.size {
    step = remainder[power + divisor.degree()].div_rem_truncated(leading)
      else panic("a leading coefficient is never zero")
    if not step.remainder.is_zero() { break }
    add_multiple(edit remainder, divisor.coefficients, step.quotient.neg(), power)
    quotient[power] = step.quotient
  }

  Division { quotient: IntPolynomial.new(quotient), remainder: IntPolynomial.new(remainder) }
}

// Returns the quotient, or none unless it's a polynomial with whole coefficients.
pub fn IntPolynomial.checked_div(self, divisor: IntPolynomial) -> IntPolynomial? {
  require not divisor.is_zero()

  Division { quotient, remainder } = @div_rem(divisor)
  if remainder.is_zero() { quotient } else { none }
}

pub fn IntPolynomial.evaluate(self, point: Fraction) -> Fraction {
  // Horner's rule, in whole numbers: the value so far is `total / scale`.
  var total = Integer.from_int(0), scale = Integer.from_int(1)
  for coefficient in reverse @coefficients {
    scale = scale.mul(point.denominator)
    total = total.mul(point.numerator).add(coefficient.mul(scale))
  }

  lowest_terms(total, scale)
}

// Puts `top / bottom` in place of x, and multiplies by `bottom^degree` to clear the denominators.
pub fn IntPolynomial.substitute(
  self,
  top: IntPolynomial,
  bottom: IntPolynomial,
  degree: Size,
) -> IntPolynomial {
  require @degree() <= degree

  var total = IntPolynomial.constant(@coefficient(degree)), scale = IntPolynomial.one()
  for power in reverse 0..degree {
    scale = scale.mul(bottom)
    total = total.mul(top).add_multiple(scale, @coefficient(power))
  }

  total
}
