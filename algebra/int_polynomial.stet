// Polynomials with whole-number coefficients. The rest of the package does its heavy work on these,
// since they need no gcd after each step, as fractions do.
part int_polynomial_proof

import big { Integer }
import ./formal { Formal, Whole }
import ./fraction { Fraction, lowest_terms }
import ./integers { exact_quotient, gcd, is_one }
import ./point { Point, point_at }
import ./rational { Rational, whole_number }
import ./repeated_roots
import ./sums { term, value_at }

// The coefficient of x^i is at index i. The last isn't 0, so `==` compares values.
pub type IntPolynomial { pub readonly coefficients: List<Integer> }
  claim @coefficients.is_empty() or @term(@coefficients.size - 1) != 0

pub IntPolynomial is Equal

pub spec fn IntPolynomial.term(self, power: Int) -> Int { term(@coefficients, power) }

// The coefficient of the highest power.
pub spec fn IntPolynomial.top_term(self) -> Int { @term(@coefficients.size - 1) }

pub spec fn IntPolynomial.has_no_term_below(self, power: Int) -> Bool {
  every lower in 0..power { @term(lower) == 0 }
}

// Claims compare values at every Int. That's more points than any polynomial has terms, so two
// polynomials that agree there are the same.
pub spec fn IntPolynomial.at(self, x: Int) -> Int { value_at(@coefficients, x) }

pub spec fn IntPolynomial.at_rational(self, x: Rational) -> Rational {
  sums.horner(@coefficients, x, 0)
}

pub spec fn IntPolynomial.at_fraction(self, point: Fraction) -> Rational {
  @at_rational(point.value())
}

pub spec fn IntPolynomial.has_root(self, point: Fraction) -> Bool { @at_fraction(point).top == 0 }

pub spec fn IntPolynomial.formal(self) -> Formal { formal.from_terms(@coefficients, 0) }

// The same as `has_root`, for any complex number.
pub spec fn IntPolynomial.is_zero_at(self, z: Point) -> Bool {
  opaque

  z.is_root_of(@formal())
}

// True if this is zero at the number `top(z) / bottom(z)`, provided that `bottom(z)` isn't 0.
pub spec fn IntPolynomial.is_zero_at_quotient(
  self,
  top: IntPolynomial,
  bottom: IntPolynomial,
  z: Point,
) -> Bool {
  opaque

  z.is_root_of(@formal().composed(top.formal(), bottom.formal()))
}

pub fn IntPolynomial.new(take coefficients: List<Integer>) -> IntPolynomial {
  claim every power: Int { result.term(power) == term(old coefficients, power) }
  claim every x: Int { result.at(x) == value_at(old coefficients, x) }

  while coefficients.last() is some(last) and last.is_zero() { _ = coefficients.pop() }

  IntPolynomial { coefficients }
}

pub fn IntPolynomial.constant(take value: Integer) -> IntPolynomial {
  claim every x: Int { result.at(x) == (old value).value() }
  claim every z: Point { result.is_zero_at(z) == ((old value).value() == 0) } by {
    constant_roots(result, (old value).value(), z)
  }

  IntPolynomial.new([value])
}

pub fn IntPolynomial.zero() -> IntPolynomial { IntPolynomial { coefficients: [] } }

pub fn IntPolynomial.one() -> IntPolynomial {
  claim every x: Int { result.at(x) == 1 }
  claim every z: Point { not result.is_zero_at(z) }
  claim result.top_term() == 1

  IntPolynomial.constant(Integer.from_int(1))
}

pub fn IntPolynomial.is_zero(self) -> Bool { @coefficients.is_empty() }

pub fn IntPolynomial.is_constant(self) -> Bool { @coefficients.size <= 1 }

// Returns true if this is x, whose powers are only shifts.
pub fn IntPolynomial.is_variable(self) -> Bool {
  claim if result {
    every x: Int { @at(x) == x }
  }

  @degree() == 1 and @coefficients[0].is_zero() and is_one(@coefficients[1])
}

// The zero polynomial's degree is -1.
pub fn IntPolynomial.degree(self) -> Int { @coefficients.size - 1 }

pub fn IntPolynomial.coefficient(self, power: Size) -> Integer {
  claim result.value() == @term(power)

  if power < @coefficients.size { @coefficients[power] } else { Integer.from_int(0) }
}

// Returns the coefficient of the highest power, which is 0 only for the zero polynomial.
pub fn IntPolynomial.leading(self) -> Integer {
  if @is_zero() { Integer.from_int(0) } else { @coefficients[@degree()] }
}

// Returns how many times 0 is a root, which in a filter is the length of its delay.
pub fn IntPolynomial.lowest_power(self) -> Size {
  require not @is_zero()
  claim @has_no_term_below(result)

  @coefficients.find_where(each => not each.is_zero()) else panic("the last coefficient isn't zero")
}

fn zeros(count: Size) -> List<Integer> {
  claim result.size == count and every power: Int { term(result, power) == 0 }
  claim every x: Int { value_at(result, x) == 0 }

  List.filled(count, Integer.from_int(0))
}

// Adds `factor * x^shift * terms` to `total`.
fn add_multiple(edit total: List<Integer>, terms: [Integer], factor: Integer, shift: Size) {
  require shift + terms.size <= total.size
  claim total.size == (old total).size
  claim every i in 0..total.size {
    term(total, i) == term(old total, i) + factor.value() * term(terms, i - shift)
  }

  claim every x: Int {
    value_at(total, x)
      == value_at(old total, x) + factor.value() * x.power(shift) * value_at(terms, x)
  } by {
    sums.added_values(total, old total, terms, factor.value(), shift, x)
  }

  if factor.is_zero() { return }
  for power, coefficient in terms {
    invariant every i in 0..total.size {
      term(total, i)
        == term(old total, i)
          + if i < shift + power { factor.value() * term(terms, i - shift) } else { 0 }
    }

    if not coefficient.is_zero() {
      total[shift + power] = total[shift + power].add(coefficient.mul(factor))
    }
  }
}

// Returns this polynomial plus `factor * x^shift * other`.
pub fn IntPolynomial.add_multiple(
  self,
  other: IntPolynomial,
  factor: Integer,
  shift: Size = 0,
) -> IntPolynomial {
  claim every i: Int {
    result.term(i) == @term(i) + factor.value() * other.term(i - shift)
  }

  claim every x: Int {
    result.at(x) == @at(x) + factor.value() * x.power(shift) * other.at(x)
  }

  var total = copy @coefficients
  total.grow_to(shift + other.coefficients.size, Integer.from_int(0))
  prove every x: Int { value_at(total, x) == @at(x) } by {
    sums.scaled_values(@coefficients, total, 1, x)
  }

  add_multiple(edit total, other.coefficients, factor, shift)
  IntPolynomial.new(total)
}

pub fn IntPolynomial.add(self, other: IntPolynomial) -> IntPolynomial {
  claim every x: Int { result.at(x) == @at(x) + other.at(x) }

  @add_multiple(other, Integer.from_int(1))
}

pub fn IntPolynomial.sub(self, other: IntPolynomial) -> IntPolynomial {
  claim every x: Int { result.at(x) == @at(x) - other.at(x) }

  @add_multiple(other, Integer.from_int(-1))
}

pub fn IntPolynomial.scale(self, factor: Integer) -> IntPolynomial {
  claim every power: Int { result.term(power) == factor.value() * @term(power) }
  claim every x: Int { result.at(x) == factor.value() * @at(x) } by {
    sums.scaled_values(@coefficients, result.coefficients, factor.value(), x)
  }

  claim every z: Point {
    if factor.value() != 0 { result.is_zero_at(z) == @is_zero_at(z) }
  } by {
    scaled_roots(result, factor.value(), self, z)
  }

  IntPolynomial.new(@coefficients.map(coefficient => coefficient.mul(factor)))
}

pub fn IntPolynomial.neg(self) -> IntPolynomial {
  claim every x: Int { result.at(x) == -@at(x) }
  claim every z: Point { result.is_zero_at(z) == @is_zero_at(z) }

  @scale(Integer.from_int(-1))
}

pub fn IntPolynomial.mul(self, other: IntPolynomial) -> IntPolynomial {
  claim every x: Int { result.at(x) == @at(x) * other.at(x) }
  claim every z: Point {
    result.is_zero_at(z) == (@is_zero_at(z) or other.is_zero_at(z))
  } by {
    product_roots(result, self, other, z)
  }

  claim if not @is_zero() and not other.is_zero() {
    result.top_term() == @top_term() * other.top_term()
  } by {
    highest_term_is_top(result, @degree() + other.degree())
  }

  spec highest = @degree() + other.degree()
  var product = zeros(@coefficients.size + other.coefficients.size)
  for power, coefficient in @coefficients {
    // So far, `other` has been multiplied by the terms below this power.
    invariant every x: Int {
      value_at(product, x) == sums.partial_sum(@coefficients, x, power) * other.at(x)
    }

    invariant term(product, highest)
      == if power == @coefficients.size { @top_term() * other.top_term() } else { 0 }

    add_multiple(edit product, other.coefficients, coefficient, power)
  }

  IntPolynomial.new(product)
}

pub fn IntPolynomial.pow(self, exponent: Size) -> IntPolynomial {
  claim every x: Int { result.at(x) == @at(x).power(exponent) }
  claim every z: Point { result.is_zero_at(z) == (@is_zero_at(z) and exponent > 0) }

  claim if @top_term() > 0 { result.top_term() > 0 }

  var total = IntPolynomial.one(), square = self, left = exponent
  while left > 0 {
    invariant if @top_term() > 0 { total.top_term() > 0 and square.top_term() > 0 }
    invariant every x: Int {
      total.at(x) * square.at(x).power(left) == @at(x).power(exponent)
    }

    invariant every z: Point {
      (total.is_zero_at(z) or (square.is_zero_at(z) and left > 0))
        == (@is_zero_at(z) and exponent > 0)
    }

    prove every x: Int {
      square.at(x).power(left)
        == (square.at(x) * square.at(x)).power(left / 2)
          * if left % 2 == 1 { square.at(x) } else { 1 }
    } by {
      sums.power_by_squaring(square.at(x), left)
    }

    if left % 2 == 1 { total = total.mul(square) }
    left /= 2
    if left > 0 { square = square.mul(square) }
  }

  total
}

// Multiplies by `factor^exponent`. A power of x is only a shift. Any other has long coefficients,
// so it's cheaper to multiply by one copy of the factor at a time.
pub fn IntPolynomial.times_power(self, factor: IntPolynomial, exponent: Size) -> IntPolynomial {
  claim every x: Int { result.at(x) == @at(x) * factor.at(x).power(exponent) }

  if factor.is_variable() { return @shifted_up(exponent) }

  var product = self
  for done in 0..exponent {
    invariant every x: Int { product.at(x) == @at(x) * factor.at(x).power(done) }

    product = factor.mul(product)
  }

  product
}

// Multiplies by x^count.
pub fn IntPolynomial.shifted_up(self, count: Size) -> IntPolynomial {
  claim every x: Int { result.at(x) == @at(x) * x.power(count) } by {
    shifted_values(result, self, count, x)
  }

  if @is_zero() { return self }
  IntPolynomial { coefficients: zeros(count) + @coefficients }
}

// Divides by x^count, and drops any lower terms.
pub fn IntPolynomial.shifted_down(self, count: Size) -> IntPolynomial {
  claim every x: Int {
    result.at(x) == formal.from_terms(@coefficients, count).at(x)
  } by {
    shifted_terms(self, result, count, 0, x)
    formal_values(result, x)
  }

  claim every x: Int {
    if @has_no_term_below(count) { result.at(x) * x.power(count) == @at(x) }
  } by {
    shifted_values(self, result, count, x)
  }

  IntPolynomial { coefficients: copy @shifted_down_view(count) }
}

// Returns the coefficients of `shifted_down(count)`, without copying them.
pub fn IntPolynomial.shifted_down_view(self, count: Size) -> [Integer] {
  @coefficients[min(count, @coefficients.size)..]
}

pub fn IntPolynomial.derivative(self) -> IntPolynomial {
  claim every power: Size { result.term(power) == (power + 1) * @term(power + 1) }

  if @is_zero() { return self }
  IntPolynomial.new(List.filled_by(@degree(), power => @coefficients[power + 1].mul_int(power + 1)))
}

// Returns the gcd of `number` and all the coefficients.
pub fn IntPolynomial.common_divisor(self, number: Integer) -> Integer {
  claim result.value() >= 0

  // Where coefficients grow or shrink steadily, one end has the least in common with `number`.
  // Trying both ends first saves a long gcd for each coefficient in between.
  var common = gcd(number, @leading())
  for coefficient in @coefficients {
    if is_one(common) { break }
    common = gcd(common, coefficient)
  }

  common
}

// Returns the gcd of the coefficients, with the sign of the leading one.
pub fn IntPolynomial.content(self) -> Integer {
  @common_divisor(@leading()).mul_int(@leading().sign())
}

// Divides by a number that the caller knows to be a factor of every coefficient.
pub fn IntPolynomial.unscale(self, factor: Integer) -> IntPolynomial {
  claim every power: Int { factor.value() * result.term(power) == @term(power) }
  claim every x: Int { factor.value() * result.at(x) == @at(x) } by {
    sums.scaled_values(result.coefficients, @coefficients, factor.value(), x)
  }

  claim every z: Point {
    if factor.value() != 0 { result.is_zero_at(z) == @is_zero_at(z) }
  } by {
    scaled_roots(self, factor.value(), result, z)
  }

  claim factor.value() * result.top_term() == @top_term()

  if is_one(factor) { return self }
  IntPolynomial.new(@coefficients.map(coefficient => exact_quotient(coefficient, factor)))
}

// Returns the smallest multiple that has whole coefficients and a positive leading one.
pub fn IntPolynomial.primitive(self) -> IntPolynomial {
  claim every power: Int { @content().value() * result.term(power) == @term(power) }
  claim if not @is_zero() { result.degree() == @degree() and result.term(@degree()) > 0 }
  claim every z: Point {
    if not @is_zero() { result.is_zero_at(z) == @is_zero_at(z) }
  }

  @unscale(@content())
}

pub data Division { quotient: IntPolynomial, remainder: IntPolynomial }

// Long division, which stops early at a coefficient that the divisor's leading one doesn't divide.
// If it doesn't stop early, the remainder has a lower degree than the divisor.
pub fn IntPolynomial.div_rem(self, divisor: IntPolynomial) -> Division {
  require not divisor.is_zero()
  claim every x: Int {
    result.quotient.at(x) * divisor.at(x) + result.remainder.at(x) == @at(x)
  }

  leading = divisor.leading()
  var remainder = copy @coefficients
  var quotient = zeros(max(0, @degree() - divisor.degree() + 1))
  for power in reverse 0..quotient.size {
    // Each step moves a multiple of the divisor out of the remainder, so stopping early is safe.
    invariant every x: Int {
      value_at(quotient, x) * divisor.at(x) + value_at(remainder, x) == @at(x)
    }

    step = remainder[power + divisor.degree()].div_rem_truncated(leading)
      else panic("a leading coefficient is never zero")
    if not step.remainder.is_zero() { break }
    add_multiple(edit remainder, divisor.coefficients, step.quotient.neg(), power)
    spec before = quotient
    quotient[power] = step.quotient
    prove every x: Int {
      value_at(quotient, x) == value_at(before, x) + quotient[power].value() * x.power(power)
    } by {
      sums.added_values(quotient, before, [quotient[power]], 1, power, x)
      sums.constant_value([quotient[power]], x)
    }
  }

  Division { quotient: IntPolynomial.new(quotient), remainder: IntPolynomial.new(remainder) }
}

// Returns the quotient, or none unless it's a polynomial with whole coefficients.
pub fn IntPolynomial.checked_div(self, divisor: IntPolynomial) -> IntPolynomial? {
  require not divisor.is_zero()
  claim if result is some(found) {
    every x: Int { found.at(x) * divisor.at(x) == @at(x) }
  }

  Division { quotient, remainder } = @div_rem(divisor)
  if remainder.is_zero() { quotient } else { none }
}

pub fn IntPolynomial.evaluate(self, point: Fraction) -> Fraction {
  claim result.value().equals(@at_fraction(point))
  claim result.is_zero() == @has_root(point)

  (total, scale) = @unreduced_value(point)
  lowest_terms(total, scale)
}

// Returns -1, 0 or 1.
pub fn IntPolynomial.sign_at(self, point: Fraction) -> Int { @unreduced_value(point).0.sign() }

// Returns the value as a numerator and a positive denominator, which saves a long gcd.
pub fn IntPolynomial.unreduced_value(self, point: Fraction) -> (Integer, Integer) {
  claim @at_fraction(point) == Rational { top: result.0.value(), bottom: result.1.value() }
  claim result.1.value() > 0

  // Horner's rule, in whole numbers: the value so far is `total / scale`.
  var total = Integer.from_int(0), scale = Integer.from_int(1)
  for power, coefficient in reverse @coefficients {
    invariant sums.horner(@coefficients, point.value(), power)
      == Rational { top: total.value(), bottom: scale.value() }

    scale = scale.mul(point.denominator)
    total = total.mul(point.numerator).add(coefficient.mul(scale))
  }

  (total, scale)
}

// Puts `top / bottom` in place of x, and multiplies by `bottom^degree` to clear the denominators.
pub fn IntPolynomial.substitute(
  self,
  top: IntPolynomial,
  bottom: IntPolynomial,
  degree: Size,
) -> IntPolynomial {
  require @degree() <= degree
  claim every x: Int {
    if bottom.at(x) != 0 {
      Rational { top: result.at(x), bottom: bottom.at(x).power(degree) }.equals(
        @at_rational(Rational { top: top.at(x), bottom: bottom.at(x) })
      )
    }
  } by {
    sums.power_is_zero(bottom.at(x), degree)
  }

  claim every z: Point {
    if not bottom.is_zero_at(z) { result.is_zero_at(z) == @is_zero_at_quotient(top, bottom, z) }
  } by {
    substituted_roots(self, top, bottom, result, degree, z)
  }

  var total = IntPolynomial.constant(@coefficient(degree)), scale = IntPolynomial.one()
  prove every x: Whole {
    scale.at(x.value) == 1 and total.at(x.value) == @term(degree)
  } by {
    constant_at(scale, 1, x)
    constant_at(total, @term(degree), x)
  }

  for power in reverse 0..degree {
    invariant every x: Whole {
      scale.at(x.value) == bottom.at(x.value).power(degree - power)
    }

    invariant every x: Whole {
      is_substituted(self, top, bottom, total, degree, power, x.value)
    }

    spec (scale_before, total_before) = (scale, total)
    scale = scale.mul(bottom)
    total = total.mul(top).add_multiple(scale, @coefficient(power))
    prove every x: Int {
      total.at(x) == total_before.at(x) * top.at(x) + @term(power) * scale.at(x)
    }

    prove every x: Whole {
      scale.at(x.value) == bottom.at(x.value).power(degree - power)
    } by {
      product_and_multiple_at(scale, scale_before, bottom, 0, bottom, x)
    }

    prove every x: Whole {
      is_substituted(self, top, bottom, total, degree, power, x.value)
    } by {
      product_and_multiple_at(total, total_before, top, @term(power), scale, x)
      next_term_is_substituted(self, top, bottom, total_before, total, degree, power, x.value)
    }
  }

  total
}
