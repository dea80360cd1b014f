import ./samples { fraction }

type Coefficient { numerator: i8, denominator: u8 } where 1 <= denominator <= 12

fn Coefficient.value(self) -> Fraction { fraction(@numerator, @denominator) }

fn build(coefficients: [Coefficient]) -> Polynomial {
  Polynomial.new(coefficients.map(coefficient => coefficient.value()))
}

test "a polynomial is written as it would be by hand" {
  expect "{Polynomial.from_ints([1, 0, -4])}" == "x^2 - 4"
  expect "{Polynomial.from_ints([0, -1, 3, -1, 1])}" == "-x^3 + 3x^2 - x + 1"
  expect "{Polynomial.from_ints([])}" == "0" and "{Polynomial.from_ints([-1])}" == "-1"
  expect Polynomial.new([fraction(-1, 2), fraction(2, 3)]).text_in("s") == "-(1/2)s + 2/3"
}

test "the coefficients that went in come out" (given: [Coefficient]) {
  values = given.map(coefficient => coefficient.value())
  expected = values[values.find_where(value => not value.is_zero()) else values.size..]
  polynomial = build(given)
  expect polynomial.coefficients() == expected
  expect polynomial.degree() == expected.size - 1
  for power, value in values.reversed() { expect polynomial.coefficient(power) == value }
  expect polynomial.coefficient(values.size).is_zero()
}

test "evaluation is Horner's rule" (given: [Coefficient], point: Coefficient) {
  var expected = fraction(0)
  for coefficient in given {
    expected = expected.mul(point.value()).add(coefficient.value())
  }

  expect build(given).evaluate(point.value()) == expected
}

test "arithmetic agrees with arithmetic on values" (
  left: [Coefficient],
  right: [Coefficient],
  point: Coefficient,
) {
  (a, b, x) = (build(left), build(right), point.value())
  expect a.add(b).evaluate(x) == a.evaluate(x).add(b.evaluate(x))
  expect a.mul(b).evaluate(x) == a.evaluate(x).mul(b.evaluate(x))
  expect a.add(b).sub(b) == a
}

test "division leaves a remainder of lower degree" (left: [Coefficient], right: [Coefficient]) {
  (a, b) = (build(left), build(right))
  if b.is_zero() {
    expect a.div_rem(b) fails DivisionByZero {}
    return
  }

  (quotient, remainder) = a.div_rem(b)
  expect quotient.mul(b).add(remainder) == a and remainder.degree() < b.degree()
}

test "a polynomial times its inverse leaves a remainder of 1" (given: [Coefficient]) {
  // x^3 - 2 has no factor to share with anything but its own multiples.
  (value, modulus) = (build(given), Polynomial.from_ints([1, 0, 0, -2]))
  if divide(value, modulus).1.is_zero() { return }
  expect divide(value.mul(inverse_modulo(value, modulus)), modulus).1 == Polynomial.from_ints([1])
}

test "a divisor whose primes are known cancels just as far" (top: [i8; 2], powers: [u8; 4]) {
  (two, three) = (Integer.from_int(2), Integer.from_int(3))
  whole = IntPolynomial.new(top[..].map(n => Integer.from_int(n)))
    .scale(two.pow(powers[0]).mul(three.pow(powers[1])))
  divisor = two.pow(powers[2]).mul(three.pow(powers[3])).mul_int(each(1, -1))
  expect over_powers_of(Integer.from_int(each(6, -60)), whole, divisor) == over(whole, divisor)
}
