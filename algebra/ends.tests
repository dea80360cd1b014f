import ./int_polynomial { IntPolynomial }
import ./samples { fraction, whole }

// Returns the negative and the positive square root.
fn square_roots(square: Fraction) -> List<End> {
  polynomial = IntPolynomial.new([square.numerator.neg(), Integer.from_int(0), square.denominator])
  real_roots.real_roots(polynomial).map(end_at)
}

test "an irrational end prints its true digits, cut off" {
  (square, digits) = each(
    ("2", "1.414213562..."),
    ("7", "2.645751311..."),
    ("6", "2.449489742..."),  // The next digit is 7.
    ("0.02", "0.1414213562..."),
    ("0.{"0".repeat(79)}2", "0.{"0".repeat(39)}1414213562..."),
    ("2{"0".repeat(16)}", "141421356.2..."),
    ("2{"0".repeat(30)}", "1414213562373095.0..."),
    ("0.{"9".repeat(50)}", "0.9999999999..."),
    ("1.{"0".repeat(50)}1", "1.000000000..."),
  )
  expect square_roots(Fraction.parse(square)).map(end => "{end}") == ["-{digits}", digits]
}

test "the other ends print and compare" {
  ends = [End.minus_infinity] + square_roots(fraction(4, 9)) + [End.plus_infinity]
  expect ends.map(end => "{end}") == ["-infinity", "-2/3", "2/3", "+infinity"]
  expect ends.map(end => end.compare(fraction(-2, 3))) == [-1, 0, 1, 1]
  expect ends.map(end => end.compare(fraction(1))) == [-1, -1, -1, 1]
}

test "an irrational end has bounds of any positive width" {
  [_, :irrational(root)] = square_roots(fraction(2)) else panic("√2 is irrational")
  expect root.bounds(fraction(1, 1_000)) == (fraction(1_414, 1_000), fraction(1_415, 1_000))
  expect root.bounds(fraction(50)) == (fraction(0), fraction(50))
  expect root.bounds(fraction(each(0, -1))) fails WidthNotPositive {}
  expect "{WidthNotPositive {}}" == "an irrational number's bounds need a positive width"

  width = Fraction.parse("1/3{"0".repeat(2_000)}")
  (below, above) = root.bounds(width)
  expect above.sub(below) == width
  expect below.mul(below).compare(fraction(2)) < 0 and above.mul(above).compare(fraction(2)) > 0
}
