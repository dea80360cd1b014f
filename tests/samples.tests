// Short ways to write the values that tests need, using only what the package's users can.
import polyratio { Fraction, Polynomial, Ratio }

pub fn fraction(numerator: Int, denominator: Int = 1) -> Fraction {
  Fraction.from_ints(numerator, denominator) catch _ { panic("a sample divides by zero") }
}

pub fn ratio(numerator: [Int], denominator: [Int] = [1]) -> Ratio {
  Ratio.from_ints(numerator, denominator) catch _ { panic("a sample divides by zero") }
}

// Returns the product of some polynomials, each to a power.
pub fn product(factors: [(List<Int>, Int)]) -> Polynomial {
  var total = Polynomial.from_ints([1])
  for (factor, power) in factors {
    for _ in 0..power { total = total.mul(Polynomial.from_ints(factor)) }
  }

  total
}
