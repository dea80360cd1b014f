// Short ways to write the values that tests need.
import big { Integer }
import ./fraction { Fraction }
import ./int_polynomial { IntPolynomial }

// The highest power comes first.
pub fn whole(coefficients: [Int]) -> IntPolynomial {
  IntPolynomial.new(coefficients.reversed().map(Integer.from_int))
}

pub fn fraction(numerator: Int, denominator: Int = 1) -> Fraction {
  Fraction.from_ints(numerator, denominator) catch _ { panic("a sample divides by zero") }
}
