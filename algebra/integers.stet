// Small helpers and facts for integers.
import big { Integer }

pub fn gcd(a: Integer, b: Integer) -> Integer {
  claim result.value() >= 0

  a.magnitude.gcd(b.magnitude).to_integer()
}

pub fn is_one(n: Integer) -> Bool {
  claim result == (n.value() == 1)

  n.to_int() == 1
}

// Divides by a number that the caller knows to be a factor.
pub fn exact_quotient(dividend: Integer, divisor: Integer) -> Integer {
  claim divisor.value() != 0 and result.value() * divisor.value() == dividend.value()

  division = dividend.div_rem_truncated(divisor) else panic("a factor is never zero")
  if not division.remainder.is_zero() { panic("a factor leaves no remainder") }
  division.quotient
}

// Divides by a positive number, and rounds down.
pub fn floor(dividend: Integer, divisor: Integer) -> Integer {
  claim if divisor.value() > 0 {
    0 <= dividend.value() - result.value() * divisor.value() < divisor.value()
  }

  (dividend.div_rem_floor(divisor) else panic("the divisor is positive")).quotient
}

pub proof fn scale_both(a: Int, b: Int, factor: Int) {
  require a <= b, factor >= 0
  claim factor * a <= factor * b
}
