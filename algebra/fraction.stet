// Exact rational numbers of any size.
import big { Integer, Nat }
import system
import ./integers { exact_quotient, gcd, is_one }
import ./rational { Rational }

// A fraction is in lowest terms with a positive denominator, so `==` compares values.
pub type Fraction { pub readonly numerator: Integer, pub readonly denominator: Integer }
  claim @denominator.value() > 0

pub Fraction is Equal

pub spec fn Fraction.value(self) -> Rational {
  Rational { top: @numerator.value(), bottom: @denominator.value() }
}

pub data DivisionByZero {}

pub DivisionByZero is Shown {
  fn text(self) -> Text { "can't divide by zero" }
}

pub data NotANumber { input: Text }

pub NotANumber is Shown {
  fn text(self) -> Text { "\"{@input}\" isn't a number such as 3, -0.25 or 2/3" }
}

pub fn Fraction.new(numerator: Integer, denominator: Integer) -> Fraction fails DivisionByZero {
  claim fails == (denominator.value() == 0)
  claim if succeeds {
    result.value().equals(Rational { top: numerator.value(), bottom: denominator.value() })
  }

  if denominator.is_zero() { fail DivisionByZero {} }
  lowest_terms(numerator, denominator)
}

pub fn Fraction.from_int(n: Int) -> Fraction {
  claim result.value() == Rational { top: n, bottom: 1 }

  Fraction { numerator: Integer.from_int(n), denominator: Integer.from_int(1) }
}

pub fn Fraction.from_ints(numerator: Int, denominator: Int) -> Fraction fails DivisionByZero {
  claim fails == (denominator == 0)
  claim if succeeds {
    result.value().equals(Rational { top: numerator, bottom: denominator })
  }

  Fraction.new(Integer.from_int(numerator), Integer.from_int(denominator))
}

// The same as `Fraction.new`, for a denominator that's known not to be zero.
pub fn lowest_terms(numerator: Integer, denominator: Integer) -> Fraction {
  require not denominator.is_zero()
  claim result.value().equals(Rational { top: numerator.value(), bottom: denominator.value() })

  common = gcd(numerator, denominator).mul_int(denominator.sign())
  Fraction {
    numerator: exact_quotient(numerator, common),
    denominator: exact_quotient(denominator, common),
  }
}

pub fn from_integer(take n: Integer) -> Fraction {
  Fraction { numerator: n, denominator: Integer.from_int(1) }
}

pub fn one_over(n: Integer) -> Fraction {
  require not n.is_zero()

  lowest_terms(Integer.from_int(1), n)
}

// Reads a whole number, a decimal such as "-0.25" or a fraction such as "2/3", without rounding.
pub fn Fraction.parse(input: Str) -> Fraction fails NotANumber {
  is_negative = input.starts_with("-")
  unsigned = if is_negative { input[1..] } else { input.trim_prefix("+") }
  magnitude = parse_unsigned(unsigned) else fail NotANumber { input }
  if is_negative { magnitude.neg() } else { magnitude }
}

fn parse_unsigned(input: Str) -> Fraction? {
  if input.cut('/') is (above, some(below)) {
    denominator = try parse_digits(below)
    if denominator.is_zero() { return none }
    return lowest_terms(try parse_digits(above), denominator)
  }

  (whole, after_point) = input.cut('.')
  places = after_point else ""
  lowest_terms(try parse_digits("{whole}{places}"), Integer.from_int(10).pow(places.size))
}

fn parse_digits(digits: Str) -> Integer? {
  (try Nat.parse_decimal(digits, system.no_limit)).to_integer()
}

pub fn Fraction.is_zero(self) -> Bool { @numerator.is_zero() }

// Returns -1, 0 or 1.
pub fn Fraction.sign(self) -> Int { @numerator.sign() }

// Returns -1 if this is less than `other`, 0 if they're equal, and 1 if it's greater.
pub fn Fraction.compare(self, other: Fraction) -> Int {
  claim result == @value().minus(other.value()).sign()

  @numerator.mul(other.denominator).compare(other.numerator.mul(@denominator))
}

pub fn Fraction.neg(self) -> Fraction {
  claim result.value() == @value().negated()

  Fraction { numerator: @numerator.neg(), denominator: @denominator }
}

pub fn Fraction.add(self, other: Fraction) -> Fraction {
  claim result.value().equals(@value().plus(other.value()))

  numerator = @numerator.mul(other.denominator).add(other.numerator.mul(@denominator))
  lowest_terms(numerator, @denominator.mul(other.denominator))
}

pub fn Fraction.sub(self, other: Fraction) -> Fraction {
  claim result.value().equals(@value().minus(other.value()))

  @add(other.neg())
}

pub fn Fraction.mul(self, other: Fraction) -> Fraction {
  claim result.value().equals(@value().times(other.value()))

  lowest_terms(@numerator.mul(other.numerator), @denominator.mul(other.denominator))
}

pub fn Fraction.div(self, other: Fraction) -> Fraction fails DivisionByZero {
  claim fails == (other.numerator.value() == 0)
  claim if succeeds { result.value().equals(@value().over(other.value())) }

  Fraction.new(@numerator.mul(other.denominator), @denominator.mul(other.numerator))
}

// Returns the nearest float, or none if that would be infinite.
pub fn Fraction.to_float(self) -> F64? { @numerator.divide_to_float(@denominator) }

pub Fraction is Shown {
  fn text(self) -> Text {
    if is_one(@denominator) { "{@numerator}" } else { "{@numerator}/{@denominator}" }
  }
}
