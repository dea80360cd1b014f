// Polynomials in one variable, with exact fractions as their coefficients.
import big { Integer }
import ./formal
import ./fraction { DivisionByZero, Fraction, lowest_terms }
import ./int_polynomial { IntPolynomial }
import ./integers { exact_quotient, gcd, is_one }
import ./point { Point }
import ./rational { Rational, whole_number }
import ./routh
import ./schur_cohn
import ./stability

// The polynomial is `whole / divisor`, with the least positive divisor that makes `whole` whole. So
// `==` compares values.
pub type Polynomial { whole: IntPolynomial, divisor: Integer }
  claim @divisor.value() > 0

pub Polynomial is Equal

// The value at x, for claims.
pub spec fn Polynomial.at(self, x: Int) -> Rational {
  Rational { top: @whole.at(x), bottom: @divisor.value() }
}

// Returns `whole / divisor`.
pub fn over(whole: IntPolynomial, divisor: Integer) -> Polynomial {
  require not divisor.is_zero()
  claim every x: Int {
    result.at(x).equals(Rational { top: whole.at(x), bottom: divisor.value() })
  }

  claim every z: Point { result.whole.is_zero_at(z) == whole.is_zero_at(z) }

  common = whole.common_divisor(divisor).mul_int(divisor.sign())
  Polynomial { whole: whole.unscale(common), divisor: exact_quotient(divisor, common) }
}

// The same as `over`, where each prime factor of the divisor also divides `base`. If the base is
// short, this takes no long gcd.
pub fn over_powers_of(base: Integer, whole: IntPolynomial, divisor: Integer) -> Polynomial {
  require not divisor.is_zero()
  claim every x: Int {
    result.at(x).equals(Rational { top: whole.at(x), bottom: divisor.value() })
  }

  if whole.is_zero() { return over(whole, divisor) }

  // This starts with every prime that's shared, and each pass may double their powers.
  var common = whole.common_divisor(gcd(divisor, base))
  loop {
    more = whole.common_divisor(gcd(divisor, common.mul(common)))
    if more == common { break }
    common = more
  }

  signed = common.mul_int(divisor.sign())
  Polynomial { whole: whole.unscale(signed), divisor: exact_quotient(divisor, signed) }
}

pub fn from_whole(take whole: IntPolynomial) -> Polynomial {
  Polynomial { whole, divisor: Integer.from_int(1) }
}

// These two aren't methods, so that the package's users don't see them.
pub fn whole_of(polynomial: Polynomial) -> read IntPolynomial { polynomial.whole }

pub fn divisor_of(polynomial: Polynomial) -> read Integer { polynomial.divisor }

// The value at x of the polynomial that has these coefficients, with the highest power first.
pub spec fn written_value(coefficients: [Fraction], x: Int) -> Rational {
  claim result.is_defined()

  last = coefficients.last() else return whole_number(0)
  written_value(coefficients[..coefficients.size - 1], x).times(whole_number(x)).plus(last.value())
}

// The highest power comes first, as it's written.
pub fn Polynomial.new(coefficients: [Fraction]) -> Polynomial {
  claim every x: Int { result.at(x).equals(written_value(coefficients, x)) }

  var divisor = Integer.from_int(1)
  for coefficient in coefficients {
    divisor =
      divisor.mul(exact_quotient(coefficient.denominator, gcd(divisor, coefficient.denominator)))
  }

  scaled = coefficients.map(each => each.numerator.mul(exact_quotient(divisor, each.denominator)))
  whole = IntPolynomial.new(scaled.reversed())
  polynomial = over(whole, divisor)
  prove every i in 0..coefficients.size {
    scaled[i].value() * coefficients[i].denominator.value()
      == coefficients[i].numerator.value() * divisor.value()
  }

  prove every x: Int { polynomial.at(x).equals(written_value(coefficients, x)) } by {
    scaled_terms_give_written_value(coefficients, scaled.reversed(), divisor.value(), x, 0)
    formal.from_terms_values(scaled.reversed(), x, 0)
    rational.equals_is_transitive(
      polynomial.at(x),
      Rational { top: whole.at(x), bottom: divisor.value() },
      written_value(coefficients, x),
    )
  }

  polynomial
}

// `scaled` has the coefficients times `divisor`, with the lowest power first.
proof fn scaled_terms_give_written_value(
  coefficients: [Fraction],
  scaled: [Integer],
  divisor: Int,
  x: Int,
  from: Int,
) {
  spec size = coefficients.size

  decreases size - from
  require divisor != 0, scaled.size == size, 0 <= from <= size
  require every power in 0..size {
    Rational { top: scaled[power].value(), bottom: divisor }.equals(
      coefficients[size - 1 - power].value()
    )
  }

  claim Rational { top: formal.from_terms(scaled, from).at(x), bottom: divisor }.equals(
    written_value(coefficients[..size - from], x)
  )

  if from < size {
    scaled_terms_give_written_value(coefficients, scaled, divisor, x, from + 1)
  }
}

// The highest power comes first, so [1, 0, -4] is x^2 - 4.
pub fn Polynomial.from_ints(coefficients: [Int]) -> Polynomial {
  claim every x: Int {
    result.at(x).equals(whole_number(written_int_value(coefficients, x)))
  }

  fractions = coefficients.map(Fraction.from_int)
  prove every x: Int {
    written_value(fractions, x) == whole_number(written_int_value(coefficients, x))
  } by {
    whole_fractions_give_int_value(fractions, coefficients, x)
  }

  Polynomial.new(fractions)
}

// The same as `written_value`, for whole numbers.
pub spec fn written_int_value(coefficients: [Int], x: Int) -> Int {
  last = coefficients.last() else return 0
  written_int_value(coefficients[..coefficients.size - 1], x) * x + last
}

proof fn whole_fractions_give_int_value(fractions: [Fraction], ints: [Int], x: Int) {
  require fractions.size == ints.size,
    every i in 0..ints.size { fractions[i].value() == whole_number(ints[i]) }
  claim written_value(fractions, x) == whole_number(written_int_value(ints, x))

  if ints.size > 0 {
    whole_fractions_give_int_value(fractions[..ints.size - 1], ints[..ints.size - 1], x)
  }
}

pub fn Polynomial.is_zero(self) -> Bool {
  claim result == every x: Int { @at(x).top == 0 }

  proof if not @whole.is_zero() { int_polynomial.has_a_shared_non_root(@whole, @whole) }
  @whole.is_zero()
}

// The zero polynomial's degree is -1.
pub fn Polynomial.degree(self) -> Int { @whole.degree() }

// Returns the coefficient of x^power.
pub fn Polynomial.coefficient(self, power: Size) -> Fraction {
  claim result.value().equals(Rational { top: @whole.term(power), bottom: @divisor.value() })

  lowest_terms(@whole.coefficient(power), @divisor)
}

// The highest power comes first. The zero polynomial has none.
pub fn Polynomial.coefficients(self) -> List<Fraction> {
  claim every x: Int { written_value(result, x).equals(@at(x)) } by {
    scaled_terms_give_written_value(result, @whole.coefficients, @divisor.value(), x, 0)
    formal.from_terms_values(@whole.coefficients, x, 0)
  }

  // With `map` in place of this loop, the proof takes a long search.
  var fractions = List<Fraction>()
  for power, coefficient in reverse @whole.coefficients {
    spec size = @whole.coefficients.size

    invariant fractions.size == size - power
    invariant every done in power..size {
      Rational { top: @whole.coefficients[done].value(), bottom: @divisor.value() }.equals(
        fractions[size - 1 - done].value()
      )
    }

    fractions.push(lowest_terms(coefficient, @divisor))
  }

  fractions
}

pub fn Polynomial.evaluate(self, point: Fraction) -> Fraction {
  claim result.value().equals(@whole.at_fraction(point).over(whole_number(@divisor.value())))

  value = @whole.evaluate(point)
  lowest_terms(value.numerator, value.denominator.mul(@divisor))
}

// Returns true if every root has a negative real part. That's so of any constant but zero.
pub fn Polynomial.is_stable(self) -> Bool {
  claim if result { stability.has_no_unstable_root(@whole) }

  routh.is_stable(@whole)
}

// Returns true if every root is inside the unit circle. That's so of any constant but zero.
pub fn Polynomial.is_stable_sampled(self) -> Bool {
  claim if result { stability.has_no_outer_root(@whole) }

  schur_cohn.is_stable(@whole)
}

pub fn Polynomial.neg(self) -> Polynomial {
  claim every x: Int { result.at(x) == @at(x).negated() }

  Polynomial { whole: @whole.neg(), divisor: @divisor }
}

pub fn Polynomial.add(self, other: Polynomial) -> Polynomial {
  claim every x: Int { result.at(x).equals(@at(x).plus(other.at(x))) }

  common = gcd(@divisor, other.divisor)
  own_scale = exact_quotient(other.divisor, common)
  other_scale = exact_quotient(@divisor, common)
  whole = @whole.scale(own_scale).add_multiple(other.whole, other_scale)
  divisor = @divisor.mul(own_scale)

  // Without this step, the proof takes a long search.
  prove every x: Int {
    Rational { top: whole.at(x), bottom: divisor.value() }.equals(@at(x).plus(other.at(x)))
  } by {
    prove whole.at(x) == own_scale.value() * @whole.at(x) + other_scale.value() * other.whole.at(x)
  }

  over(whole, divisor)
}

pub fn Polynomial.sub(self, other: Polynomial) -> Polynomial {
  claim every x: Int { result.at(x).equals(@at(x).minus(other.at(x))) }

  @add(other.neg())
}

pub fn Polynomial.mul(self, other: Polynomial) -> Polynomial {
  claim every x: Int { result.at(x).equals(@at(x).times(other.at(x))) }

  over(@whole.mul(other.whole), @divisor.mul(other.divisor))
}

// Returns the quotient and the remainder, whose degree is lower than that of `other`.
pub fn Polynomial.div_rem(self, other: Polynomial) -> (Polynomial, Polynomial)
    fails DivisionByZero {
  claim fails == other.is_zero()
  claim if succeeds {
    every x: Int {
      result.0.at(x).times(other.at(x)).plus(result.1.at(x)).equals(@at(x))
    }
  }

  if other.is_zero() { fail DivisionByZero {} }
  divide(self, other)
}

// The same as `div_rem`, for a divisor that's known not to be zero.
pub fn divide(dividend: Polynomial, by: Polynomial) -> (Polynomial, Polynomial) {
  require not by.is_zero()
  claim every x: Int {
    result.0.at(x).times(by.at(x)).plus(result.1.at(x)).equals(dividend.at(x))
  }

  // A step of long division divides by the leading coefficient, so this scale keeps each one whole.
  // With a constant, no step affects another, and once is enough for them all.
  steps = if by.degree() == 0 { 1 } else { max(0, dividend.degree() - by.degree() + 1) }
  scale = by.whole.leading().pow(steps)
  division = dividend.whole.scale(scale).div_rem(by.whole)
  divisor = dividend.divisor.mul(scale)
  quotient = over(division.quotient.scale(by.divisor), divisor)
  remainder = over(division.remainder, divisor)
  prove every x: Int {
    quotient.at(x).times(by.at(x)).plus(remainder.at(x)).equals(dividend.at(x))
  } by {
    raw_quotient = Rational {
      top: by.divisor.value() * division.quotient.at(x),
      bottom: divisor.value(),
    }

    raw_remainder = Rational { top: division.remainder.at(x), bottom: divisor.value() }
    raw_sum = raw_quotient.times(by.at(x)).plus(raw_remainder)
    prove division.quotient.at(x) * by.whole.at(x) + division.remainder.at(x)
      == scale.value() * dividend.whole.at(x)
    prove raw_sum.equals(dividend.at(x))
    rational.times_keeps_equality(quotient.at(x), raw_quotient, by.at(x))
    rational.plus_keeps_equality(
      quotient.at(x).times(by.at(x)),
      raw_quotient.times(by.at(x)),
      remainder.at(x),
      raw_remainder,
    )
  }

  (quotient, remainder)
}

// Divides by a polynomial that the caller knows to be a factor.
pub fn divide_by_factor(dividend: Polynomial, factor: Polynomial) -> Polynomial {
  claim every x: Int { result.at(x).times(factor.at(x)).equals(dividend.at(x)) }

  (quotient, remainder) = divide(dividend, factor)
  if not remainder.is_zero() { panic("a factor leaves no remainder") }
  quotient
}

// Returns the polynomial whose product with `value` is 1 more than a multiple of `modulus`, by
// Euclid's extended algorithm. The two must have no common factor.
pub fn inverse_modulo(value: Polynomial, modulus: Polynomial) -> Polynomial {
  // Each remainder is `value` times its multiplier, give or take a multiple of `modulus`.
  var previous = modulus, previous_multiplier = Polynomial.from_ints([])
  var current = divide(value, modulus).1, multiplier = Polynomial.from_ints([1])
  loop {
    // Remainders that lead with 1 have far shorter coefficients.
    leading = Polynomial.new([current.coefficient(current.degree())])
    current = divide_by_factor(current, leading)
    multiplier = divide_by_factor(multiplier, leading)
    if current.degree() == 0 { return multiplier }

    (quotient, remainder) = divide(previous, current)
    next_multiplier = previous_multiplier.sub(quotient.mul(multiplier))
    previous = replace(edit current, remainder)
    previous_multiplier = replace(edit multiplier, next_multiplier)
  }
}

// Writes the polynomial in a variable of your choice, as in "s^2 - (1/2)s + 3".
pub fn Polynomial.text_in(self, variable: Str) -> Text {
  if @is_zero() { return "0" }
  var text = ""
  for power in reverse 0..@whole.coefficients.size {
    coefficient = @coefficient(power)
    if coefficient.is_zero() { continue }
    is_negative = coefficient.sign() < 0
    magnitude = if is_negative { coefficient.neg() } else { coefficient }
    add_term(edit text, is_negative, term_text(magnitude, variable, power))
  }

  text
}

// Adds a term to the text of a sum, which may be empty so far.
pub fn add_term(edit sum: Text, is_negative: Bool, magnitude: Str) {
  if not sum.is_empty() {
    sum.add(if is_negative { " - " } else { " + " })
  } else if is_negative {
    sum.add("-")
  }

  sum.add(magnitude)
}

fn term_text(magnitude: Fraction, variable: Str, power: Size) -> Text {
  if power == 0 { return "{magnitude}" }
  raised: Text = if power == 1 { variable } else { "{variable}^{power}" }
  if not is_one(magnitude.denominator) { return "({magnitude}){raised}" }
  if is_one(magnitude.numerator) { raised } else { "{magnitude}{raised}" }
}

pub Polynomial is Shown {
  fn text(self) -> Text { @text_in("x") }
}
