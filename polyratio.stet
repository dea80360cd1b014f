// Exact ratios of polynomials in one variable, which remember the holes that canceling leaves.
//
//     ratio = Ratio.from_ints([1, 0, -1], [1, -1])  // x + 1, where x - 1 != 0
//     expect ratio.evaluate(Fraction.from_int(1)) == :hole(Fraction.from_int(2))

pub module

part ratio/adding_back
part ratio/adding_back_proof
part ratio/combining
part ratio/combining_proof
part ratio/limits
part ratio/loops
part ratio/partial_fractions
part ratio/partial_fractions_proof
part ratio/stable_gains
part ratio/text

import big { Integer }
import ./algebra/critical_gains { critical_gains }
import ./algebra/ends { end_at }
import ./algebra/expansion { Expansion, Quotient, digits_at, expand }
import ./algebra/factors { Repeated, RootSplit, add_roots, common_factor, join_roots }
import ./algebra/formal { Formal }
import ./algebra/fraction { lowest_terms }
import ./algebra/int_polynomial { IntPolynomial }
import ./algebra/integers { exact_quotient, gcd, is_one }
import ./algebra/point { Point, point_at }
import ./algebra/polynomial {
  divide_by_factor, divisor_of, from_whole, whole_of, written_int_value,
}
import ./algebra/rational { sign_of, whole_number }
import ./algebra/real_roots { real_roots }
import ./algebra/routh
import ./algebra/schur_cohn
import ./algebra/stability
import ./algebra/sums

pub type Fraction = fraction.Fraction
pub type Polynomial = polynomial.Polynomial
pub type DivisionByZero = fraction.DivisionByZero
pub type NotANumber = fraction.NotANumber
pub type End = ends.End
pub type Irrational = ends.Irrational
pub type WidthNotPositive = ends.WidthNotPositive

// Only for proofs.
pub type Rational = rational.Rational

// A ratio is `top / bottom`, except at the roots of `excluded`, which are its holes.
//
// Each ratio has one form, so `==` is true of two that have the same values and the same holes.
// `top` and `bottom` share no factor, not even a number, and `bottom` leads with a positive
// coefficient. `excluded` is primitive and square-free, and shares no root with `bottom`.
pub type Ratio { top: IntPolynomial, bottom: IntPolynomial, excluded: IntPolynomial }
  where not bottom.is_zero() and not excluded.is_zero()
  claim @bottom.top_term() > 0

pub Ratio is Equal

// The value at x, for claims. It isn't defined at a hole or a pole.
pub spec fn Ratio.at(self, x: Int) -> Rational { quotient_at(@top, @bottom, @excluded, x) }

// The same, where x is itself the value of a formula, and so may be a fraction or be undefined.
spec fn Ratio.at_rational(self, x: Rational) -> Rational {
  if x.is_defined() and @excluded.at_rational(x).top != 0 {
    @top.at_rational(x).over(@bottom.at_rational(x))
  } else {
    Rational { top: 0, bottom: 0 }
  }
}

// The value at x, with the holes filled.
pub spec fn Ratio.filled_at(self, x: Int) -> Rational {
  Rational { top: @top.at(x), bottom: @bottom.at(x) }
}

// True unless the complex number z is a hole or a pole.
spec fn Ratio.is_defined_at(self, z: Point) -> Bool {
  not @bottom.is_zero_at(z) and not @excluded.is_zero_at(z)
}

spec fn quotient_at(
  top: IntPolynomial,
  bottom: IntPolynomial,
  excluded: IntPolynomial,
  x: Int,
) -> Rational {
  Rational { top: top.at(x), bottom: if excluded.at(x) == 0 { 0 } else { bottom.at(x) } }
}

// Returns `top / bottom`, undefined at every root of `bottom` and of `excluded`. Every operation
// that can cancel a factor goes through here.
//
// `excluded` has to be primitive and square-free, so build it with `join_roots` and `add_roots`. It
// gathers the holes of every earlier step, and can be far larger than the ratio itself.
fn cancel(top: IntPolynomial, bottom: IntPolynomial, excluded: IntPolynomial) -> Ratio {
  require not bottom.is_zero(), not excluded.is_zero()
  claim every x: Int { result.at(x).matches(quotient_at(top, bottom, excluded, x)) }
  claim every z: Point {
    result.is_defined_at(z) == (not bottom.is_zero_at(z) and not excluded.is_zero_at(z))
  }

  common = common_factor(bottom, top)
  number = common.right.common_divisor(common.left.content()).mul_int(common.left.leading().sign())
  reduced_bottom = common.left.unscale(number)

  // A root that's still in the denominator is a pole, however often it was canceled.
  undefined = add_roots(excluded, common.factor)
  holes = common_factor(undefined, reduced_bottom).left
  reduced_top = common.right.unscale(number)

  prove every z: Point {
    (holes.is_zero_at(z) or reduced_bottom.is_zero_at(z))
      == (excluded.is_zero_at(z) or bottom.is_zero_at(z))
  }

  prove every x: Int {
    (holes.at(x) == 0 or reduced_bottom.at(x) == 0) == (excluded.at(x) == 0 or bottom.at(x) == 0)
  } by {
    int_polynomial.whole_roots(holes, x)
  }

  Ratio { top: reduced_top, bottom: reduced_bottom, excluded: holes }
}

pub fn Ratio.new(numerator: Polynomial, denominator: Polynomial) -> Ratio fails DivisionByZero {
  claim fails == denominator.is_zero()
  claim if succeeds {
    every x: Int {
      result.at(x).matches(numerator.at(x).over(denominator.at(x)))
    }
  }

  claim if succeeds {
    every z: Point {
      result.is_defined_at(z) == not whole_of(denominator).is_zero_at(z)
    }
  }

  if denominator.is_zero() { fail DivisionByZero {} }
  top = whole_of(numerator).scale(divisor_of(denominator))
  bottom = whole_of(denominator).scale(divisor_of(numerator))
  cancel(top, bottom, IntPolynomial.one())
}

// The highest power comes first, so [1] and [1, 0, 4] make 1/(x^2 + 4).
pub fn Ratio.from_ints(numerator: [Int], denominator: [Int]) -> Ratio fails DivisionByZero {
  claim fails == every x: Int { written_int_value(denominator, x) == 0 }
  claim if succeeds {
    every x: Int {
      result.at(x).matches(Rational {
        top: written_int_value(numerator, x),
        bottom: written_int_value(denominator, x),
      })
    }
  }

  claim if succeeds and Polynomial.from_ints(denominator) returns divisor {
    every z: Point {
      result.is_defined_at(z) == not whole_of(divisor).is_zero_at(z)
    }
  }

  (above, below) = (Polynomial.from_ints(numerator), Polynomial.from_ints(denominator))
  ratio = Ratio.new(above, below)
  prove every x: Int {
    ratio.at(x).matches(Rational {
      top: written_int_value(numerator, x),
      bottom: written_int_value(denominator, x),
    })
  } by {
    rational.over_whole_numbers(
      ratio.at(x),
      above.at(x),
      written_int_value(numerator, x),
      below.at(x),
      written_int_value(denominator, x),
    )
  }

  ratio
}

pub fn Ratio.from_polynomial(value: Polynomial) -> Ratio {
  claim every x: Int { result.at(x).equals(value.at(x)) }
  claim every z: Point { result.is_defined_at(z) }

  cancel(whole_of(value), IntPolynomial.constant(divisor_of(value)), IntPolynomial.one())
}

pub fn Ratio.constant(value: Fraction) -> Ratio {
  claim every x: Int { result.at(x).equals(value.value()) }
  claim every z: Point { result.is_defined_at(z) }

  Ratio.from_polynomial(Polynomial.new([value]))
}

pub fn Ratio.from_int(value: Int) -> Ratio {
  claim every x: Int { result.at(x).equals(whole_number(value)) }
  claim every z: Point { result.is_defined_at(z) }

  Ratio.constant(Fraction.from_int(value))
}

// Returns x.
pub fn Ratio.variable() -> Ratio {
  claim every x: Int { result.at(x).equals(whole_number(x)) }
  claim every z: Point { result.is_defined_at(z) }

  Ratio.from_polynomial(Polynomial.from_ints([1, 0]))
}

// Returns the numerator after canceling. Its coefficients are whole numbers.
pub fn Ratio.numerator(self) -> Polynomial {
  claim whole_of(result) == @top and divisor_of(result).value() == 1

  from_whole(@top)
}

// Returns the denominator after canceling, whose roots are the poles. Its coefficients are whole
// numbers, and the leading one is positive.
pub fn Ratio.denominator(self) -> Polynomial {
  claim whole_of(result) == @bottom and divisor_of(result).value() == 1

  from_whole(@bottom)
}

// Returns the polynomial that has each hole as a root, once, and no other root. That covers
// irrational and complex holes too. If there are none, it's 1.
pub fn Ratio.holes(self) -> Polynomial {
  claim whole_of(result) == @excluded and divisor_of(result).value() == 1

  from_whole(@excluded)
}

pub fn Ratio.has_holes(self) -> Bool { not @excluded.is_constant() }

// Returns the same ratio with each hole filled by its limit.
pub fn Ratio.without_holes(self) -> Ratio {
  claim every x: Int { result.at(x) == @filled_at(x) }
  claim every z: Point { result.is_defined_at(z) == not @bottom.is_zero_at(z) }

  Ratio { ..self, excluded: IntPolynomial.one() }
}

// A hole holds the value that would fill it, and a pole holds its order.
pub type Evaluation = value(Fraction) | hole(Fraction) | pole(Size)

pub fn Ratio.evaluate(self, point: Fraction) -> Evaluation {
  claim (result is :pole(_)) == @bottom.has_root(point)
  claim (result is :hole(_)) == (@excluded.has_root(point) and not @bottom.has_root(point))
  claim if result is :value(found) | :hole(found) {
    found.value().equals(@top.at_fraction(point).over(@bottom.at_fraction(point)))
  }

  // A pole is never a hole that wasn't canceled, and its order is how often it's a root below.
  claim if result is :pole(order) {
    order > 0
      and not @top.has_root(point)
      and any split: RootSplit { split.splits(@bottom, point) and split.multiplicity == order }
  }

  (above, below) = (@top.evaluate(point), @bottom.evaluate(point))
  if below.is_zero() {
    // That canceling is complete rests on each gcd being the greatest, which isn't proved.
    if above.is_zero() { panic("a ratio has nothing left to cancel") }
    return :pole(factors.split_root(@bottom, point).multiplicity)
  }

  value =
    lowest_terms(above.numerator.mul(below.denominator), above.denominator.mul(below.numerator))
  proof rational.equals_is_transitive(
    value.value(),
    above.value().over(below.value()),
    @top.at_fraction(point).over(@bottom.at_fraction(point)),
  )
  if @excluded.evaluate(point).is_zero() { :hole(value) } else { :value(value) }
}

// Ties what the claims on arithmetic say about `at` to what a caller sees.
pub proof fn evaluate_agrees_with_at(ratio: Ratio, point: Fraction, x: Int) {
  require point.value() == whole_number(x)
  claim if ratio.evaluate(point) returns outcome {
    if outcome is :value(found) {
      found.value().equals(ratio.at(x))
    } else {
      not ratio.at(x).is_defined()
    }
  }

  sums.horner_is_sum(ratio.top.coefficients, x, 0)
  sums.horner_is_sum(ratio.bottom.coefficients, x, 0)
  sums.horner_is_sum(ratio.excluded.coefficients, x, 0)
}

// The same for `is_defined_at`, at any fraction.
pub proof fn evaluate_agrees_with_is_defined_at(ratio: Ratio, point: Fraction) {
  claim if ratio.evaluate(point) returns outcome {
    (outcome is :value(_)) == ratio.is_defined_at(point_at(point.value()))
  }

  int_polynomial.fraction_roots(ratio.bottom, point)
}

// Returns true if every pole has a negative real part, so a pole on the imaginary axis isn't
// stable. A factor that was canceled isn't a pole. To test those too, call `holes().is_stable()`.
// This is the test for a ratio in s. For one in z, call `is_stable_sampled`.
pub fn Ratio.is_stable(self) -> Bool {
  claim if result { stability.has_no_unstable_root(@bottom) }

  routh.is_stable(@bottom)
}

// The test for a sampled filter, in z. Returns true if every pole is inside the unit circle, so a
// pole on the circle isn't stable. To test the holes too, call `holes().is_stable_sampled()`.
pub fn Ratio.is_stable_sampled(self) -> Bool {
  claim if result { stability.has_no_outer_root(@bottom) }

  schur_cohn.is_stable(@bottom)
}
