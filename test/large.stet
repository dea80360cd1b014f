// Runs each operation on ratios far larger than the other tests use, and prints how long it took.
// An argument multiplies the sizes.
import polyratio { Fraction, Polynomial, Ratio }
import random
import ./stopwatch { Stopwatch, size_factor }

// Returns a polynomial whose coefficients have up to nine digits.
fn dense(degree: Size, seed: u64) -> Ratio {
  var rng = random.new(seed)
  coefficients = List.filled_by(degree + 1, _ => rng.below(999_999_999) + 1)
  Ratio.from_polynomial(Polynomial.from_ints(coefficients))
}

// Returns (x + 1)(x + 2)...(x + count).
fn rising(count: Size) -> Ratio {
  var total = Ratio.from_int(1)
  for root in 1..=count {
    total = total.mul(Ratio.variable().add(Ratio.from_int(root)))
  }

  total
}

fn adds_back(ratio: Ratio) -> Bool { ratio.partial_fractions().sum() == ratio }

fn main() -> u8 {
  var watch = Stopwatch {}
  size = size_factor()
  one = Ratio.from_int(1)

  watch.check_scaled("arithmetic at degree {500 * size}", () => {
    a = dense(500 * size, 1).div(dense(500 * size, 2))
    b = dense(500 * size, 3).div(dense(500 * size, 4))
    back = a.add(b).sub(b)
    back.without_holes() == a and back.holes() == Ratio(b.denominator(), b.denominator()).holes()
  })

  watch.check_scaled("feedback at degree {500 * size}", () => {
    a = dense(500 * size, 1).div(dense(500 * size, 2))
    a.feedback(a) == a.div(one.add(a.mul(a)))
  })

  watch.check_scaled("substitution to degree {400 * size}", () => {
    inner = dense(20, 1).div(dense(20, 2))
    outer = dense(20 * size, 3).div(dense(20 * size, 4))
    point = Fraction.from_ints(2, 3)
    :value(between) = inner.evaluate(point) else return false
    outer.substitute(inner).evaluate(point) == outer.evaluate(between)
  })

  watch.check_scaled("stability at degree {80 * size}", () => {
    stable = one.div(rising(80 * size))
    stable.is_stable() and not stable.mul(Ratio.from_ints([1], [1, 0, 7])).is_stable()
  })

  watch.check_scaled("partial fractions over three factors of degree {20 * size}", () => {
    degree = 20 * size
    adds_back(one.div(dense(degree, 1).mul(dense(degree, 2).pow(2)).mul(dense(degree, 3).pow(3))))
  })

  watch.check_scaled("partial fractions and limits at poles of order {150 * size}", () => {
    ratio = Ratio.from_ints([1], [2, 1])
      .pow(150 * size)
      .mul(Ratio.from_ints([1], [1, -3]).pow(150 * size + 1))
    adds_back(ratio) and ratio.limit_at(Fraction.from_ints(-1, 2)) == :minus_infinity
  })

  watch.exit_code()
}
