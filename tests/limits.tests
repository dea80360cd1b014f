import polyratio { Fraction, Limit, Ratio }
import ./samples { fraction, product, ratio }

test "the limit at a value or a hole is finite" {
  canceled = ratio([1, 0, -1], [1, -1])
  expect canceled.limit_at(fraction(1)) == :finite(fraction(2))
  expect canceled.limit_at(fraction(1, 2)) == :finite(fraction(3, 2))
}

test "the two sides of a pole agree only if its order is even" {
  simple = ratio([1], [1, 0])
  expect simple.limit_from_left(fraction(0)) == :minus_infinity
  expect simple.limit_from_right(fraction(0)) == :plus_infinity
  expect simple.limit_at(fraction(0)) is none
  expect ratio([-1], [1, 0, 0]).limit_at(fraction(0)) == :minus_infinity
}

test "a pole at 0 that cancels in part has the order that's left" {
  sample = Ratio(product([([1, 0], 3), ([1, -1], 1)]), product([([1, 0], 7), ([1, 2], 1)]))
  expect not sample.has_holes() and sample.evaluate(fraction(0)) == :pole(4)
  expect sample.limit_at(fraction(0)) == :minus_infinity
}

test "far away, the highest powers decide" {
  expect "{ratio([3, 1], [-2, 5]).limit_at_plus_infinity()}" == "-3/2"
  expect "{ratio([1], [1, 0]).limit_at_minus_infinity()}" == "0"
  expect "{ratio([0]).limit_at_plus_infinity()}" == "0"
  expect "{ratio([1, 0, 0], [1, 1]).limit_at_minus_infinity()}" == "-infinity"
  expect "{ratio([1, 0, 0]).limit_at_minus_infinity()}" == "+infinity"
}

// Expects that the value at `x`, which is very near where the limit was taken, is near the limit.
fn expect_approaches(sample: Ratio, x: Fraction, limit: Limit) {
  :value(value) = sample.evaluate(x) else panic("no sample has a root here")
  large = fraction(1_000_000_000)
  match limit {
    :plus_infinity => expect value.sub(large).sign() > 0
    :minus_infinity => expect value.add(large).sign() < 0
    :finite(target) => {
      error = value.sub(target).mul(large)
      expect fraction(1).sub(error.mul(error)).sign() > 0
    }
  }
}

type Count = Int where 0 <= it <= 4

test "a limit is what nearby values approach" (
  above: [i8; 3],
  below: [i8; 3],
  zeros: Count,
  poles: Count,
  third: i8,
) {
  if below == [0, 0, 0] { return }
  linear: List<Int> = [3, -Int(third)]
  numerator = product([(above[..].map(n => Int(n)), 1), (linear, zeros)])
  sample = Ratio(numerator, product([(below[..].map(n => Int(n)), 1), (linear, poles)]))

  point = fraction(third, 3)
  far = Fraction.parse("1{"0".repeat(80)}")
  step = fraction(1).div(far)
  expect_approaches(sample, point.sub(step), sample.limit_from_left(point))
  expect_approaches(sample, point.add(step), sample.limit_from_right(point))
  expect_approaches(sample, far, sample.limit_at_plus_infinity())
  expect_approaches(sample, far.neg(), sample.limit_at_minus_infinity())
}
