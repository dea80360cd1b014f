import polyratio { Fraction, Polynomial, Ratio }
import ./samples { Roots, fraction, product, ratio }

fn is_stable(coefficients: [Int]) -> Bool { Polynomial.from_ints(coefficients).is_stable() }

test "constants have no roots, and zero has them all" {
  expect is_stable([3]) and is_stable([-3]) and not is_stable([0])
  expect ratio([0]).is_stable() and ratio([1, 0, 0]).is_stable()
}

test "the cases in which Routh's table has a zero aren't stable" {
  expect not is_stable([1, 0])
  expect not is_stable([1, 0, 1])
  expect not is_stable([1, 2, 2, 4, 11, 10])  // A row starts with zero.
  expect not is_stable([1, 7, 6, 42, 8, 56])  // A whole row is zero.
  expect not is_stable([1, 3, 2, 0])          // Only the last row is zero.
}

test "a loop is stable right up to its critical gain, and not at it" {
  plant = ratio([1], [1, 3, 2, 0])
  for (gain, expected) in [
    ("0", false),
    ("5.{"9".repeat(60)}", true),
    ("6", false),
    ("6.{"0".repeat(59)}1", false),
  ] {
    expect plant.feedback(Ratio.constant(Fraction.parse(gain))).is_stable() == expected
  }
}

test "a canceled pole doesn't count, but can be found among the holes" {
  hidden = ratio([1, -1], [1, 0, -1])
  expect hidden.is_stable() and not hidden.holes().is_stable()
}

test "every small cubic follows the textbook rule" {
  for a in 1..=4 {
    for b in -1..=4 {
      for c in -1..=4 {
        for d in -1..=4 {
          expected = b > 0 and d > 0 and b * c > a * d
          expect is_stable([a, b, c, d]) == expected and is_stable([-a, -b, -c, -d]) == expected
        }
      }
    }
  }
}

fn moved_left(all: [Roots]) -> Polynomial {
  left = all.first_items(12).map(roots => Roots { ..roots, real: -1 - roots.real.abs() / 2 })
  product(left.map(roots => (roots.factor(), 1)))
}

test "the verdict follows the roots that a polynomial was built from" (
  others: [Roots],
  last: Roots,
) {
  // All but the last are moved to the left, so that one root decides.
  stable = moved_left(others)
  expect stable.is_stable()
  for real in [last.real, 0] {
    tried = stable.mul(product([(Roots { ..last, real }.factor(), each(1, 2))]))
    expect tried.is_stable() == (real < 0)
    expect Ratio(Polynomial.new([fraction(-1, 3)]), tried).is_stable() == (real < 0)
  }
}

// The roots are (real ± sqrt(square)) / scale. They're real, and mostly irrational.
type RealRoots { real: Int, square: u8, scale: Int } where -17 <= real <= 3 and 1 <= scale <= 5

test "an irrational real root decides by its sign" (others: [Roots], pair: RealRoots) {
  RealRoots { real, square, scale } = pair
  factor: List<Int> = [scale * scale, -2 * scale * real, real * real - square]
  tried = moved_left(others).mul(product([(factor, each(1, 2))]))
  expect tried.is_stable() == (real < 0 and real * real > square)
}

test "an irrational root is judged rightly however near the axis it is" {
  // Each p/q is nearer to √2 than the last, and on its other side. The last is within 10^-45.
  var p = fraction(1), q = fraction(1)
  stable = product([([1, 1, 1], 2), ([1, 3], 1)])
  for step in 0..60 {
    near = p.div(q)
    is_above = step % 2 == 1

    // The real roots -near ± √2, and then the complex ones -near ± √2 ± i.
    pair = Polynomial.new([fraction(1), near.add(near), near.mul(near).sub(fraction(2))])
    shifted = Polynomial.new([fraction(1), near])
    squares = shifted.mul(shifted).add(Polynomial.from_ints([3]))
    four = squares.mul(squares).sub(shifted.mul(shifted).mul(Polynomial.from_ints([8])))
    expect stable.mul(pair).is_stable() == is_above
    expect stable.mul(four).is_stable() == is_above
    (p, q) = (p.add(q).add(q), p.add(q))
  }
}

test "a loop around n equal lags has poles that no fraction gives, and a known critical gain" {
  // The poles of k/((s + 1)^n + k) are -1 plus the nth roots of -k, which reach the axis when k is
  // 1/cos(π/n)^n. For 5 lags that's 80√5 - 176, which is 2.885438199983175712...
  (lags, stable_gain, unstable_gain) = each(
    (3, "7.999999999999999999", "8"),
    (4, "3.999999999999999999", "4"),
    (5, "2.885438199983175712", "2.885438199983175713"),
    (6, "2.370370370370370370", "64/27"),
  )
  plant = ratio([1], [1, 1]).pow(lags)
  expect plant.feedback(Ratio.constant(Fraction.parse(stable_gain))).is_stable()
  expect not plant.feedback(Ratio.constant(Fraction.parse(unstable_gain))).is_stable()
}

test "a zero deep in the table is found, however long the coefficients are" {
  // Routh's table is built from the bottom up, starting with the rows of a quintic. The first is
  // s^5 + 2s^4 + 2s^3 + 4s^2 + 11s + 10, where a row starts with zero though no root is on the
  // axis. The second is stable.
  (upper, lower, expected) = each(
    ([1, 0, 2, 0, 11, 0], [2, 0, 4, 0, 10], false),
    ([1, 0, 10, 0, 5, 0], [5, 0, 10, 0, 1], true),
  )
  var rows = (Polynomial.from_ints(upper), Polynomial.from_ints(lower))
  for step in 1..=12 {
    multiple = Polynomial.new([Fraction.parse("{step}.{"142857".repeat(step)}"), fraction(0)])
    rows = (rows.0.mul(multiple).add(rows.1), rows.0)
    expect rows.0.add(rows.1).is_stable() == expected
  }
}
