import polyratio { Fraction, Polynomial, Ratio }
import ./samples { fraction, product, ratio }

fn is_stable(coefficients: [Int]) -> Bool { Polynomial.from_ints(coefficients).is_stable() }

test "constants have no roots, and zero has them all" {
  expect is_stable([3]) and is_stable([-3]) and not is_stable([0])
  expect ratio([0]).is_stable() and ratio([1, 0, 0]).is_stable()
}

test "the cases in which Routh's table has a zero aren't stable" {
  expect not is_stable([1, 0])
  expect not is_stable([1, 0, 1])
  expect not is_stable([1, 2, 2, 4, 11, 10])  // A row starts with zero.
  expect not is_stable([1, 7, 6, 42, 8, 56])  // A whole row is zero.
  expect not is_stable([1, 3, 2, 0])          // Only the last row is zero.
}

test "a loop is stable right up to its critical gain, and not at it" {
  plant = ratio([1], [1, 3, 2, 0])
  for (gain, expected) in [
    ("0", false),
    ("5.{"9".repeat(60)}", true),
    ("6", false),
    ("6.{"0".repeat(59)}1", false),
  ] {
    expect plant.feedback(Ratio.constant(Fraction.parse(gain))).is_stable() == expected
  }
}

test "a canceled pole doesn't count, but can be found among the holes" {
  hidden = ratio([1, -1], [1, 0, -1])
  expect hidden.is_stable() and not hidden.holes().is_stable()
}

test "every small cubic follows the textbook rule" {
  for a in 1..=4 {
    for b in -1..=4 {
      for c in -1..=4 {
        for d in -1..=4 {
          expected = b > 0 and d > 0 and b * c > a * d
          expect is_stable([a, b, c, d]) == expected and is_stable([-a, -b, -c, -d]) == expected
        }
      }
    }
  }
}

// The roots are (real ± sqrt(-spread)) / scale, or just real / scale if there's no spread.
type Roots { real: Int, spread: u8?, scale: Int } where -9 <= real <= 9 and 1 <= scale <= 5

fn Roots.factor(self) -> List<Int> {
  spread = @spread else return [@scale, -@real]
  [@scale * @scale, -2 * @scale * @real, @real * @real + spread]
}

test "the verdict follows the roots that a polynomial was built from" (
  others: [Roots],
  last: Roots,
) {
  // All but the last are moved to the left, so that one root decides.
  left = others.first_items(12).map(roots => Roots { ..roots, real: -1 - roots.real.abs() / 2 })
  stable = product(left.map(roots => (roots.factor(), 1)))
  expect stable.is_stable()
  for real in [last.real, 0] {
    tried = stable.mul(product([(Roots { ..last, real }.factor(), each(1, 2))]))
    expect tried.is_stable() == (real < 0)
    expect Ratio(Polynomial.new([fraction(-1, 3)]), tried).is_stable() == (real < 0)
  }
}
