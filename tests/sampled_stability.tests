import polyratio { Fraction, Loop, Polynomial, Ratio }
import ./samples { Roots, fraction, product, ratio }

fn passes(coefficients: [Int]) -> Bool { Polynomial.from_ints(coefficients).is_stable_sampled() }

fn one_over(denominator: Polynomial) -> Ratio { Ratio(Polynomial.from_ints([1]), denominator) }

// Returns 1 over the polynomial that has these decimals as its coefficients.
fn all_pole(coefficients: [Str]) -> Ratio {
  one_over(Polynomial.new(coefficients.map(each => Fraction.parse(each))))
}

test "the two tests ask different questions" {
  (smoother, growing) = (ratio([2, 0], [2, -1]), ratio([1], [1, 2]))
  expect smoother.is_stable_sampled() and not smoother.is_stable()
  expect not growing.is_stable_sampled() and growing.is_stable()
}

test "each pole has to be inside, and not just their product" {
  expect all_pole(["1", "-1.8", "0.81"]).is_stable_sampled()
  expect not all_pole(["1", "-1", "-1"]).is_stable_sampled()
  expect not all_pole(["1", "-2.1", "0.2"]).is_stable_sampled()
}

test "poles are judged rightly within 10^-30 of the circle" {
  expect all_pole(["1", "0", "0.{"9".repeat(30)}"]).is_stable_sampled()
  expect not all_pole(["1", "0", "1.{"0".repeat(29)}1"]).is_stable_sampled()
}

test "rounding its coefficients can make a filter unstable" {
  expect all_pole(["1", "-3.92", "5.7624", "-3.764768", "0.92236816"]).is_stable_sampled()
  expect not all_pole(["1", "-3.92", "5.762", "-3.765", "0.922"]).is_stable_sampled()
}

test "zeros don't count, and a ratio with no poles is stable" {
  expect ratio([1, 1, 1], [3, 0, 0]).is_stable_sampled()
  expect ratio([0]).is_stable_sampled() and ratio([5]).is_stable_sampled()
  expect ratio([1, 0, 0]).is_stable_sampled()
}

test "a canceled pole doesn't count, but can be found among the holes" {
  hidden = ratio([1, -2], [2, -5, 2])
  expect hidden.is_stable_sampled() and not hidden.holes().is_stable_sampled()

  // This is a moving average too, written with a pole on the circle that cancels.
  average = ratio([1, 0, 0, -1], [3, -3, 0, 0])
  expect average.is_stable_sampled() and not average.holes().is_stable_sampled()
}

test "a hole at 0 is inside the circle, but on the axis" {
  canceled = ratio([1, 0], [2, 1, 0])
  expect canceled.is_stable_sampled() and canceled.is_stable()
  expect canceled.holes() == Polynomial.from_ints([1, 0])
  expect canceled.holes().is_stable_sampled() and not canceled.holes().is_stable()
}

test "constants have no roots, and zero has them all" {
  expect passes([7]) and passes([-7]) and not passes([0])
}

test "feedback is stable right up to its critical gain, and not at it" {
  plant = all_pole(["1", "-1/2", "0"])
  for (gain, expected) in [("0.9", true), ("1", false), ("1.1", false)] {
    expect plant.feedback(Ratio.constant(Fraction.parse(gain))).is_stable_sampled() == expected
  }
}

test "a loop's characteristic polynomial shows a mode that closing the loop hides" {
  (controller, plant) = (ratio([1, -2], [2, 0]), ratio([1], [1, -2]))
  closed = controller.mul(plant).feedback(ratio([1]))
  expect closed.text_in("z") == "1/(2z + 1), where z^2 - 2z != 0" and closed.is_stable_sampled()

  hiding = Loop([controller, plant]).characteristic(fraction(1))
  expect hiding.text_in("z") == "2z^2 - 3z - 2" and not hiding.is_stable_sampled()
  sound = Loop([ratio([3], [2, -4])]).characteristic(fraction(1))
  expect sound.text_in("z") == "2z - 1" and sound.is_stable_sampled()
}

test "a loop judges a part's holes in s, so in z they need a test of their own" {
  (harmless, growing) = (ratio([1, 0], [2, 1, 0]), ratio([1, 2], [2, 5, 2]))
  expect harmless.holes().is_stable_sampled() and not growing.holes().is_stable_sampled()
  expect Loop([harmless]) fails :unstable_hole(0)
  expect Loop([each(harmless.without_holes(), growing)])
    .characteristic(fraction(0))
    .is_stable_sampled()
}

test "one pole in forty decides" {
  others = product(List.filled_by(39, at => ([41, -1 - at], 1)))
  (last, expected) = each((40, true), (41, false), (42, false), (-40, true), (-41, false))
  expect one_over(others.mul(Polynomial.from_ints([41, -last]))).is_stable_sampled() == expected
}

test "a pole on the circle isn't stable, even at 1 or -1, or if it's repeated" {
  factor: List<Int> = each([1, 1], [1, -1], [1, 0, -1], [1, 0, 1], [1, 1, 1], [5, -6, 5])
  tried = product([(factor, each(1, 2, 3)), ([2, -1], each(0, 1, 2))])
  expect not tried.is_stable_sampled() and not one_over(tried).is_stable_sampled()
}

test "every small cubic follows Jury's rule" {
  for a in 1..=5 {
    for b in -5..=5 {
      for c in -5..=5 {
        for d in -5..=5 {
          expected = a + c > (b + d).abs() and a * a - d * d > (a * c - b * d).abs()
          expect passes([a, b, c, d]) == expected and passes([-a, -b, -c, -d]) == expected
        }
      }
    }
  }
}

// The square of the roots' distance from 0, times that of the scale.
fn Roots.reach(self) -> Int { @real * @real + (@spread else 0) }

fn moved_inside(all: [Roots]) -> Polynomial {
  inside = all.first_items(12).map(roots => Roots { ..roots, scale: roots.reach().isqrt() + 1 })
  product(inside.map(roots => (roots.factor(), 1)))
}

test "the verdict follows the roots that a polynomial was built from" (
  others: [Roots],
  last: Roots,
) {
  // All but the last are moved inside, so that one root decides.
  stable = moved_inside(others)
  expect stable.is_stable_sampled()
  for scale in [last.scale, max(1, last.reach().isqrt())] {
    tried = stable.mul(product([(Roots { ..last, scale }.factor(), each(1, 2))]))
    expected = last.reach() < scale * scale
    expect tried.is_stable_sampled() == expected
    expect Ratio(Polynomial.new([fraction(-1, 3)]), tried).is_stable_sampled() == expected
  }
}

test "roots are judged rightly however near the circle they are, all the way around it" (
  others: [Roots],
) {
  // The roots of z^order ± size are evenly spaced, and mostly irrational.
  (order, sign) = (each(1, 2, 5), each(1, -1))
  stable = moved_inside(others.first_items(3))
  raised = product([([sign, 0], 1), ([1, 0], order - 1)])
  for (size, expected) in [
    ("0.{"9".repeat(100)}", true),
    ("1", false),
    ("1.{"0".repeat(99)}1", false),
  ] {
    tried = stable.mul(raised.add(Polynomial.new([Fraction.parse(size)])))
    expect tried.is_stable_sampled() == expected
  }
}

// z = (1 + s)/(1 - s) takes the left half of the plane to the inside of the circle. No s gives
// z = -1, so a root there only shows as a lower degree.
fn passes_in_s(tried: Polynomial) -> Bool {
  in_s = Ratio.from_polynomial(tried).substitute(ratio([1, 1], [-1, 1])).numerator()
  in_s.degree() == tried.degree() and in_s.is_stable()
}

type Tap = Int where -3 <= it <= 3

test "a delay line gets the verdict that Routh's test gives it in s" (
  first: [Tap; 2],
  last: [Tap; 3],
) {
  for gap in [0, 1, 12] {
    for leading in 1..=7 {
      var coefficients: List<Int> = [leading, first[0], first[1]]
      coefficients.grow_by(gap, 0)
      tried = Polynomial.from_ints(coefficients + last[..].map(n => Int(n)))
      expect tried.is_stable_sampled() == passes_in_s(tried)
    }
  }
}

test "a zero deep in the table is found, however long the coefficients are" {
  // The table is built from the bottom up, and each step keeps the number of roots that are inside.
  // The roots of z^2 + 3z - 1 aren't on the circle, and yet the row below it starts with zero.
  (lowest, expected) = each(([1, 3, -1], false), ([4, 3, 1], true))
  var tried = Polynomial.from_ints(lowest)
  for step in 1..=12 {
    k = Polynomial.new([Fraction.parse("-0.{"142857".repeat(step)}")])
    backward = Polynomial.new(tried.coefficients().reversed())
    tried = tried.mul(Polynomial.from_ints([1, 0])).add(backward.mul(k))
    expect tried.is_stable_sampled() == expected
  }
}
